// What each belt carried over some seconds. Every adjusted flow on the screen comes from a Ledger.
import ./flows { Flows, Standstill }
import ./yard { Kind, Yard }

// Amounts are sums of a rate in kg/h over the seconds, so that they add up exactly. An amount is
// none if any of those seconds is unknown.
pub data Entry { from: Size, to: Size, loaded: Int?, delivered: Int? }

pub type Ledger {
  // By the clock, whether the belts ran or stood.
  pub readonly seconds: Size,
  // An entry for each belt.
  pub readonly entries: List<Entry>,
  kinds: List<Kind>,
  products: Int?,
}
  claim every entry in @entries {
    entry.from < @kinds.size
      and entry.to < @kinds.size
      and not @kinds[entry.from].is_pile
      and @kinds[entry.to] is not :feed
  }
  claim every place, kind in @kinds {
    if kind is :junction { balances_at(@entries, place) }
  }

spec fn balances_at(entries: [Entry], place: Int) -> Bool {
  is_known = every entry in entries {
    (entry.to != place or entry.delivered is not none)
      and (entry.from != place or entry.loaded is not none)
  }

  not is_known or delivered_to(entries, place) == loaded_at(entries, place)
}

spec fn delivered_to(entries: [Entry], place: Int) -> Int {
  entries.sum(entry => if entry.to == place { entry.delivered else 0 } else { 0 })
}

spec fn loaded_at(entries: [Entry], place: Int) -> Int {
  entries.sum(entry => if entry.from == place { entry.loaded else 0 } else { 0 })
}

// Covers the running seconds from `start` up to, but not including, `end`, and any that the yard
// stood for in that time.
pub fn Ledger.new(
  site: Yard,
  flows: Flows,
  start: Int,
  end: Int,
  stood: Standstill? = none,
) -> Ledger {
  require start <= end, end - start + (stood?.seconds else 0) > 0
  claim result.entries.size == site.belts.size
  claim every at, belt in site.belts {
    entry = result.entries[at]
    entry.from == belt.from and entry.to == belt.to
  }

  // Standing adds time but no tons, and never makes a belt known.
  claim result.seconds == end - start + (stood?.seconds else 0)
  claim every at, entry in result.entries {
    (entry.loaded is none or entry.loaded == total(flows.loaded[at], start, end))
      and if stood is some(still) and not still.is_belt_known[at] {
        entry.loaded is none and entry.delivered is none
      }
  }

  entries = List.filled_by(site.belts.size, at => {
    belt = site.belts[at]
    if stood is some(still) and not still.is_belt_known[at] {
      return Entry { from: belt.from, to: belt.to, loaded: none, delivered: none }
    }

    Entry {
      from: belt.from,
      to: belt.to,
      loaded: total(flows.loaded[at], start, end),
      delivered: total(flows.loaded[at], start - belt.travel_seconds, end - belt.travel_seconds),
    }
  })

  kinds = site.places.map(place => place.kind)
  for place, kind in kinds {
    if kind is :junction
        and arriving(entries, place) is some(came)
        and leaving(entries, place) is some(went)
        and came != went {
      panic("reconciled flows balance at every junction")
    }
  }

  products = if stood?.are_products_known == false {
    none
  } else {
    total(flows.products, start, end)
  }

  Ledger { seconds: end - start + (stood?.seconds else 0), entries, kinds, products }
}

pub fn total(rates: [Int?], start: Int, end: Int) -> Int? {
  require start <= end

  // An unknown second is never passed over, or counted as an empty belt.
  claim (result is not none)
    == (0 <= start and end <= rates.size and every rate in rates[start..end] { rate is not none })
  claim if result is some(amount) { amount == rates[start..end].sum(rate => rate else 0) }

  if start < 0 or end > rates.size { return none }
  var amount = 0
  for rate in rates[start..end] { amount += try rate }
  amount
}

pub fn arriving(entries: [Entry], place: Size) -> Int? {
  claim (result is none) == entries.any(entry => entry.to == place and entry.delivered is none)
  claim if result is some(amount) { amount == delivered_to(entries, place) }

  var amount = 0
  for entry in entries {
    if entry.to == place { amount += try entry.delivered }
  }

  amount
}

pub fn leaving(entries: [Entry], place: Size) -> Int? {
  claim (result is none) == entries.any(entry => entry.from == place and entry.loaded is none)
  claim if result is some(amount) { amount == loaded_at(entries, place) }

  var amount = 0
  for entry in entries {
    if entry.from == place { amount += try entry.loaded }
  }

  amount
}

// What was loaded onto the belts that end at a product.
pub fn Ledger.saleable(self) -> Int? {
  claim if @is_complete() {
    result is some(amount) and amount == sent_to(@entries, @kinds, :product)
  }

  var amount = 0
  for entry in @entries {
    if @kinds[entry.to] is :product { amount += entry.loaded else return @products }
  }

  amount
}

pub fn Ledger.tons_per_hour(self, amount: Int?) -> F64? {
  claim (result is none) == (amount is none)

  F64(try amount) / F64(@seconds) / 1000.0
}

// However much goes around, and however often, production is the fresh feed, less the waste and
// less what has built up on the belts.
pub proof fn nothing_is_counted_twice(ledger: Ledger) {
  require ledger.is_complete()
  claim ledger.saleable() is some(amount)
    and amount
      == fed(ledger.entries, ledger.kinds)
        - sent_to(ledger.entries, ledger.kinds, :waste)
        - built_up(ledger.entries, ledger.kinds)

  junctions_keep_nothing(ledger, ledger.kinds.size)
  every_belt_has_two_ends(ledger.entries, ledger.kinds)
}

spec fn Ledger.is_complete(self) -> Bool {
  every entry in @entries { entry.loaded is not none and entry.delivered is not none }
}

spec fn fed(entries: [Entry], kinds: [Kind]) -> Int {
  entries.sum(entry => if kinds.get(entry.from) == :feed { entry.loaded else 0 } else { 0 })
}

spec fn sent_to(entries: [Entry], kinds: [Kind], kind: Kind) -> Int {
  entries.sum(entry => if kinds.get(entry.to) == kind { entry.loaded else 0 } else { 0 })
}

// How much more is on its way to a junction at the end than was at the start.
spec fn built_up(entries: [Entry], kinds: [Kind]) -> Int {
  entries.sum(entry => if kinds.get(entry.to) == :junction {
    (entry.loaded else 0) - (entry.delivered else 0)
  } else {
    0
  })
}

// What the junctions among the first `count` places took in, less what they gave out.
spec fn kept(entries: [Entry], kinds: [Kind], count: Int) -> Int {
  entries.sum(entry => {
    arrives = entry.to < count and kinds.get(entry.to) == :junction
    leaves = entry.from < count and kinds.get(entry.from) == :junction
    (if arrives { entry.delivered else 0 } else { 0 })
      - (if leaves { entry.loaded else 0 } else { 0 })
  })
}

proof fn junctions_keep_nothing(ledger: Ledger, count: Int) {
  require ledger.is_complete(), 0 <= count <= ledger.kinds.size
  claim kept(ledger.entries, ledger.kinds, count) == 0

  if count > 0 {
    junctions_keep_nothing(ledger, count - 1)
    one_more_place(ledger.entries, ledger.kinds, count - 1)
  }
}

proof fn one_more_place(entries: [Entry], kinds: [Kind], place: Int) {
  claim kept(entries, kinds, place + 1) - kept(entries, kinds, place)
    == if kinds.get(place) == :junction {
      delivered_to(entries, place) - loaded_at(entries, place)
    } else {
      0
    }

  if entries.size > 0 { one_more_place(entries[..entries.size - 1], kinds, place) }
}

proof fn every_belt_has_two_ends(entries: [Entry], kinds: [Kind]) {
  require every entry in entries {
    kinds.get(entry.from) is some(:feed | :junction)
      and kinds.get(entry.to) is some(:junction | :product | :waste)
  }

  claim fed(entries, kinds)
    == sent_to(entries, kinds, :product)
      + sent_to(entries, kinds, :waste)
      + built_up(entries, kinds)
      + kept(entries, kinds, kinds.size)

  if entries.size > 0 { every_belt_has_two_ends(entries[..entries.size - 1], kinds) }
}
