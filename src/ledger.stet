// What each belt carried over some seconds. The averages on pages 1 to 3, and the tiles' charts,
// come from Ledgers. The side views show Flows second by second, and page 4 adds up Blocks.
part proofs/ledger

import ./flows { Flows, Standstill }
import ./loads { Loads }
import ./yard { Kind, Yard }

// Amounts are sums of a rate in kg/h over the seconds, so that they add up exactly. An amount is
// none if any of those seconds is unknown.
pub data Entry { from: Size, to: Size, loaded: Int?, delivered: Int? }

pub type Ledger {
  // By the clock, whether the belts ran or stood.
  pub readonly seconds: Size,
  // An entry for each belt.
  pub readonly entries: List<Entry>,
  kinds: List<Kind>,
  products: Int?,
}
  claim every entry in @entries {
    entry.from < @kinds.size
      and entry.to < @kinds.size
      and not @kinds[entry.from].is_pile
      and @kinds[entry.to] is not :feed
  }
  claim every place, kind in @kinds {
    if kind is :junction { balances_at(@entries, place) }
  }
  // Whatever is unknown, what's known and the products' total fit one set of books that balance.
  claim any books: Books { books.fill_in(@entries, @kinds, @products) }

spec fn balances_at(entries: [Entry], place: Int) -> Bool {
  not is_known_at(entries, place) or delivered_to(entries, place) == loaded_at(entries, place)
}

spec fn is_known_at(entries: [Entry], place: Int) -> Bool {
  every entry in entries {
    (entry.to != place or entry.delivered is not none)
      and (entry.from != place or entry.loaded is not none)
  }
}

spec fn delivered_to(entries: [Entry], place: Int) -> Int {
  entries.sum(entry => if entry.to == place { entry.delivered else 0 } else { 0 })
}

spec fn loaded_at(entries: [Entry], place: Int) -> Int {
  entries.sum(entry => if entry.from == place { entry.loaded else 0 } else { 0 })
}

// Covers the running seconds from `start` up to, but not including, `end`, and any that the yard
// stood for in that time.
pub fn Ledger.new(flows: Flows, start: Int, end: Int, stood: Standstill? = none) -> Ledger {
  require start <= end <= flows.products.size, end - start + (stood?.seconds else 0) > 0
  claim result.kinds == flows.line.places.map(place => place.kind)
  claim result.entries.size == flows.line.belts.size

  // A belt delivers what it was loaded with one travel time earlier. Standing adds time but no
  // tons, and never makes a belt known.
  claim result.seconds == end - start + (stood?.seconds else 0)
  claim every at, belt in flows.line.belts {
    entry = result.entries[at]
    travel = belt.travel_seconds
    entry.from == belt.from
      and entry.to == belt.to
      and if stood is some(still) and not still.is_belt_known[at] {
        entry.loaded is none and entry.delivered is none
      } else {
        is_total(entry.loaded, flows.loaded[at], start, end)
          and is_total(entry.delivered, flows.loaded[at], start - travel, end - travel)
      }
  }

  claim if stood?.are_products_known == false {
    result.products is none
  } else {
    is_total(result.products, flows.products, start, end)
  }

  line = flows.line
  entries = List.filled_by(line.belts.size, at => {
    belt = line.belts[at]
    if stood is some(still) and not still.is_belt_known[at] {
      return Entry { from: belt.from, to: belt.to, loaded: none, delivered: none }
    }

    Entry {
      from: belt.from,
      to: belt.to,
      loaded: total(flows.loaded[at], start, end),
      delivered: total(flows.loaded[at], start - belt.travel_seconds, end - belt.travel_seconds),
    }
  })

  kinds = line.places.map(place => place.kind)
  products = if stood?.are_products_known == false {
    none
  } else {
    total(flows.products, start, end)
  }

  proof totals_balance(flows, start, end, entries, kinds, products)
  Ledger { seconds: end - start + (stood?.seconds else 0), entries, kinds, products }
}

// A yard that has carried nothing in so many seconds, to which each of its lines can be added.
pub fn Ledger.empty(site: Yard, seconds: Size) -> Ledger {
  claim result.seconds == seconds and result.entries.size == site.belts.size
  claim result.products == 0
    and every entry in result.entries { entry.loaded == 0 and entry.delivered == 0 }

  entries = site.belts.map(belt => Entry { from: belt.from, to: belt.to, loaded: 0, delivered: 0 })
  kinds = site.places.map(place => place.kind)
  proof nothing_balances(entries, kinds)
  Ledger { seconds, entries, kinds, products: 0 }
}

// Adds what one line carried in the same seconds of the clock. `belts` has the position in this
// ledger of each of that one's entries.
pub fn Ledger.add(edit self, belts: [Size], part: Ledger) {
  require part.seconds == @seconds, @has_room_for(belts, part)

  // Standing or running, a line has no bearing on another's belts, and all that it sold is counted.
  claim is_added(@entries, old @entries, belts, part.entries, belts.size)
  claim is_sum(@products, old @products, part.saleable()) and @seconds == old @seconds

  var entries = copy @entries
  for at, belt in belts {
    edit entry = entries[belt]
    entry.loaded = plus(entry.loaded, part.entries[at].loaded)
    entry.delivered = plus(entry.delivered, part.entries[at].delivered)
  }

  products = plus(@products, part.saleable())
  proof sums_balance(self, belts, part, entries, products)
  @entries = entries
  @products = products
}

// Whether the belts are in order, and each of the part's joins the same places as it does here.
fn Ledger.has_room_for(self, belts: [Size], part: Ledger) -> Bool {
  belts.size == part.entries.size and every at, entry in part.entries {
    (every earlier in 0..at { belts[earlier] < belts[at] })
      and @entries.get(belts[at]) is some(own)
      and own.from == entry.from
      and own.to == entry.to
      and @kinds[own.from] == part.kinds[entry.from]
      and @kinds[own.to] == part.kinds[entry.to]
  }
}

pub fn plus(one: Int?, other: Int?) -> Int? { (try one) + (try other) }

spec fn is_sum(amount: Int?, one: Int?, other: Int?) -> Bool {
  if one is some(first) and other is some(second) {
    amount is some(known) and known == first + second
  } else {
    amount is none
  }
}

// Whether the first so many entries of `part` have been added to those of `belts`, and no others
// have changed.
spec fn is_added(
  after: [Entry],
  before: [Entry],
  belts: [Size],
  part: [Entry],
  count: Int,
) -> Bool {
  after.size == before.size
    and (every belt, entry in after {
      entry.from == before[belt].from
        and entry.to == before[belt].to
        and (entry == before[belt] or any at in 0..count { belts.get(at) == belt })
    })
    and every at in 0..count {
      belts.get(at) is some(belt)
        and belt < after.size
        and part.get(at) is some(extra)
        and is_sum(after[belt].loaded, before[belt].loaded, extra.loaded)
        and is_sum(after[belt].delivered, before[belt].delivered, extra.delivered)
    }
}

// An unknown second is never passed over, or counted as an empty belt.
spec fn is_total(amount: Int?, rates: [Int?], start: Int, end: Int) -> Bool {
  if 0 <= start <= end <= rates.size and (every rate in rates[start..end] { rate is not none }) {
    amount is some(known) and known == rates[start..end].sum(rate => rate else 0)
  } else {
    amount is none
  }
}

pub fn total(rates: [Int?], start: Int, end: Int) -> Int? {
  require start <= end
  claim is_total(result, rates, start, end)

  if start < 0 or end > rates.size { return none }
  var amount = 0
  for rate in rates[start..end] { amount += try rate }
  amount
}

pub fn arriving(entries: [Entry], place: Size) -> Int? {
  claim (result is none) == entries.any(entry => entry.to == place and entry.delivered is none)
  claim if result is some(amount) { amount == delivered_to(entries, place) }

  var amount = 0
  for entry in entries {
    if entry.to == place { amount += try entry.delivered }
  }

  amount
}

pub fn leaving(entries: [Entry], place: Size) -> Int? {
  claim (result is none) == entries.any(entry => entry.from == place and entry.loaded is none)
  claim if result is some(amount) { amount == loaded_at(entries, place) }

  var amount = 0
  for entry in entries {
    if entry.from == place { amount += try entry.loaded }
  }

  amount
}

// What was loaded onto the belts that end at a product.
pub fn Ledger.saleable(self) -> Int? {
  // Their total stands in if any of them is unknown. No other belt has a bearing.
  claim if @entries.any(entry => @kinds[entry.to] is :product and entry.loaded is none) {
    result == @products
  } else {
    result is some(amount)
      and amount == @entries.sum(entry => if @kinds.get(entry.to) == :product {
        entry.loaded else 0
      } else {
        0
      })
  }

  var amount = 0
  for entry in @entries {
    if @kinds[entry.to] is :product { amount += entry.loaded else return @products }
  }

  amount
}

pub fn Ledger.tons_per_hour(self, amount: Int?) -> F64? {
  claim (result is none) == (amount is none)

  F64(try amount) / F64(@seconds) / 1000.0
}

// However much goes around, and however often, production is the fresh feed, less the waste and
// less what has built up on the belts. That holds whatever the unknown belts carried.
pub proof fn nothing_is_counted_twice(ledger: Ledger, books: Books) {
  require books.fill_in(ledger.entries, ledger.kinds, ledger.products)
  claim if ledger.saleable() is some(amount) {
    amount
      == fed(books.tallies, ledger.kinds)
        - sent_to(books.tallies, ledger.kinds, :waste)
        - built_up(books.tallies, ledger.kinds)
  }

  junctions_keep_nothing(books, ledger.kinds, ledger.kinds.size)
  every_belt_has_two_ends(books.tallies, ledger.kinds)
  known_products_agree(ledger.entries, books.tallies, ledger.kinds)
}

// Entries with nothing unknown.
pub spec data Tally { from: Int, to: Int, loaded: Int, delivered: Int }
pub spec data Books { tallies: List<Tally> }

spec fn Books.fill_in(self, entries: [Entry], kinds: [Kind], products: Int?) -> Bool {
  agree(entries, @tallies)
    and @balance(kinds)
    and if products is some(amount) { amount == sent_to(@tallies, kinds, :product) } else { true }
}

spec fn agree(entries: [Entry], tallies: [Tally]) -> Bool {
  entries.size == tallies.size and every at, entry in entries {
    tally = tallies[at]
    entry.from == tally.from
      and entry.to == tally.to
      and (entry.loaded is none or entry.loaded == tally.loaded)
      and (entry.delivered is none or entry.delivered == tally.delivered)
  }
}

spec fn Books.balance(self, kinds: [Kind]) -> Bool {
  every place, kind in kinds { kind is not :junction or surplus(@tallies, place) == 0 }
}

spec fn surplus(tallies: [Tally], place: Int) -> Int {
  tallies.sum(
    tally => (if tally.to == place { tally.delivered } else { 0 })
      - (if tally.from == place { tally.loaded } else { 0 })
  )
}

spec fn fed(tallies: [Tally], kinds: [Kind]) -> Int {
  tallies.sum(tally => if kinds.get(tally.from) == :feed { tally.loaded } else { 0 })
}

spec fn sent_to(tallies: [Tally], kinds: [Kind], kind: Kind) -> Int {
  tallies.sum(tally => if kinds.get(tally.to) == kind { tally.loaded } else { 0 })
}

// How much more is on its way to a junction at the end than was at the start.
spec fn built_up(tallies: [Tally], kinds: [Kind]) -> Int {
  tallies.sum(tally => if kinds.get(tally.to) == :junction {
    tally.loaded - tally.delivered
  } else {
    0
  })
}
