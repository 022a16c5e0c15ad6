// Why totals of balanced flows balance, and why what goes around cancels out of production.
part of ledger

spec fn carried(all: Loads, row: Int, start: Int, end: Int) -> Int {
  range_list(start, end).sum(second => all.rate(row, second))
}

spec fn tally_of(all: Loads, line: Yard, at: Int, start: Int, end: Int) -> Tally {
  belt = line.belts.get(at) else return Tally { from: 0, to: 0, loaded: 0, delivered: 0 }
  Tally {
    from: belt.from,
    to: belt.to,
    loaded: carried(all, at, start, end),
    delivered: carried(all, at, start - belt.travel_seconds, end - belt.travel_seconds),
  }
}

// The books of the first so many belts.
spec fn books_of(all: Loads, line: Yard, count: Int, start: Int, end: Int) -> Books {
  Books { tallies: range_list(0, count).map(at => tally_of(all, line, at, start, end)) }
}

proof fn one_more_second(
  all: Loads,
  line: Yard,
  kinds: [Kind],
  count: Int,
  place: Int,
  start: Int,
  end: Int,
) {
  require 0 <= count <= line.belts.size, start <= end, kinds == line.places.map(each => each.kind)

  spec before = books_of(all, line, count, start, end).tallies
  spec after = books_of(all, line, count, start, end + 1).tallies
  claim surplus(after, place) - surplus(before, place)
    == range_list(0, count).sum(at => all.gain(line, :timed, at, place, end))
  claim sent_to(after, kinds, :product) - sent_to(before, kinds, :product)
    == range_list(0, count)
      .sum(at => if loads.ends_at_product(line, at) { all.rate(at, end) } else { 0 })

  if count > 0 {
    one_more_second(all, line, kinds, count - 1, place, start, end)
    prove before
      == books_of(all, line, count - 1, start, end).tallies
        + [tally_of(all, line, count - 1, start, end)]
    prove after
      == books_of(all, line, count - 1, start, end + 1).tallies
        + [tally_of(all, line, count - 1, start, end + 1)]
  }
}

proof fn seconds_add_up(
  all: Loads,
  line: Yard,
  kinds: [Kind],
  seconds: Int,
  place: Int,
  start: Int,
  end: Int,
) {
  require all.balances(line, :timed, seconds), 0 <= start <= end <= seconds
  require kinds == line.places.map(each => each.kind)
  decreases end - start

  spec tallies = books_of(all, line, line.belts.size, start, end).tallies
  claim if kinds.get(place) == :junction { surplus(tallies, place) == 0 }
  claim sent_to(tallies, kinds, :product) == carried(all, line.belts.size, start, end)

  if end > start {
    seconds_add_up(all, line, kinds, seconds, place, start, end - 1)
    one_more_second(all, line, kinds, line.belts.size, place, start, end - 1)
  } else {
    prove every tally in tallies { tally.loaded == 0 and tally.delivered == 0 }
  }
}

proof fn known_rates_add_up(all: Loads, row: Int, rates: [Int?], start: Int, end: Int) {
  require all.fills_in(row, rates)
  decreases max(end - start, 0)
  claim if 0 <= start <= end <= rates.size
      and (every rate in rates[start..end] { rate is not none }) {
    rates[start..end].sum(rate => rate else 0) == carried(all, row, start, end)
  }

  if end > start { known_rates_add_up(all, row, rates, start, end - 1) }
}

proof fn known_sides_agree(entries: [Entry], tallies: [Tally], place: Int) {
  require agree(entries, tallies)
  claim if is_known_at(entries, place) {
    delivered_to(entries, place) - loaded_at(entries, place) == surplus(tallies, place)
  }

  if entries.size > 0 {
    known_sides_agree(entries[..entries.size - 1], tallies[..tallies.size - 1], place)
  }
}

proof fn known_products_agree(entries: [Entry], tallies: [Tally], kinds: [Kind]) {
  require agree(entries, tallies)
  claim if (every entry in entries {
    kinds.get(entry.to) != :product or entry.loaded is not none
  }) {
    entries.sum(entry => if kinds.get(entry.to) == :product { entry.loaded else 0 } else { 0 })
      == sent_to(tallies, kinds, :product)
  }

  if entries.size > 0 {
    known_products_agree(entries[..entries.size - 1], tallies[..tallies.size - 1], kinds)
  }
}

// What a Ledger claims of its totals.
spec fn is_sound(entries: [Entry], kinds: [Kind], products: Int?) -> Bool {
  (any books: Books { books.fill_in(entries, kinds, products) })
    and every place, kind in kinds { kind is not :junction or balances_at(entries, place) }
}

proof fn totals_balance(
  adjusted: Flows,
  start: Int,
  end: Int,
  entries: [Entry],
  kinds: [Kind],
  products: Int?,
) {
  spec line = adjusted.line

  require start <= end <= adjusted.products.size, kinds == line.places.map(place => place.kind)
  require entries.size == line.belts.size
  require every at, belt in line.belts {
    entry = entries[at]
    travel = belt.travel_seconds
    entry.from == belt.from
      and entry.to == belt.to
      and (entry.loaded is none or is_total(entry.loaded, adjusted.loaded[at], start, end))
      and (entry.delivered is none
        or is_total(entry.delivered, adjusted.loaded[at], start - travel, end - travel))
  }

  require products is none or is_total(products, adjusted.products, start, end)

  spec holds = is_sound(entries, kinds, products)
  claim holds

  prove every all: Loads {
    if flows.is_part_of(all, line, adjusted.loaded, adjusted.products) { holds }
  } by {
    // Nothing is known of a time that starts before the first second, so any books will do for it.
    (first, last) = (max(start, 0), max(end, 0))
    books = books_of(all, line, line.belts.size, first, last)
    prove every at, entry in entries {
      (entry.loaded is none or entry.loaded == books.tallies[at].loaded)
        and (entry.delivered is none or entry.delivered == books.tallies[at].delivered)
    } by {
      // What a belt was loaded with adds up, and so does what it delivered.
      travel = line.belts[at].travel_seconds
      known_rates_add_up(all, at, adjusted.loaded[at], start, end)
      known_rates_add_up(all, at, adjusted.loaded[at], start - travel, end - travel)
    }

    prove every place, kind in kinds {
      kind is not :junction or (surplus(books.tallies, place) == 0 and balances_at(entries, place))
    } by {
      seconds_add_up(all, line, kinds, adjusted.products.size, place, first, last)
      known_sides_agree(entries, books.tallies, place)
    }

    seconds_add_up(all, line, kinds, adjusted.products.size, 0, first, last)

    // The products' total is one more row.
    known_rates_add_up(all, line.belts.size, adjusted.products, start, end)
  }
}

proof fn books_show_balance(books: Books, entries: [Entry], kinds: [Kind], products: Int?) {
  require books.fill_in(entries, kinds, products)
  claim is_sound(entries, kinds, products)

  prove every place, kind in kinds { kind is not :junction or balances_at(entries, place) } by {
    known_sides_agree(entries, books.tallies, place)
  }
}

proof fn nothing_balances(entries: [Entry], kinds: [Kind]) {
  require every entry in entries { entry.loaded == 0 and entry.delivered == 0 }
  claim is_sound(entries, kinds, 0)

  tallies = entries.map(entry => Tally { from: entry.from, to: entry.to, loaded: 0, delivered: 0 })
  books_show_balance(Books { tallies }, entries, kinds, 0)
}

// The tallies, with the first so many of `part` added to those of `belts`.
spec fn merged(tallies: [Tally], belts: [Size], part: [Tally], count: Int) -> [Tally] {
  claim result.size == tallies.size

  if count <= 0 { return tallies }
  before = merged(tallies, belts, part, count - 1)
  belt = belts.get(count - 1) else return before
  own = before.get(belt) else return before
  extra = part.get(count - 1) else return before
  sum = Tally {
    ..own,
    loaded: own.loaded + extra.loaded,
    delivered: own.delivered + extra.delivered,
  }

  before[..belt] + [sum] + before[belt + 1..]
}

spec fn lines_up(tallies: [Tally], belts: [Size], part: [Tally]) -> Bool {
  belts.size == part.size and every at, belt in belts {
    (every earlier in 0..at { belts[earlier] < belt })
      and belt < tallies.size
      and tallies[belt].from == part[at].from
      and tallies[belt].to == part[at].to
  }
}

proof fn each_tally_adds_up(tallies: [Tally], belts: [Size], part: [Tally], count: Int) {
  require lines_up(tallies, belts, part), 0 <= count <= belts.size

  spec all = merged(tallies, belts, part, count)
  claim every belt, tally in all {
    tally.from == tallies[belt].from
      and tally.to == tallies[belt].to
      and (tally == tallies[belt] or any at in 0..count { belts[at] == belt })
  }

  claim every at in 0..count {
    all[belts[at]].loaded == tallies[belts[at]].loaded + part[at].loaded
      and all[belts[at]].delivered == tallies[belts[at]].delivered + part[at].delivered
  }

  if count > 0 { each_tally_adds_up(tallies, belts, part, count - 1) }
}

proof fn sums_add_up(
  tallies: [Tally],
  belts: [Size],
  part: [Tally],
  count: Int,
  kinds: [Kind],
  place: Int,
) {
  require lines_up(tallies, belts, part), 0 <= count <= belts.size

  spec all = merged(tallies, belts, part, count)
  claim surplus(all, place) == surplus(tallies, place) + surplus(part[..count], place)
  claim sent_to(all, kinds, :product)
    == sent_to(tallies, kinds, :product) + sent_to(part[..count], kinds, :product)

  if count > 0 {
    sums_add_up(tallies, belts, part, count - 1, kinds, place)
    each_tally_adds_up(tallies, belts, part, count - 1)
    before = merged(tallies, belts, part, count - 1)
    belt = belts[count - 1]
    prove before == before[..belt] + [before[belt]] + before[belt + 1..]
  }
}

// It doesn't matter what a line takes the places to be that its belts don't touch.
proof fn only_ends_matter(tallies: [Tally], own: [Kind], kinds: [Kind], place: Int) {
  require every tally in tallies {
    own.get(tally.from) == kinds.get(tally.from) and own.get(tally.to) == kinds.get(tally.to)
  }

  claim own.get(place) == kinds.get(place) or surplus(tallies, place) == 0
  claim sent_to(tallies, own, :product) == sent_to(tallies, kinds, :product)

  if tallies.size > 0 {
    only_ends_matter(tallies[..tallies.size - 1], own, kinds, place)
  }
}

proof fn sums_balance(
  whole: Ledger,
  belts: [Size],
  part: Ledger,
  entries: [Entry],
  products: Int?,
) {
  require whole.has_room_for(belts, part),
    is_added(entries, whole.entries, belts, part.entries, belts.size)
  require is_sum(products, whole.products, part.saleable())

  spec kinds = whole.kinds
  claim is_sound(entries, kinds, products)

  prove every before: Books {
    every extra: Books {
      if before.fill_in(whole.entries, kinds, whole.products)
          and extra.fill_in(part.entries, part.kinds, part.products) {
        is_sound(entries, kinds, products)
      }
    }
  } by {
    prove lines_up(before.tallies, belts, extra.tallies)
    books = Books { tallies: merged(before.tallies, belts, extra.tallies, belts.size) }
    each_tally_adds_up(before.tallies, belts, extra.tallies, belts.size)
    prove agree(entries, books.tallies)
    prove every place, kind in kinds {
      kind is not :junction or surplus(books.tallies, place) == 0
    } by {
      sums_add_up(before.tallies, belts, extra.tallies, belts.size, kinds, place)
      only_ends_matter(extra.tallies, part.kinds, kinds, place)
    }

    sums_add_up(before.tallies, belts, extra.tallies, belts.size, kinds, 0)
    only_ends_matter(extra.tallies, part.kinds, kinds, 0)
    known_products_agree(part.entries, extra.tallies, part.kinds)
    books_show_balance(books, entries, kinds, products)
  }
}

// What the junctions among the first `count` places took in, less what they gave out.
spec fn kept(tallies: [Tally], kinds: [Kind], count: Int) -> Int {
  tallies.sum(tally => {
    arrives = tally.to < count and kinds.get(tally.to) == :junction
    leaves = tally.from < count and kinds.get(tally.from) == :junction
    (if arrives { tally.delivered } else { 0 }) - (if leaves { tally.loaded } else { 0 })
  })
}

proof fn junctions_keep_nothing(books: Books, kinds: [Kind], count: Int) {
  require books.balance(kinds), 0 <= count <= kinds.size
  claim kept(books.tallies, kinds, count) == 0

  if count > 0 {
    junctions_keep_nothing(books, kinds, count - 1)
    one_more_place(books.tallies, kinds, count - 1)
  }
}

proof fn one_more_place(tallies: [Tally], kinds: [Kind], place: Int) {
  claim kept(tallies, kinds, place + 1) - kept(tallies, kinds, place)
    == if kinds.get(place) == :junction { surplus(tallies, place) } else { 0 }

  if tallies.size > 0 { one_more_place(tallies[..tallies.size - 1], kinds, place) }
}

proof fn every_belt_has_two_ends(tallies: [Tally], kinds: [Kind]) {
  require every tally in tallies {
    kinds.get(tally.from) is some(:feed | :junction)
      and kinds.get(tally.to) is some(:junction | :product | :waste)
  }

  claim fed(tallies, kinds)
    == sent_to(tallies, kinds, :product)
      + sent_to(tallies, kinds, :waste)
      + built_up(tallies, kinds)
      + kept(tallies, kinds, kinds.size)

  if tallies.size > 0 { every_belt_has_two_ends(tallies[..tallies.size - 1], kinds) }
}
