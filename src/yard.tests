import random
import ./helpers/yards { return_belts }

test "the order in which belts are described has no say in which are return belts" {
  var rng = random.new(each(0..2000))
  site = yards.drawn(edit rng)
  var belts = copy site.belts
  rng.shuffle(edit belts)
  expect return_belts(Yard.new(site.places, belts, 90)) == return_belts(site)
}

// A line of junctions ends in a sieve, which sends its oversize back to the first. Feeds enter at
// the first and at any others, and any junction may drop some waste.
test "wherever fresh material joins a loop, the return belt is the one that carries none" {
  var rng = random.new(each(0..300))
  count = rng.between(2, 5)
  var kinds = List.filled(count, Kind.junction) + [Kind.feed, Kind.feed, Kind.product, Kind.waste]
  (feed, product, waste) = (count, count + 2, count + 3)
  sieve = count - 1
  var ends: List<(Int, Int)> = [(sieve, 0), (sieve, product), (feed, 0)]
  for at in 1..count { ends.push((at - 1, at)) }
  for _ in 0..rng.between(1, 3) {
    ends.append([(feed + 1, rng.below(count)), (rng.below(count), waste)])
  }

  // Places and belts are described in any order.
  var order = List.filled_by(kinds.size, at => at)
  rng.shuffle(edit order)
  positions = List.filled_by(kinds.size, at => order.find(at) else panic("it's only shuffled"))
  var belts = List.filled_by(ends.size, at => Belt {
    name: "b{at}",
    from: positions[ends[at].0],
    to: positions[ends[at].1],
    travel_seconds: 10,
  })

  rng.shuffle(edit belts)
  places = order.map(at => Place { name: "p{at}", kind: kinds[at] })
  expect return_belts(Yard.new(places, belts, 90)) == ["b0"]
}
