// Yards for tests. The example itself is `simulation.example_yard()`.
import random
import ../simulation
import ../yard { Yard }
import ../yard_file

// The description of the smallest yard.
pub const one_belt = "feed in\nproduct out\nbelt a from in to out takes 5s scale A"

// A second line, to add to the example's description.
pub const loadout = """
  feed stock
  product lorry
  belt loadout from stock to lorry takes 30s scale S7
  """

// The example yard, with these lines in place of its shifts.
pub fn example_with(shift_lines: Str) -> Yard {
  yard_file.parse("{simulation.example_text.cut_text("shift early").0}{shift_lines}")
}

// Only S3 tells gravel from steel.
pub fn gravel() -> Yard {
  yard_file.parse("""
    feed rubble
    junction crusher sieve
    product gravel
    waste scrap
    belt infeed from rubble to crusher takes 20s scale S1
    belt crushed from crusher to sieve takes 42s
    belt steel from crusher to scrap takes 5s
    belt oversize from sieve to crusher takes 1m10s scale S2
    belt sold from sieve to gravel takes 30s scale S3
    """)
}

// Its setting for `simulation.run`.
pub fn gravel_setting(belt: Str, feed: F64) -> F64 {
  match belt {
    "infeed" => feed
    "crushed" => 0.98
    "steel" => 0.02
    "oversize" => 0.25
    else => 0.75
  }
}

// A chain of junctions, with extra feeds, bypasses, return belts and piles anywhere along it.
pub fn drawn(edit rng: random.Rng, longest_travel: Int = 90) -> Yard {
  count = rng.between(1, 5)
  junctions = List.filled_by(count, at => "j{at}")
  var ends: List<(Text, Text)> = [("in", "j0"), (junctions[count - 1], "out"), ("j0", "tip")]
  for at in 1..count { ends.push((junctions[at - 1], junctions[at])) }
  for _ in 0..rng.below(6) {
    from = junctions.get(rng.below(count + 1)) else "in"
    to = junctions.get(rng.below(count + 1)) else "out"
    ends.push((from, to))
  }

  var text = "feed in\nproduct out\nwaste tip\njunction {junctions.join(" ")}\n"
  for at, (from, to) in ends {
    scale = if at == 0 or rng.chance(0.65) { "scale S{at}" } else { "" }
    text.add("belt b{at} from {from} to {to} takes {rng.between(1, longest_travel)}s {scale}\n")
  }

  yard_file.parse(text)
}

// A drawn yard in which readings 10 s apart can tell a stop from running empty.
pub fn drawn_to_show_stops(edit rng: random.Rng) -> Yard {
  var site = drawn(edit rng)
  while not shows_stops(site) { site = drawn(edit rng) }
  site
}

// Whether material takes at least 10 s from the first feed's scale to another.
fn shows_stops(site: Yard) -> Bool {
  site.belts[0].travel_seconds >= 10
    and site.belts.any(belt => belt.scale is not none and site.places[belt.from].kind is :junction)
}

// The belt and the name of one of the yard's scales.
pub fn drawn_scale(edit rng: random.Rng, site: Yard) -> (Size, Text) {
  var scales = List<(Size, Text)>()
  for at, belt in site.belts {
    if belt.scale is some(scale) { scales.push((at, scale.name)) }
  }

  scales[rng.below(scales.size)]
}

pub fn return_belts(site: Yard) -> List<Text> {
  site.belts.filter(belt => site.is_return(belt)).map(belt => belt.name).sorted()
}
