// Reads the foreman's description of the yard. examples/yard.txt shows the format.
import time
import ./shifts { Shift, Target }
import ./yard { Belt, Kind, Place, Scale, Yard }

const default_tolerance = 0.02

pub data Mistake { message: Text }

fn Mistake.on_line(self, number: Int) -> Mistake {
  Mistake { message: "line {number}: {@message}" }
}

type Draft {
  places: List<Place> = [],
  belts: List<Belt> = [],
  timeout_seconds: Size = 90,
  shifts: List<Shift> = [],
  // For each place that has a usual share, the number of the line that gave it.
  usual_lines: Map<Size, Int> = Map(),
}

pub fn parse(text: Str) -> Yard {
  var draft = Draft {}
  for index, line in text.trim_prefix("\u{feff}").lines() {
    (content, _) = line.cut('#')
    draft.add_line(content.words().list(), index + 1) catch mistake {
      fail mistake.on_line(index + 1)
    }
  }

  site = Yard.new(draft.places, draft.belts, draft.timeout_seconds, draft.shifts) catch flaw {
    fail Mistake { message: flaw.message() }
  }

  // It takes all the belts to say where the loops start.
  for place, number in draft.usual_lines {
    if not site.starts_loop(place) { fail no_loop_at(site, place).on_line(number) }
  }

  site
}

fn no_loop_at(site: Yard, place: Size) -> Mistake {
  starts = site.flow_order.filter(at => site.starts_loop(at)).map(at => site.places[at].name)
  hint = if starts.is_empty() { "the yard has none" } else { "try {starts.join(" or ")}" }
  Mistake { message: "no loop starts at {site.places[place].name}: {hint}" }
}

fn Draft.add_line(edit self, words: [Str], number: Int) {
  keyword = words.first() else return
  if keyword == "belt" { return @add_belt(words[1..]) }
  if keyword == "usual" { return @add_usual_share(words[1..], number) }
  if keyword == "shift" { return @add_shift(words[1..]) }
  if keyword == "timeout" {
    @timeout_seconds = parse_seconds(words[1..].join(" "))
    return
  }

  kind = Kind.from_name(keyword) else fail Mistake {
    message: "a line starts with feed, junction, product, waste, belt, usual, shift or timeout",
  }

  if words.size == 1 { fail Mistake { message: "expected a name after {keyword}" } }
  for name in words[1..] {
    if @places.any(place => place.name == name) {
      fail Mistake { message: "there's already a place called {name}" }
    }

    @places.push(Place { name, kind })
  }
}

fn Draft.add_belt(edit self, words: [Str]) {
  [name, "from", from, "to", to, "takes", travel, ..] = words
    else fail Mistake { message: "expected belt NAME from PLACE to PLACE takes TIME" }
  if @belts.any(belt => belt.name == name) {
    fail Mistake { message: "there's already a belt called {name}" }
  }

  scale = parse_scale(words[7..])
  if scale is some(new) and @belts.any(belt => belt.scale?.name == new.name) {
    fail Mistake { message: "scale {new.name} is already on another belt" }
  }

  belt = Belt {
    name,
    from: @find_place(from),
    to: @find_place(to),
    travel_seconds: parse_seconds(travel),
    scale,
  }

  @belts.push(belt)
}

fn Draft.add_usual_share(edit self, words: [Str], number: Int) {
  [name, percent] = words
    else fail Mistake { message: "expected usual JUNCTION SHARE, such as usual crusher 20%" }
  place = @find_place(name)
  share = parse_share(percent)
  if @usual_lines.get(place) is some(earlier) {
    fail Mistake { message: "line {earlier} already gives {name} a usual share" }
  }

  @places[place].usual_share = share
  @usual_lines[place] = number
}

fn Draft.add_shift(edit self, words: [Str]) {
  [name, clock, ..] = words
    else fail Mistake { message: "expected shift NAME HH:MM, such as shift early 06:00" }
  starts_at = parse_time_of_day(clock)
  target = parse_target(words[2..])
  if @shifts.any(shift => shift.name == name) {
    fail Mistake { message: "there's already a shift called {name}" }
  }

  if @shifts.first_where(shift => shift.starts_at == starts_at) is some(other) {
    fail Mistake { message: "shift {other.name} already starts at {clock}" }
  }

  @shifts.push(Shift { name, starts_at, target })
}

fn Draft.find_place(self, name: Str) -> Size {
  @places.find_where(place => place.name == name) else fail Mistake {
    message: "no line above says whether {name} is a feed, junction, product or waste",
  }
}

fn parse_seconds(word: Str) -> Size {
  if time.parse_duration(word) is some(length)
      and length >= 0s
      and length.micros() % 1_000_000 == 0 {
    return Size(length.seconds())
  }

  fail Mistake { message: "expected a time in whole seconds, such as 40s or 1m30s" }
}

// In seconds from midnight.
fn parse_time_of_day(word: Str) -> Int {
  if word.cut(':') is (hh, some(mm))
      and hh.size == 2
      and mm.size == 2
      and hh.parse_digits(10) is some(hours)
      and mm.parse_digits(10) is some(minutes)
      and hours < 24
      and minutes < 60 {
    return 3600 * Int(hours) + 60 * Int(minutes)
  }

  fail Mistake { message: "expected a time as HH:MM, from 00:00 to 23:59" }
}

fn parse_target(words: [Str]) -> Target? {
  if words.is_empty() { return none }
  ["target", digits] = words else fail Mistake {
    message: "expected shift NAME HH:MM, and after that only target TONS, such as target 1600",
  }

  if digits.parse_digits(10) is some(tons) and Target.of(tons) is some(target) { return target }
  fail Mistake { message: "expected a target in whole tons, in digits, from 1 to 999999" }
}

fn parse_scale(words: [Str]) -> Scale? {
  match words {
    [] => none
    ["scale", name] => Scale { name, tolerance: default_tolerance }
    ["scale", name, "within", percent] => Scale { name, tolerance: parse_tolerance(percent) }
    else => fail Mistake {
      message: "after the travel time, expected scale NAME or scale NAME within 2%",
    }
  }
}

fn parse_tolerance(word: Str) -> F64 {
  if word.strip_suffix("%")?.to_float() is some(percent) and 0.0 < percent <= 100.0 {
    return percent / 100.0
  }

  fail Mistake { message: "expected a tolerance above 0% and up to 100%" }
}

fn parse_share(word: Str) -> F64 {
  if word.strip_suffix("%") is some(digits)
      and digits.bytes.all(byte => byte.is_digit() or byte == '.')
      and digits.to_float() is some(percent)
      and percent < 100.0 {
    return percent / 100.0
  }

  fail Mistake { message: "expected a share from 0% to below 100%, such as 22.5%" }
}
