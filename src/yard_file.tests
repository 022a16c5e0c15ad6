import ./helpers/yards { return_belts }

const example: Str = embed "../examples/yard.txt"
const places = "feed in\njunction mill\nproduct out\n"
const line = places + "belt a from in to mill takes 5s scale A\nbelt b from mill to out takes 5s\n"

fn mistake_in(text: Str) -> Text {
  _ = parse(text) catch mistake { return mistake.message }
  "no mistake"
}

test "a belt has its ends, its travel time and its scale" {
  parsed = parse(line + "belt c from mill to out takes 1m30s scale C within 50% # worn\r\n")
  expect parsed.belts == [
    Belt {
      name: "a",
      from: 0,
      to: 1,
      travel_seconds: 5,
      scale: Scale { name: "A", tolerance: 0.02 },
    },
    Belt { name: "b", from: 1, to: 2, travel_seconds: 5 },
    Belt {
      name: "c",
      from: 1,
      to: 2,
      travel_seconds: 90,
      scale: Scale { name: "C", tolerance: 0.5 },
    },
  ]
}

test "a slow logger can be given longer" {
  expect parse(line).timeout_seconds == 90 and parse(line + "timeout 6m").timeout_seconds == 360
}

test "each loop has one return belt, however many belts lead back" {
  expect return_belts(parse(line)).is_empty()
  expect return_belts(parse(example)) == ["oversize"]
  expect return_belts(parse(line + "belt again from mill to mill takes 9s")) == ["again"]
  long_way = """
    junction sieve corner
    belt c from mill to sieve takes 1s
    belt d from sieve to corner takes 1s
    belt e from corner to mill takes 1s
    """
  expect return_belts(parse(line + long_way)) == ["e"]
}

test "a bypass isn't a return belt" {
  bypass = "junction side\nbelt c from in to side takes 1s\nbelt d from side to mill takes 1s"
  expect return_belts(parse(line + bypass)).is_empty()
}

test "a mistake on a line is reported with its number" {
  (text, message) = each(
    ("hopper x", "a line starts with"),
    ("timeout", "expected a time in whole seconds"),
    ("waste", "expected a name"),
    ("waste mill", "there's already a place called mill"),
    ("belt c mill out", "expected belt NAME"),
    ("belt a from mill to out takes 1s", "there's already a belt called a"),
    ("belt c from mill to heap takes 1s", "no line above says whether heap"),
    ("belt c from mill to out takes -1s", "expected a time in whole seconds"),
    ("belt c from mill to out takes 1.5s", "expected a time in whole seconds"),
    ("belt c from mill to out takes 1s scale", "after the travel time"),
    ("belt c from mill to out takes 1s scale A", "scale A is already"),
    ("belt c from mill to out takes 1s scale C within 0%", "expected a tolerance"),
    ("belt c from mill to out takes 1s scale C within nan%", "expected a tolerance"),
  )
  expect mistake_in(line + text).starts_with("line 6: {message}")
}

test "a yard that couldn't balance, or could count a ton twice, is refused" {
  expect mistake_in("") == "the yard needs at least one product"
  expect mistake_in(line + "belt c from out to mill takes 1s")
    .starts_with("belt c starts at a pile")
  expect mistake_in(line + "belt c from mill to in takes 1s").starts_with("belt c ends at a feed")
  expect mistake_in(line + "waste heap") == "no belts lead from a feed to heap"
  expect mistake_in(line + "junction pit\nbelt c from mill to pit takes 1s")
    == "no belts lead from pit to a product or to waste"
}

test "a loop's usual share can be given anywhere below its junction's name" {
  (word, share) = each(("22.5%", 0.225), ("0%", 0.0), ("99.5%", 0.995))
  usual = "usual crusher {word} # dry weather\n"
  parsed = parse(each(example + usual, example.replace("product ", "{usual}product ")))
  expect parsed.places.filter_map(place => place.usual_share.map(given => (place.name, given)))
    == [("crusher", share)]
}

test "a wrong usual share is refused with its line's number" {
  (text, message) = each(
    ("usual grizzly 25%", "no loop starts at grizzly: try crusher"),
    ("usual top-sieve 25%", "no loop starts at top-sieve"),
    ("usual sand 25%", "no loop starts at sand"),
    ("usual mill 25%", "no line above says whether mill"),
    ("usual crusher", "expected usual JUNCTION SHARE"),
    ("usual crusher 25 %", "expected usual JUNCTION SHARE"),
    (
      "usual crusher {each("100%", "25", "-1%", "%", "nan%", "1e1%", "2.5.0%")}",
      "expected a share",
    ),
  )
  expect mistake_in("{example}{text}\n# the end\n").starts_with("line 19: {message}")
}

test "a loop has one usual share at most, and a yard with no loop has none" {
  expect mistake_in("{example}usual crusher 25%\nusual crusher 25%")
    == "line 20: line 19 already gives crusher a usual share"
  expect mistake_in("{line}usual mill 5%") == "line 6: no loop starts at mill: the yard has none"
}

test "shifts are read in any order, and a yard with none has one for the whole day" {
  expect parse(line).shifts == [Shift { name: "day", starts_at: 0 }]
  expect parse("shift last 23:59 # a minute\n{line}shift first 00:00").shifts
    == [Shift { name: "last", starts_at: 86_340 }, Shift { name: "first", starts_at: 0 }]
}

test "a wrong shift is refused with its line's number" {
  (text, message) = each(
    (
      "shift extra {each("24:00", "6", "10:60", "6:00", "06:0", "06:00:00", "+6:00", "06.00")}",
      "expected a time as HH:MM, from 00:00 to 23:59",
    ),
    (each("shift 10:00", "shift", "shift extra 10:00 18:00"), "expected shift NAME HH:MM"),
    ("shift early 10:00", "there's already a shift called early"),
    ("shift extra 14:00", "shift late already starts at 14:00"),
  )
  expect mistake_in("{example}{text}\n# the end\n").starts_with("line 19: {message}")
}

test "a shift may have a target, whether or not the others do" {
  tons = each(1, 1600, 999_999)
  parsed = parse(example.replace("22:00", "22:00 target {tons} # in summer"))
  expect parsed.shifts.map(shift => shift.target) == [none, none, tons]
}

test "a wrong target is refused with its line's number" {
  (ending, message) = each(
    (
      each("target", "1000", "target 900 target 900", "target 900 t", "goal 900"),
      "expected shift NAME HH:MM, and after that only target TONS, such as target 1600",
    ),
    (
      "target {each("0", "-5", "12.5", "1000000", "+5", "1e3", "1,600", "900t", "9".repeat(30))}",
      "expected a target in whole tons, in digits, from 1 to 999999",
    ),
  )
  expect mistake_in(example.replace("22:00", "22:00 {ending}")) == "line 18: {message}"
}

test "belts are on one line if they meet at a junction, and not if they share a feed or a pile" {
  parsed = parse("""
    feed in
    junction one two three
    product out
    belt a from in to one takes 1s
    belt b from in to two takes 1s
    belt c from in to out takes 1s
    belt d from three to out takes 1s
    belt e from two to out takes 1s
    belt f from one to three takes 1s
    belt g from in to out takes 1s
    """)
  expect parsed.lines().map(each => each.as_yard.belts.map(belt => belt.name).join(""))
    == ["adf", "be", "c", "g"]
}
