import time
import ./simulation
import ./yard_file

// A, B and C are half a minute apart, and D is beside C.
fn line() -> Yard {
  yard_file.parse("""
    feed in
    junction one two
    product out
    belt a from in to one takes 30s scale A
    belt b from one to two takes 30s scale B
    belt c from two to out takes 30s scale C
    belt d from two to out takes 30s scale D
    """)
}

// A row for each scale, with a character for each 10 s: a digit for so many tens of t/h, or a space
// for no reading. Each scale logs `lag` seconds after the one above.
fn log_of(rows: [Str], lag: Int = 0) -> ScaleLog {
  var text = ""
  for row, marks in rows {
    for at, mark in marks.bytes {
      tens = mark.to_digit(10) else continue
      moment = Moment.from_seconds(10 * at + lag * row)
      text.add("{time.format(moment)},{"ABCD"[row..row + 1]},{10 * Int(tens)}\n")
    }
  }

  simulation.read_log(line(), text)
}

fn found(rows: [Str], lag: Int = 0) -> List<(Int, Int)> {
  log = log_of(rows, lag)
  find(line(), log, log.end() else 0, 600, (_, _) => true).spans.map(stop => (stop.start, stop.end))
}

test "scales that fall together show a stop, which begins and ends between readings" {
  rows = ["8888800088", "8888800088", "4444400044", "4444400044"]
  expect found(rows) == [(45, 75)]
  expect found(rows, lag: 3) == [(50, 80)]
  expect found(rows.map(row => row[..6])) == [(45, 51)]
}

test "a yard can stop while it's filling or emptying" {
  expect found(["0888880088", "0000880088", "0000000004", "0000000004"]) == [(55, 75)]
  expect found(["8880000000", "8888800080", "4444400044", "4444400044"]) == [(45, 75)]
}

test "a jog between two stops is too short for any load to arrive" {
  row = "8888800080008"
  expect found([row, row, row, row]) == [(45, 75), (85, 115)]
}

test "scales that fall in turn, or side by side, show a yard running empty" {
  expect found(["88000000008", "88888000000", "44444444000", "44444444000"]) == []
}

test "two lumps that pass two scales at once are no stop" {
  expect found(["008000800000000", "000008000800000", "000000004000400"]) == []
  expect found(["008000008000000", "000008000008000", "000000008000008"]) == []
}

test "a log can begin just before a stop" { expect found(["80008", "80008"]) == [(5, 35)] }

test "one scale can't hide a stop or end it, but two can" {
  row = "8888000088"
  expect found([row, row, "4444444444", row]) == [(35, 75)]
  expect found(["8888080088", "8888000888", row, row]) == [(35, 75)]
  expect found([row, row, "4444444444", "4444444444"]) == []
  expect found([row, "8888000000", row]) == [(35, 75)]
}

test "of just two scales, one that comes back ends the stop" {
  expect found(["8888000088", "8888000000"]) == [(35, 75)]
}

test "a stop lasts while any scale is logging, and no longer" {
  gap = " ".repeat(12)
  expect found(["888800{"0".repeat(12)}08", "888800{gap}08"]) == [(35, 185)]
  expect found(["888800{gap}88", "888800{gap}88"]) == [(35, 51)]
}

test "if the scales' fall wasn't logged, their rising together shows a stop" {
  expect found(["00088", "00088", "00044", "00044"]) == [(0, 25)]
  expect found(["0008888888", "0000008888", "0000000004", "0000000004"]) == []
  expect found(["0800808", "0000808", "0000000", "0000000"]) == []
  expect found(["8888888", "0000088", "0000044", "0000000"]) == []

  row = "888800{" ".repeat(12)}0088"
  expect found([row, row]) == [(35, 51), (180, 195)]
}

test "a stop is found however long ago it began" {
  row = "8888{"0".repeat(5000)}8"
  expect found([row, row]) == [(35, 50_035)]
}

test "in running time, a scale's readings meet across a stop" {
  log = log_of(["88880006", "8888000 "])
  standing = find(line(), log, 70, 600, (_, _) => true)
  expect standing.readings(log, "A", 70, 12).map(reading => reading.second) == [30, 70]
  expect standing.rates(log, "A", 70, 8, 90).map(rate => rate else -1)
    == List.filled(2, 80_000) + List.filled(6, 60_000)
  expect standing.rates(log, "B", 70, 8, 90).all(rate => rate == 80_000)
}

test "the runs are the latest seconds that are in no stop" (
  lengths: List<u8>,
  last: u8,
  count: u8,
) {
  var spans = List<Span>(), at = 0
  for pair in lengths.chunks(2) {
    start = at + pair[0] % 20
    at = start + 1 + pair[pair.size - 1] % 20
    spans.push(Span { start, end: at })
  }

  standing = Stops { spans }
  all = List.filled_by(600, age => Int(last) - 599 + age).filter(second => not standing.has(second))
  expect standing.runs(last, count).flat_map(run => run.seconds()) == all.last_items(count)
}
