import random
import ./history { Archive }
import ./report { Report }
import ./simulation { start_second }
import ./helpers/truths
import ./helpers/yards

const hours = 4
const last_second = hours * 3600

// A drawn yard that pauses and stands, with a scale that goes wrong, one that falls silent and a
// gap in its log.
data Day { site: Yard, truth: List<List<Int>>, log: ScaleLog, gap: Span }

fn Day.new(edit rng: random.Rng) -> Day {
  site = yards.drawn(edit rng)
  var truth = truths.with_pause(site, last_second + 1, rng.below(last_second))
  for _ in 0..rng.below(4) {
    length = rng.between(20, [300, 5000][rng.below(2)])
    truth = simulation.with_stop(truth, rng.between(600, last_second), length)
      .map(rates => copy rates[..last_second + 1])
  }

  (wrong, silent, gap) = (drawn_span(edit rng), drawn_span(edit rng), drawn_span(edit rng))
  (bad, dead) = ("S{rng.below(site.belts.size)}", "S{rng.below(site.belts.size)}")
  log = simulation.read_log(site, simulation.write_log(site, truth, 1, (scale, second, tons) => {
    if gap.start <= second < gap.end { return none }
    if scale == dead and silent.start <= second < silent.end { return none }
    if scale == bad and wrong.start <= second < wrong.end { 1.4 * tons } else { tons }
  }))

  Day { site, truth, log, gap }
}

fn drawn_span(edit rng: random.Rng) -> Span {
  start = rng.between(100, last_second - 3100)
  Span { start, end: start + rng.between(120, 3000) }
}

// The seconds count from 06:00. Nothing is shared between sheets.
fn Day.sheet(self, start: Int, end: Int, now: Int = last_second) -> Sheet {
  turn = Turn { name: "any", start: start_second + start, end: start_second + end }
  var archive = Archive.new()
  past = archive.history(@site, @log, turn.start, start_second + now)
  Sheet.new(@site, @log, past, turn, start_second + now + 1)
}

test "however the day is divided, the shifts add up to exactly the same" {
  var rng = random.new(each(0..40))
  day = Day.new(edit rng)
  changes = [-3600, last_second] + List.filled_by(3, _ => 60 * rng.below(60 * hours))
  in_order = changes.sorted()
  parts = List.filled_by(4, at => day.sheet(in_order[at], in_order[at + 1]))
  all = day.sheet(-3600, last_second)
  for line, whole in all.lost {
    expect parts.sum(part => part.lost[line].stood_seconds) == whole.stood_seconds
    expect parts.sum(part => part.lost[line].stops) == whole.stops
    expect parts.sum(part => part.lost[line].unfed_seconds) == whole.unfed_seconds
  }

  for figure, whole in all.totals {
    expect parts.sum(part => part.totals[figure].amount) == whole.amount
    expect parts.sum(part => part.totals[figure].unknown_seconds) == whole.unknown_seconds
    expect whole.known_seconds + whole.unknown_seconds == 3600 + last_second
  }
}

test "nothing is made up for the time before the log, or in a gap" {
  var rng = random.new(each(0..40))
  day = Day.new(edit rng)

  // A belt can be deduced from scales that are some travel times away.
  travel = day.site.belts.sum(belt => belt.travel_seconds)
  (start, end) = each((-3600, -travel), (day.gap.start + travel, day.gap.end - travel))
  if start >= end { return }
  expect day.sheet(start, end).totals.all(found => found == Total { unknown_seconds: end - start })
}

test "time with no readings isn't lost time" {
  var rng = random.new(each(0..40))
  day = Day.new(edit rng)
  expect day.sheet(day.gap.start, day.gap.end).lost.all(lost => {
    lost.stood_seconds == 0 and lost.stops == 0 and lost.unfed_seconds == 0
  })
}

test "with good scales, the tons and lost time are near the truth, and no scale is named" {
  var rng = random.new(each(0..40))
  site = yards.drawn_to_show_stops(edit rng)

  // The feed pauses for five minutes, and later the yard stands a few times.
  var truth = truths.with_pause(site, last_second + 1, rng.between(1800, 3000))
  var stop = 4000, stood = 0
  stops = rng.below(4)
  for _ in 0..stops {
    length = rng.between(30, 1800)
    truth = simulation.with_stop(truth, stop, length).map(rates => copy rates[..last_second + 1])
    stop += length + rng.between(60, 1000)
    stood += length
  }

  log = simulation.read_log(site, simulation.write_log(site, truth, 1, (_, _, tons) => tons))
  (start, end) = (1200, last_second - 1200)
  sheet = Day { site, truth, log, gap: Span { start: 0, end: 0 } }.sheet(start, end)
  expect sheet.scales == [] and sheet.lost[0].stops == stops
  expect (sheet.lost[0].stood_seconds - stood).abs() <= 10 * stops

  // What the screen knows of a running yard is known throughout, and the rest never is.
  is_known = Report.new(site, log, start_second + 1500).saleable() is not none
  sold = sheet.totals[0]
  expect sold.known_seconds == if is_known { end - start } else { 0 }
  var actual = 0
  for at, belt in site.belts {
    if site.is_saleable(belt) { actual += truth[at][start..end].sum() }
  }

  // Scales are good to 2%.
  peak = truth.filter_map(rates => rates.max()).max() else 0
  expect not is_known or (sold.amount - actual).abs() <= peak * (end - start - stood) / 50
}
