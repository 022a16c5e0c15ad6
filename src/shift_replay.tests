// Page 4 depends only on what had been logged by the moment that's shown.
import random
import time
import ./scale_log { ScaleLog }
import ./shifts { Shift }
import ./simulation { start_second }
import ./timeline { Timeline }
import ./view { App }
import ./yard { Yard }
import ./helpers/logs { at }
import ./helpers/page_four { Column, columns }
import ./helpers/screens { add_lines, open, screen }
import ./helpers/truths
import ./helpers/yards

// The lines of a log from the second `start` up to, but not including, `end`, in order of time.
fn lines_of(log: ScaleLog, start: Int, end: Int) -> List<Text> {
  var lines = List<Text>()
  for scale, _ in log.readings {
    for reading in log.between(scale, start_second + start, start_second + end) {
      moment = time.format(Moment.from_seconds(reading.second))
      lines.push("{moment},{scale},{F64(reading.rate) / 1000.0}")
    }
  }

  lines.sorted()
}

fn opened_at(site: Yard, log: ScaleLog, last: Int) -> App {
  var app = open(site, ScaleLog.new(site))
  add_lines(edit app, lines_of(log, 0, last + 1))
  app
}

test "a log that's followed in pieces, or looked back on, shows what it would if opened then" {
  site = simulation.example_yard()
  whole = logs.with_gain(site, truths.steady(site, at(15)), (scale, second) => {
    if scale == "S2" and at(8) <= second < at(10) { 1.3 } else { 1.0 }
  })

  var app = opened_at(site, whole, at(7)), reached = at(7), earlies = List<Column>()
  for last in [at(8, 3), at(9, 59), at(10, 4), at(14), at(14, 30), at(14, 47), at(15)] {
    _ = screen(edit app)
    add_lines(edit app, lines_of(whole, reached + 1, last + 1))
    reached = last
    if last > at(14) { earlies.push(columns(edit app).1) }
  }

  var afresh = open(site, whole), until_nine = opened_at(site, whole, at(9))
  expect screen(edit app) == screen(edit afresh) and earlies.all(early => early == earlies[0])
  expect columns(edit app, "[".repeat(24)) == columns(edit until_nine)
  expect screen(edit app).contains("09:00:00 paused")
}

test "lines that come late, and a log that's replaced, are taken in" {
  site = simulation.example_yard()
  whole = logs.wavering(site, truths.steady(site, at(9)))
  var app = open(site, ScaleLog.new(site))
  add_lines(edit app, lines_of(whole, 0, at(7)) + lines_of(whole, at(7, 30), at(9)))
  columns(edit app).0.check("rubble", 500, 31)

  // It makes no difference that another page is showing meanwhile.
  _ = screen(edit app, each("4", "1"))
  add_lines(edit app, lines_of(whole, at(7), at(7, 30)) + lines_of(whole, at(9), at(9) + 1))
  columns(edit app, "4").0.check("rubble", 600)
  app.timeline.update_log((edit log) => {
    log = logs.with_gain(site, truths.steady(site, at(9)), (_, second) => if second < at(7) {
      0.5
    } else {
      1.0
    })

    true
  })

  columns(edit app).0.check("rubble", 500)
}

const last_second = 3 * 3600

// A drawn yard with short shifts, and a log in which it stands, and scales go wrong and fall
// silent. It also returns the second by which the last stop had ended.
fn drawn(edit rng: random.Rng) -> (Yard, ScaleLog, Int) {
  plain = yards.drawn(edit rng, [90, 300][rng.below(2)])
  minutes = Set.of(List.filled_by(3, _ => 360 + rng.below(120)))
  named = minutes.map(minute => Shift { name: "{minute}", starts_at: 60 * minute })
  site = Yard.new(plain.places, plain.belts, plain.timeout_seconds, named)
  (stop, length) = (rng.between(900, 5000), rng.below([300, 3000][rng.below(2)]))
  moving = truths.with_pause(site, last_second + 1, rng.below(last_second))
  truth = simulation.with_stop(moving, stop, length).map(rates => copy rates[..last_second + 1])
  (bad, dead) = ("S{rng.below(site.belts.size)}", "S{rng.below(site.belts.size)}")
  (wrong, silent, gap) =
    (rng.below(last_second), rng.below(last_second), rng.between(100, last_second))
  log = simulation.read_log(site, simulation.write_log(site, truth, 1, (scale, second, tons) => {
    if gap <= second < gap + 400 or (scale == dead and silent <= second < silent + 1500) {
      return none
    }

    if scale == bad and wrong <= second < wrong + 2000 { 1.4 * tons } else { tons }
  }))

  (site, log, stop + length)
}

test "however I get to a moment, its shifts are exactly those of a log that ends then" {
  var rng = random.new(each(0..30))
  (site, whole, _) = drawn(edit rng)
  var reached = rng.between(100, 3000)
  var app = opened_at(site, whole, reached)
  for _ in 0..10 {
    match rng.below(5) {
      0 => app.timeline.step(-rng.below(2000))
      1 => app.timeline.step(rng.below(200))
      2 => app.timeline.previous_change()
      else => {
        last = reached + rng.below([60, 3000][rng.below(2)])
        add_lines(edit app, lines_of(whole, reached + 1, last + 1))
        reached = last
        if rng.chance(0.7) { app.timeline.follow() }
      }
    }

    moment = screens.snapshot(app.timeline).second
    var afresh = opened_at(site, whole, moment - start_second)
    afresh.timeline.replay_from(moment)
    afresh.timeline.add_up_shifts()
    app.timeline.add_up_shifts()
    is_same = app.timeline.sheets == afresh.timeline.sheets
    expect is_same
  }
}

test "half an hour of running after a shift's end, it's final before rounding too" {
  var rng = random.new(each(0..60))
  (site, log, restarted) = drawn(edit rng)
  ended = shifts.turn_at(site.shifts, 0, start_second + 2 * 3600).start
  settled = max(ended, start_second + restarted) + 1800
  sheets = [settled, settled + rng.below(600), start_second + last_second].map(moment => {
    var timeline = Timeline.new(site, log)
    timeline.replay_from(moment)
    timeline.add_up_shifts()
    timeline.sheets[1]
  })

  expect sheets[0] == sheets[1] and sheets[0] == sheets[2]
}
