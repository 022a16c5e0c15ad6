// Judges the whole yard's scales, and sets aside the suspects that the main figures can do without.
import ./findings { Finding }
import ./flows
import ./inspection
import ./scale_log { ScaleLog }
import ./stops { Span, Stops }
import ./traces { Period, period_seconds }
import ./trust { Mark, Trust }
import ./yard { Line, Yard }

// Page 3 has a mark for each of so many periods, and the figures cover as long.
pub const periods = 6
pub const hour = periods * period_seconds

// Judges each line's last hour of running by the second `last`. The first period's findings also
// hold for the readings before it.
pub fn last_hour(site: Yard, lines: [Line], log: ScaleLog, last: Int) -> Trust {
  claim result.is_unbroken()

  standing = lines.map(line => {
    count = hour + traces.lookback_seconds(line.as_yard) + site.timeout_seconds
    stops.find(line.as_yard, log, last, count, (_, _) => true)
  })

  judge(site, lines, log, standing, Span { start: Int.min_value(), end: last + 1 }, periods)
}

// Judges each line's last `count` periods by the end of the span, given its stops by then. The
// first marks start where the span does.
pub fn judge(
  site: Yard,
  lines: [Line],
  log: ScaleLog,
  standing: [Stops],
  span: Span,
  count: Size,
) -> Trust {
  claim result.is_unbroken()

  var judged = Trust.empty(site), ties = List<Tie>()
  for number in 0..count {
    var each_line = List<Period>()
    for at, line in lines {
      seconds_since = (count - 1 - number) * period_seconds
      last = standing[at].runs(span.end - 1, seconds_since)[0].start - 1
      each_line.push(Period { line, standing: standing[at], last })
    }

    inspected = inspection.inspect(site, log, each_line)
    for period in each_line {
      add_marks(edit judged, period, inspected.findings, span.start)
    }

    for belts in inspected.ties { ties.push(Tie { period: number, belts }) }
  }

  for tie in ties { spare(edit judged, lines, tie) }
  judged
}

// Gives each of a line's scales its mark for one more period. Their first marks start at `since`.
fn add_marks(edit judged: Trust, period: Period, found: [Finding?], since: Int) {
  claim if (old judged).is_unbroken() { judged.is_unbroken() }

  for belt in period.line.positions {
    finding = found[belt] else continue
    start = judged.marks[belt].last()?.span.end else since
    judged.marks[belt].push(Mark { span: Span { start, end: period.last + 1 }, finding })
  }
}

// The belts of a group of suspects that was still in use after its period was inspected.
data Tie { period: Size, belts: List<Size> }

// Sets the suspects aside, if saleable and every loop's share can be worked out from the other
// scales that were in use at the end of their period.
fn spare(edit judged: Trust, lines: [Line], tie: Tie) {
  claim if (old judged).is_unbroken() { judged.is_unbroken() }

  last = judged.marks[tie.belts[0]][tie.period].span.end - 1
  for line in lines {
    is_weighed = line.positions.map(belt => judged.has_say(belt, last) and not tie.belts.has(belt))
    if not shows_main_figures(line.as_yard, is_weighed) { return }
  }

  for belt in tie.belts {
    judged.marks[belt][tie.period].finding.condition = :checked(:suspect(:spared))
  }
}

fn shows_main_figures(line: Yard, is_weighed: [Bool]) -> Bool {
  is_known = flows.knowable(line, hour, is_weighed)
  is_known[line.belts.size]
    and every at, belt in line.belts { is_known[at] or not line.starts_loop(belt.to) }
}
