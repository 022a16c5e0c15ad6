// What happened in each second since some time, going by what had been logged by the last of them.
import parallel
import ./block { Basis, Block }
import ./scale_log { ScaleLog }
import ./stops { Stops }
import ./track_record { Mark, Round }
import ./yard { Line, Yard }

// Each line's stops, and the blocks in order. Nothing is known of a second that's in no block.
pub data History { standing: List<Stops>, blocks: List<Block> }

pub fn History.new(site: Yard, log: ScaleLog, since: Int, last: Int) -> History {
  // Nothing can be deduced from further back than this.
  first = max(since, (log.start() else last) - block.settling_seconds)
  lines = site.lines()
  (marks, standing) = judge(site, lines, log, track_record.round_start(first), last)
  bases = track_record.spans(first, last).map(span => Basis.new(lines, standing, marks, span, last))
  History { standing, blocks: parallel.map(bases, basis => Block.new(site, lines, log, basis)) }
}

// Returns what was found of the scales, and the stops that those in use show. Both go back as far
// as the blocks from `first` need, and that includes the beginning of any stop that they reach.
fn judge(
  site: Yard,
  lines: [Line],
  log: ScaleLog,
  first: Int,
  last: Int,
) -> (List<Mark>, List<Stops>) {
  lead = track_record.lead_seconds(site)
  var from = track_record.round_start(first - 2 * lead)
  loop {
    logged = lines.map(line => stops.search(line.site, log, from, last, lead, (_, _) => true))
    unjudged = logged.map(found => found.standing)
    rounds = track_record.spans(from, last).map(span => Round.new(site, unjudged, span))
    marks = parallel.map(rounds, round => round.marks(site, lines, log)).flat_map(each => each)
    heeded = lines.map(line => {
      count = block.margin_seconds(line.site, _ => false) + site.timeout_seconds
      stops.search(line.site, log, first, last, count, (belt, second) => {
        track_record.variance(marks, line.belts[belt], second) is not none
      })
    })

    if heeded.all(found => found.reach >= from) or log.last_by(from - 1) is none {
      return (marks, heeded.map(found => found.standing))
    }

    further = (logged + heeded).map(found => found.reach).min() else panic("a yard has belts")
    from = track_record.round_start(min(further, from - (first - from)))
  }
}
