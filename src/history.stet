// What happened in each second since some time, going by what had been logged by the last of them.
import ./block { Basis, Block }
import ./memo { Memo }
import ./scale_log { ScaleLog }
import ./stops { Span, Stops }
import ./track_record { Mark, Round }
import ./yard { Line, Yard }

// Each line's stops, and the blocks in order. Nothing is known of a second that's in no block.
pub data History { standing: List<Stops>, blocks: List<Frozen<Block>> }

// A figure's rate in one second, in kg/h.
pub fn History.rate(self, figure: Size, second: Int) -> Int? {
  claim result == rate_in(self, figure, second)

  first = try @blocks.first()?.span.start
  if second < first { return none }
  found = try @blocks.get((second - first) / track_record.round_seconds)
  try (try found.rates.get(figure)).get(second - found.span.start)
}

pub spec fn rate_in(past: History, figure: Size, second: Int) -> Int? {
  first = past.blocks.first() else return none
  if second < first.span.start { return none }
  found = past.blocks.get((second - first.span.start) / track_record.round_seconds) else return none
  rates = found.rates.get(figure) else return none
  rates.get(second - found.span.start) else none
}

// Work is kept for this long on either side of what was last asked for.
const kept_seconds = 24 * 3600

// The work that's been done for one yard. It only saves time, and has no bearing on any answer.
pub type Archive { marks: Memo<Round, List<Mark>>, blocks: Memo<Basis, Frozen<Block>> }

pub fn Archive.new() -> Archive { Archive { marks: Memo.new(), blocks: Memo.new() } }

// The log has changed from this second on.
pub fn Archive.forget_from(edit self, second: Int) {
  @keep_only(Span { start: Int.min_value(), end: second })
}

fn Archive.keep_only(edit self, kept: Span) {
  @marks.keep_only(kept)
  @blocks.keep_only(kept)
}

pub fn Archive.history(edit self, site: Yard, log: ScaleLog, since: Int, last: Int) -> History {
  first = max(since, beginning(log, last))
  lines = site.lines()
  (marks, standing) = @judge(site, lines, log, track_record.round_start(first), last)
  bases = track_record.spans(first, last).map(span => Basis.new(lines, standing, marks, span, last))
  blocks = @blocks.recall(
    bases,
    basis => Span { start: basis.span.start, end: basis.last + 1 },
    basis => Frozen.of(Block.new(site, lines, log, basis)),
  )
  @keep_only(Span { start: marks[0].span.start - kept_seconds, end: last + kept_seconds })
  History { standing, blocks }
}

// Nothing can be deduced from further back than this.
fn beginning(log: ScaleLog, last: Int) -> Int {
  track_record.round_start((log.start() else last) - block.settling_seconds)
}

// Returns what was found of the scales, and the stops that those in use show. Both go back as far
// as the blocks from `first` need, and that includes the beginning of any stop that they reach.
fn Archive.judge(
  edit self,
  site: Yard,
  lines: [Line],
  log: ScaleLog,
  first: Int,
  last: Int,
) -> (List<Mark>, List<Stops>) {
  lead = track_record.lead_seconds(site)
  oldest = beginning(log, last)
  var from = max(track_record.round_start(first - 2 * lead), oldest)
  loop {
    logged = lines.map(line => stops.search(line.site, log, from, last, lead, (_, _) => true))
    unjudged = logged.map(found => found.standing)
    rounds = track_record.spans(from, last).map(span => Round.new(site, unjudged, span))
    marks = @marks
      .recall(rounds, round => round.span, round => round.marks(site, lines, log))
      .flat_map(each => each)
    heeded = lines.map(line => {
      count = block.widest_margin(line.site) + site.timeout_seconds
      stops.search(line.site, log, first, last, count, (belt, second) => {
        track_record.variance(marks, line.belts[belt], second) is not none
      }, oldest: from)
    })

    if heeded.all(found => found.reach >= from) or from == oldest {
      return (marks, heeded.map(found => found.standing))
    }

    further = (logged + heeded).map(found => found.reach).min() else panic("a yard has belts")
    from = max(track_record.round_start(min(further, from - (first - from))), oldest)
  }
}
