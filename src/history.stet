// What happened in each second since some time, going by what had been logged by the last of them.
import ./block { Basis, Block }
import ./memo { Memo }
import ./scale_log { ScaleLog }
import ./stops { Span, Stops }
import ./track_record { Round }
import ./trust { Trust }
import ./yard { Line, Yard }

// Each line's stops, and the blocks in order. Nothing is known of a second that's in no block.
pub data History { standing: List<Stops>, blocks: List<Frozen<Block>> }

// A figure's rate in one second, in kg/h.
pub fn History.rate(self, figure: Size, second: Int) -> Int? {
  claim result == rate_in(self, figure, second)

  first = try @blocks.first()?.span.start
  if second < first { return none }
  found = try @blocks.get((second - first) / track_record.round_seconds)
  try (try found.rates.get(figure)).get(second - found.span.start)
}

pub spec fn rate_in(past: History, figure: Size, second: Int) -> Int? {
  first = past.blocks.first() else return none
  if second < first.span.start { return none }
  found = past.blocks.get((second - first.span.start) / track_record.round_seconds) else return none
  rates = found.rates.get(figure) else return none
  rates.get(second - found.span.start) else none
}

// Work is kept for this long on either side of what was last asked for.
const kept_seconds = 24 * 3600

// The work that's been done for one yard. It only saves time, and has no bearing on any answer.
pub type Archive { rounds: Memo<Round, Trust>, blocks: Memo<Basis, Frozen<Block>> }

pub fn Archive.new() -> Archive { Archive { rounds: Memo.new(), blocks: Memo.new() } }

// The log has changed from this second on.
pub fn Archive.forget_from(edit self, second: Int) {
  @keep_only(Span { start: Int.min_value(), end: second })
}

fn Archive.keep_only(edit self, kept: Span) {
  @rounds.keep_only(kept)
  @blocks.keep_only(kept)
}

pub fn Archive.history(edit self, site: Yard, log: ScaleLog, since: Int, last: Int) -> History {
  first = max(since, beginning(log, last))
  lines = site.lines()
  Survey { from, trust, standing, .. } =
    @full_survey(site, lines, log, track_record.round_start(first), last)
  bases = track_record.spans(first, last).map(span => Basis.new(lines, standing, trust, span, last))
  blocks = @blocks.recall(
    bases,
    basis => Span { start: basis.span.start, end: basis.last + 1 },
    basis => Frozen.of(Block.new(site, lines, log, basis)),
  )
  @keep_only(Span { start: from - kept_seconds, end: last + kept_seconds })
  History { standing, blocks }
}

// Nothing can be deduced from further back than this.
fn beginning(log: ScaleLog, last: Int) -> Int {
  track_record.round_start((log.start() else last) - block.settling_seconds)
}

// What was found of the scales from the second `from`, and the stops that those in use show.
data Survey {
  from: Int,
  trust: Trust,
  standing: List<Stops>,
  // If those stops depend on readings that haven't been judged, how far back any stop does.
  reach: Int?,
}

// Goes back as far as the blocks from `first` need. That's to the beginning of any stop that they
// reach, which only shows once the scales have been judged, so it may take several tries.
fn Archive.full_survey(
  edit self,
  site: Yard,
  lines: [Line],
  log: ScaleLog,
  first: Int,
  last: Int,
) -> Survey {
  oldest = beginning(log, last)
  var wanted = first - 2 * track_record.lookback_seconds(site)
  loop {
    from = max(track_record.round_start(wanted), oldest)
    tried = @survey_since(from, site, lines, log, first, last)
    reach = tried.reach else return tried
    if from == oldest { return tried }

    // Looking at least twice as far back each time keeps the tries few.
    looked_back = first - from
    wanted = min(reach, first - 2 * looked_back)
  }
}

// The scales are judged on running time, so that takes the stops that all of them show. The figures
// then need the stops again, without the scales that were set aside.
fn Archive.survey_since(
  edit self,
  from: Int,
  site: Yard,
  lines: [Line],
  log: ScaleLog,
  first: Int,
  last: Int,
) -> Survey {
  lookback = track_record.lookback_seconds(site)
  by_all = lines.map(line => stops.search(line.as_yard, log, from, last, lookback, (_, _) => true))
  unjudged = by_all.map(found => found.standing)
  rounds = track_record.spans(from, last).map(span => Round.new(site, unjudged, span))
  var trust = Trust.empty(site)
  for judged in @rounds.recall(
    rounds,
    round => round.span,
    round => round.judge(site, lines, log),
  ) {
    trust.append(judged)
  }

  // No scale has a say before it was first judged, so there's no use in looking further back.
  by_trusted = lines.map(line => {
    count = block.widest_margin(line.as_yard) + site.timeout_seconds
    stops.search_since(from, line.as_yard, log, first, last, count, (belt, second) => {
      trust.has_say(line.positions[belt], second)
    })
  })

  is_enough = by_trusted.all(found => found.reach >= from)
  Survey {
    from,
    trust,
    standing: by_trusted.map(found => found.standing),
    reach: if is_enough { none } else { (by_all + by_trusted).map(found => found.reach).min() },
  }
}
