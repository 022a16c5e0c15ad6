// The moment of the log that's on the screen, and all that's worked out for it.
import ./alerts { Alert }
import ./history { Archive }
import ./ledger { Ledger }
import ./recirculation { Loop }
import ./report { Report }
import ./scale_log { ScaleLog }
import ./shift_sheet { Sheet }
import ./shifts { Turn }
import ./yard { Yard }

const replay_step_seconds = 10

pub type Mode = following | paused | replaying

pub data Snapshot {
  second: Int,
  latest: Report,
  // The hour's minutes, oldest first.
  minutes: List<Ledger>,
  loops: List<Loop>,
}

fn Snapshot.new(site: Yard, log: ScaleLog, second: Int) -> Snapshot {
  latest = Report.new(site, log, second)
  minutes = latest.history(site, 60)
  loops = recirculation.loops(site, latest)
  Snapshot { second, latest, minutes, loops }
}

pub fn Snapshot.loop_at(self, junction: Size) -> Loop? {
  @loops.first_where(each => each.junction == junction)
}

pub type Timeline {
  pub readonly site: Yard,
  pub readonly log: ScaleLog,
  pub readonly mode: Mode = :following,
  // This is none while the log has no readings.
  pub readonly shown: Snapshot? = none,
  // That moment's shift and the one before, once they've been added up.
  pub readonly sheets: List<Sheet> = [],
  archive: Archive = Archive.new(),
}

pub fn Timeline.new(take site: Yard, take log: ScaleLog) -> Timeline {
  var timeline = Timeline { site, log }
  timeline.follow()
  timeline
}

fn Timeline.show(edit self, second: Int?, mode: Mode) {
  @shown = second.map(at => Snapshot.new(@site, @log, at))
  @sheets = []
  @mode = mode
}

// Only one page needs this, so it waits until it's asked for.
pub fn Timeline.add_up_shifts(edit self) {
  snapshot = @shown else return
  if not @sheets.is_empty() { return }

  // The very moment of a change belongs to the shift that's ending.
  current = @turn_at(snapshot.second - 1)
  previous = @turn_at(current.start - 1)
  @archive.forget_from(@log.take_change())
  past = @archive.history(@site, @log, previous.start, snapshot.second)
  end = snapshot.latest.settled_at + 1
  @sheets = [current, previous].map(turn => Sheet.new(@site, @log, past, turn, end))
}

pub fn Timeline.follow(edit self) { @show(@log.latest(), :following) }
pub fn Timeline.rewind(edit self) { @show(@log.start(), :paused) }
pub fn Timeline.replay_from(edit self, second: Int) { @show(second, :replaying) }

// Moves forward or back, skipping times when nothing was logged. At the end it follows the log.
pub fn Timeline.step(edit self, seconds: Int) {
  current = @shown?.second else return
  target = current + seconds
  if @log.latest() is some(latest) and current < latest <= target { return @follow() }
  next = @log.first_from(target + 1) else return @follow()
  mode: Mode = if @mode is :replaying { :replaying } else { :paused }
  previous = @log.last_by(target) else return @show(next, mode)
  is_logging = next - previous <= @site.timeout_seconds or previous == target
  @show(if is_logging { target } else if seconds > 0 { next } else { previous }, mode)
}

pub fn Timeline.previous_change(edit self) {
  current = @shown?.second else return
  @step(@turn_at(current - 1).start - current)
}

pub fn Timeline.next_change(edit self) {
  current = @shown?.second else return
  @step(@turn_at(current).end - current)
}

fn Timeline.turn_at(self, second: Int) -> Turn {
  shifts.turn_at(@site.shifts, @log.zone_seconds(), second)
}

pub fn Timeline.toggle_replay(edit self) {
  match @mode {
    :following => @show(@log.start(), :replaying)
    :paused => @mode = :replaying
    :replaying => @mode = :paused
  }
}

pub fn Timeline.advance_replay(edit self) { @step(replay_step_seconds) }

// `update` returns whether it changed the log.
pub fn Timeline.update_log<E>(edit self, update: fn(edit ScaleLog) -> Bool fails E) {
  if not update(edit @log) { return }

  if @mode is not :following
      and @shown?.second is some(second)
      and @log.last_by(second) is not none
      and @log.first_from(second) is not none {
    @show(second, @mode)
  } else {
    @follow()
  }
}

pub fn Timeline.alerts(self) -> List<Alert> {
  about_log = alerts.about_log(@site, @log)
  snapshot = @shown else return about_log
  alerts.about_yard(@site, snapshot.latest) + about_log
}
