// What time the logger has got to, going by the order of its lines. README.md gives the rule.

// A scale went back from one second to another, and had carried on from there by this line.
data Fall { line: Int, from: Int, to: Int }

data Progress {
  // The second of a scale's last line.
  written: Int,
  // The second of its last that was later than the one before, and that line's number.
  reached: Int,
  line: Int,
  // Whether that line was over a timeout ahead of the log's line before it.
  is_leap: Bool,
  fall: Fall? = none,
}

// `unheard_since` has the scales that were left behind when the clock went back, each with the
// second from which it has logged nothing. Their later readings are from before it went back.
pub data Position { latest: Int? = none, unheard_since: Map<Text, Int> = Map() }

pub type LoggerClock { timeout: Size, scales: Map<Text, Progress> = Map(), written: Int? = none }

pub fn LoggerClock.new(timeout: Size) -> LoggerClock { LoggerClock { timeout } }

pub fn LoggerClock.clear(edit self) { self = LoggerClock.new(@timeout) }

pub fn LoggerClock.add(edit self, scale: Str, second: Int, line: Int) {
  is_leap = second - (@written else second) > @timeout
  @written = second
  edit own =
    @scales.get_or_insert(scale, Progress { written: second, reached: second, line, is_leap })
  if second > own.written {
    own = Progress {
      written: second,
      reached: second,
      line,
      is_leap,
      fall: own.fall_by(second, line, @timeout),
    }
  }

  own.written = second
}

// The fall that still stands, once a scale has moved on to this second.
fn Progress.fall_by(self, second: Int, line: Int, timeout: Size) -> Fall? {
  if second < @reached { return Fall { line, from: @reached, to: @written } }

  // If it skips to where it had been, those were only late lines.
  fall = try @fall
  if second - @written > timeout and second >= fall.from { none } else { fall }
}

pub fn LoggerClock.position(self) -> Position {
  all = @scales.values()
  overtaken =
    all.filter(each => is_left_behind(each, all, @timeout)).map(each => each.line).max() else 0
  current = all.filter(each => each.line > overtaken)
  falls = current.filter_map(each => each.fall).filter(fall => fall.line > overtaken)

  var position = Position { latest: current.map(each => each.reached).max() }
  back_to = falls.map(fall => fall.to).min() else return position
  for name, each in @scales {
    if each.line > overtaken { continue }
    position.unheard_since[name] = if each.written < each.reached { each.written } else { back_to }
  }

  position
}

// Whether the logger has gone back from the time that a scale reached, and not yet caught up. A few
// scales may just be sending their lines late, so they have to match those that bear that time out.
fn is_left_behind(scale: Progress, all: [Progress], timeout: Size) -> Bool {
  var gone_back = 0, standing_by = 0
  for other in all {
    has_moved = (other.fall is some(fall) and fall.line > scale.line)
      or (scale.is_leap and other.line > scale.line)
    if has_moved and other.reached <= scale.reached + timeout {
      gone_back += 1
    } else if other.reached >= scale.reached - timeout {
      standing_by += 1
    }
  }

  gone_back >= standing_by
}
