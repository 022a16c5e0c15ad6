// How the day is divided into shifts.

const day = 24 * 3600

// In saleable tons.
pub type Target = Int where 1 <= it <= 999_999

// `starts_at` is in seconds from midnight, on the screen's clock.
pub data Shift { name: Text, starts_at: Int, target: Target? = none }

// For a yard whose description names no shifts.
pub const whole_day: List<Shift> = [Shift { name: "day", starts_at: 0 }]

// One shift on one day, from the second `start` up to, but not including, `end`.
pub data Turn { name: Text, start: Int, end: Int, target: Target? = none }

// The shifts may be in any order. The screen's clock is `zone` seconds ahead of UTC.
pub fn turn_at(shifts: [Shift], zone: Int, second: Int) -> Turn {
  require not shifts.is_empty()

  // It runs from one change of shift to the very next, so every second is in just one turn.
  claim result.start <= second < result.end
  claim any shift in shifts {
    shift.name == result.name
      and shift.target == result.target
      and shift.starts_in(zone, result.start)
  }

  claim any shift in shifts { shift.starts_in(zone, result.end) }
  claim every shift in shifts {
    every within in result.start + 1..result.end { not shift.starts_in(zone, within) }
  }

  latest = shifts.max_by(shift => shift.last_start(zone, second)) else panic("there's a shift")
  next = shifts.min_by(shift => shift.last_start(zone, second)) else panic("there's a shift")
  Turn {
    name: latest.name,
    start: latest.last_start(zone, second),
    end: next.last_start(zone, second) + day,
    target: latest.target,
  }
}

spec fn Shift.starts_in(self, zone: Int, second: Int) -> Bool {
  (second + zone - @starts_at).floor_mod(24 * 60 * 60) == 0
}

fn Shift.last_start(self, zone: Int, second: Int) -> Int {
  second - (second + zone - @starts_at).floor_mod(day)
}
