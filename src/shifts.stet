// How the day is divided into shifts. Seconds count from 1970 on the screen's clock.

const day = 24 * 3600

// `starts_at` is in seconds from midnight.
pub data Shift { name: Text, starts_at: Int }

// For a yard whose description names no shifts.
pub const whole_day: List<Shift> = [Shift { name: "day", starts_at: 0 }]

// One shift on one day, from the second `start` up to, but not including, `end`.
pub data Turn { name: Text, start: Int, end: Int }

// The shifts may be in any order.
pub fn turn_at(shifts: [Shift], second: Int) -> Turn {
  require not shifts.is_empty()

  latest = shifts.max_by(shift => shift.last_start(second)) else panic("there's a shift")
  next = shifts.min_by(shift => shift.last_start(second)) else panic("there's a shift")
  Turn { name: latest.name, start: latest.last_start(second), end: next.last_start(second) + day }
}

fn Shift.last_start(self, second: Int) -> Int { second - (second - @starts_at).floor_mod(day) }
