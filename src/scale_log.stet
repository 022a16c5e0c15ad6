// The belt scales' log, whose lines look like `2027-01-08 06:00:10,S1,203.4`.
import time
import ./logger_clock { LoggerClock, Position }
import ./yard { Yard }

// A flow, in kilograms per hour. An empty belt can read a little below zero, and the largest belts
// ever built carry 40,000 t/h. Anything beyond is a scale's error code.
pub type Rate = Int where -5_000 <= it <= 50_000_000

// A belt that carries less than this, in kg/h, may well be empty.
pub const trickle = 2000.0

// Times are whole seconds since 1970.
pub data Reading { second: Int, rate: Rate }

pub table Damage | message: Str {
  fields         | "expected a time, a scale and tons per hour"
  time           | "expected a time such as 2027-01-08 06:00:10"
  rate           | "that's no possible number of tons per hour"
  future         | "it's dated after tomorrow"
}

pub data Skipped { count: Int, line_number: Int, damage: Damage }

// What one readable line says.
data Parsed { scale: Str, reading: Reading, utc_offset: Duration }

// A time with no zone is taken as UTC, so an honest one can be some hours ahead of the clock.
const clock_slack = 48h

pub type ScaleLog {
  // The yard's scales.
  scales: Set<Text>,
  // Each one's readings, in order of time.
  pub readonly readings: Map<Text, List<Reading>> = Map(),
  // The scales that have logged but are on no belt. Nothing else is kept of their lines.
  pub readonly strangers: Set<Text> = Set(),
  // How many lines were damaged, and the last of them.
  pub readonly skipped: Skipped? = none,
  clock: LoggerClock,
  position: Position = Position {},
  line_count: Int = 0,
  utc_offset: Duration = 0s,
  changed_from: Int = Int.min_value(),
}

pub fn ScaleLog.new(scope: Yard) -> ScaleLog {
  ScaleLog {
    scales: Set.of(scope.belts.filter_map(belt => belt.scale?.name)),
    clock: LoggerClock.new(scope.timeout_seconds),
  }
}

// Forgets every line.
pub fn ScaleLog.clear(edit self) {
  @clock.clear()
  self = ScaleLog { scales: @scales, clock: @clock }
}

// Adds each line that has its line end, and returns how many bytes those take. The rest may be half
// written, and "20" could be the start of "203.4".
pub fn ScaleLog.add_lines(edit self, bytes: [u8], now: Moment) -> Size {
  claim result <= bytes.size and not bytes[result..].has('\n')
  claim result == 0 or bytes[result - 1] == '\n'

  // No reading is lost, and each new one is what a whole, readable line says of one of the yard's
  // scales.
  claim every name: Text {
    every reading: Reading {
      if (old self).holds(name, reading) {
        @holds(name, reading)
      } else if @holds(name, reading) {
        result > 0
          and @scales.has(name)
          and any line in bytes[..result - 1].parts('\n') { says(line, now, name, reading) }
      }
    }
  }

  // An unreadable line is left to be reported, unless it could be blank or the heading.
  claim if result > 0 and (any line in bytes[..result - 1].parts('\n') { is_damaged(line, now) }) {
    @skipped is not none
  }

  end = bytes.find_last('\n') else return 0
  for line in bytes[..end].split('\n') { @add_line(line, now) }

  @put_in_order()
  @follow_clock()
  end + 1
}

fn ScaleLog.follow_clock(edit self) {
  before = replace(edit @position, @clock.position())

  // That can change which scales count as silent, at times whose readings are as they were.
  if @position.unheard_since != before.unheard_since { @changed_from = Int.min_value() }
  if not @position.unheard_since.is_empty() and before.latest is some(latest) {
    @changed_from = min(@changed_from, latest + 1)
  }
}

spec fn ScaleLog.holds(self, name: Str, reading: Reading) -> Bool {
  @readings.get(name) is some(all) and all.has(reading)
}

spec fn says(line: [u8], now: Moment, name: Str, reading: Reading) -> Bool {
  line.size <= 1 << 48
    and parse_line(line, now) returns parsed
    and parsed.scale == name
    and parsed.reading == reading
}

spec fn is_damaged(line: [u8], now: Moment) -> Bool {
  line.size <= 1 << 48 and not is_ignored(line, 1) and parse_line(line, now) fails _
}

fn ScaleLog.put_in_order(edit self) {
  claim every name: Text {
    every reading: Reading { @holds(name, reading) == (old self).holds(name, reading) }
  }

  claim every _, readings in @readings {
    every at in 1..readings.size { readings[at - 1].second <= readings[at].second }
  }

  for _, edit readings in @readings {
    if any at in 1..readings.size { readings[at - 1].second > readings[at].second } {
      readings.sort_by_int(reading => reading.second)
    }
  }
}

fn ScaleLog.add_line(edit self, line: [u8], now: Moment) {
  claim every name: Text {
    every reading: Reading {
      @holds(name, reading)
        == ((old self).holds(name, reading)
          or (not is_ignored(line, @line_count)
            and says(line, now, name, reading)
            and @scales.has(name)))
    }
  }

  // An unreadable line is counted, to be reported.
  claim if not is_ignored(line, @line_count) and parse_line(line, now) fails _ {
    @skipped is some(skipped)
      and skipped.count == (old @skipped?.count else 0) + 1
      and skipped.line_number == @line_count
  }

  claim old @skipped is none or @skipped is not none

  @line_count += 1
  if is_ignored(line, @line_count) { return }

  parsed = parse_line(line, now) catch damage {
    @skipped = Skipped { count: (@skipped?.count else 0) + 1, line_number: @line_count, damage }
    return
  }

  if not @scales.has(parsed.scale) {
    _ = @strangers.add(parsed.scale)
    return
  }

  @readings.get_or_insert(parsed.scale, []).push(parsed.reading)
  second = parsed.reading.second
  @clock.add(parsed.scale, second, @line_count)
  @utc_offset = parsed.utc_offset
  @changed_from = min(@changed_from, second)
}

// The earliest second whose readings have changed since this was last called. A new log may differ
// from the one that it replaces in every second.
pub fn ScaleLog.take_change(edit self) -> Int { replace(edit @changed_from, Int.max_value()) }

// Whether a line is blank, or is the heading.
fn is_ignored(line: [u8], line_number: Int) -> Bool {
  without_byte_order_mark(line).trim().is_empty()
    or (line_number == 1 and not line.any(byte => byte.is_digit()))
}

fn without_byte_order_mark(line: [u8]) -> [u8] { line.strip_prefix("\u{feff}") else line }

fn parse_line(line: [u8], now: Moment) -> Parsed {
  text = without_byte_order_mark(line).utf8() else fail Damage.fields
  fields = text.split(',').list()
  [stamp, scale, amount] = fields else fail Damage.fields
  name = unquoted(scale)
  if name.is_empty() { fail Damage.fields }
  (moment, utc_offset) = parse_time(unquoted(stamp)) else fail Damage.time
  if moment > now + clock_slack { fail Damage.future }
  rate = parse_rate(unquoted(amount)) else fail Damage.rate
  Parsed { scale: name, reading: Reading { second: moment.seconds(), rate }, utc_offset }
}

// A lone quote is left in, since the field may have been cut short.
fn unquoted(field: Str) -> Str {
  trimmed = field.trim()
  trimmed.strip_prefix("\"")?.strip_suffix("\"") else trimmed
}

fn parse_time(text: Str) -> (Moment, Duration)? {
  (day, rest) = text.cut(if text.has('T') { 'T' } else { ' ' })
  clock = try rest
  if time.TimeOfDay.parse(clock) is some(plain) {
    return ((try time.Date.parse(day)).at(plain), 0s)
  }

  (stamp, offset) = time.Timestamp.parse_zoned("{day}T{clock}") catch _ { return none }
  (stamp.moment(), 1m * offset)
}

fn parse_rate(tons_per_hour: Str) -> Rate? {
  Rate.of(try ((try tons_per_hour.to_float()) * 1000.0).round().to_int())
}

// A scale's readings from the second `from` up to, but not including, `to`. Of several in one
// second, only the last counts, so that there's always some time between two.
pub fn ScaleLog.between(self, scale: Str, from: Int, to: Int) -> List<Reading> {
  all = @readings.get(scale) else return []
  start = all.partition_point(each => each.second < from)
  all[start..all.partition_point(each => each.second < to)]
    .chunks_by(each => each.second)
    .map(together => together[together.size - 1])
}

// Those readings of the yard's scales from `from` to `last` that have a say. `has_say` is given a
// belt and the second of one of its scale's readings.
pub fn ScaleLog.excerpt(
  self,
  scope: Yard,
  from: Int,
  last: Int,
  has_say: fn(Size, Int) -> Bool,
) -> ScaleLog {
  claim result.has_only(scope, has_say)

  var heeded = ScaleLog.new(scope)
  for at, belt in scope.belts {
    scale = belt.scale else continue
    heeded.readings[scale.name] =
      @between(scale.name, from, last + 1).filter(reading => has_say(at, reading.second))
  }

  heeded
}

// Whether every reading was logged by a scale that had a say then.
pub spec fn ScaleLog.has_only(self, scope: Yard, has_say: fn(Size, Int) -> Bool) -> Bool {
  every name, readings in @readings {
    any at, belt in scope.belts {
      belt.scale?.name == name and every reading in readings { has_say(at, reading.second) }
    }
  }
}

// A scale's rate in each second from `from` to `last`, going by what was logged by then. Readings
// are joined by straight lines, and the latest stands until the next is overdue. A gap longer than
// `timeout` is left empty.
pub fn ScaleLog.rates(self, scale: Str, from: Int, last: Int, timeout: Size) -> List<Int?> {
  var rates: List<Int?> = List.filled(last + 1 - from, none)
  readings = @between(scale, from - timeout, last + 1)
  for at, reading in readings {
    next = readings.get(at + 1) else Reading { second: last, rate: reading.rate }
    gap = next.second - reading.second
    if reading.second >= from { rates[reading.second - from] = reading.rate }
    if gap > timeout { continue }
    for second in max(reading.second + 1, from)..=next.second {
      rates[second - from] =
        reading.rate + (next.rate - reading.rate) * (second - reading.second) / gap
    }
  }

  rates
}

// A scale's last reading that's no later than `second`.
pub fn ScaleLog.reading_by(self, scale: Str, second: Int) -> Reading? {
  all = try @readings.get(scale)
  all.get(all.partition_point(each => each.second <= second) - 1)
}

// A scale has read nothing but `rate` since this second, and has logged it for so many.
pub data Repeat { rate: Rate, since: Int, seconds: Int = 0 }

// How long a scale had been repeating its reading by `last`. A silence doesn't end that, or count
// toward it. This looks back no further once it has found `enough` seconds.
pub fn ScaleLog.repeat(
  self,
  scale: Str,
  last: Int,
  timeout: Size,
  enough: Int = Int.max_value(),
) -> Repeat? {
  all = try @readings.get(scale)
  logged = all[..all.partition_point(each => each.second <= last)]
  newest = try logged.last()
  var found = Repeat { rate: newest.rate, since: newest.second }
  for reading in reverse logged {
    gap = found.since - reading.second
    if gap == 0 { continue }
    if reading.rate != found.rate or found.seconds >= enough { break }
    if gap <= timeout { found.seconds += gap }
    found.since = reading.second
  }

  found
}

// The time of the last reading that's no later than `second`.
pub fn ScaleLog.last_by(self, second: Int) -> Int? {
  @readings
    .filter_map((_, all) => all.get(all.partition_point(each => each.second <= second) - 1)?.second)
    .max()
}

// The time of the first reading that's no earlier than `second`.
pub fn ScaleLog.first_from(self, second: Int) -> Int? {
  @readings
    .filter_map((_, all) => all.get(all.partition_point(each => each.second < second))?.second)
    .min()
}

pub fn ScaleLog.start(self) -> Int? { @first_from(Int.min_value()) }
pub fn ScaleLog.end(self) -> Int? { @last_by(Int.max_value()) }

// The time that the logger has got to. That's the end, unless its clock has gone back.
pub fn ScaleLog.latest(self) -> Int? { @position.latest }

// Whether a scale had logged nothing for over `timeout` by the second `last`. What it logged before
// the clock went back doesn't speak for the time that the logger has been through again.
pub fn ScaleLog.is_silent(self, scale: Str, last: Int, timeout: Size) -> Bool {
  @between(scale, last - timeout, last + 1).is_empty()
    or (@position.unheard_since.get(scale) is some(since)
      and @latest() is some(latest)
      and since + timeout < last <= latest)
}

// What the yard's clock showed, in the zone of the last reading that was written.
pub fn ScaleLog.local_time(self, second: Int) -> Moment {
  Moment.from_seconds(second) + @utc_offset
}

// How far that clock is ahead of the log's seconds.
pub fn ScaleLog.zone_seconds(self) -> Int { @utc_offset.seconds() }
