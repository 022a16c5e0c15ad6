// Logs for tests. Seconds count from 06:00 on 4 January 2027, and readings are in t/h.
//
// - For scales that are true but for a waver, use `wavering`, or `with_gain` if some go wrong.
// - To choose every reading, use `chosen`.
// - To move, drop or rewrite lines, start from `wavering_records`, and end with `text`.
// - For random noise and scales that are a little out of true, use `simulation.write_log`.
import time
import ../scale_log { ScaleLog }
import ../simulation { start_second }
import ../yard { Yard }
import ../yard_file
import ./truths
import ./yards

// The second of a time of day. Hours past 24 are on the following days.
pub fn at(hour: Int, minute: Int = 0) -> Int { 3600 * (hour - 6) + 60 * minute }

// What one line of a log says. `fraction` is any part of a second, such as ".5".
pub data Record { second: Int, scale: Text, tons: F64, fraction: Text = "" }

pub fn Record.line(self, decimals: Size = 3) -> Text {
  moment = Moment.from_seconds(start_second + @second)
  stamp = "{time.date(moment)} {time.time_of_day(moment)}{@fraction}"
  "{stamp},{@scale},{@tons.to_fixed(decimals)}\n"
}

pub fn text(records: [Record], decimals: Size = 3) -> Text {
  records.map(record => record.line(decimals)).join("")
}

// `reading` is given a belt that has a scale, and each second up to `last`. It returns what's
// logged then, if anything.
pub fn chosen_records(site: Yard, last: Size, reading: fn(Size, Int) -> F64?) -> List<Record> {
  var records = List<Record>()
  for second in 0..=last {
    for position, belt in site.belts {
      scale = belt.scale else continue
      tons = reading(position, second) else continue
      records.push(Record { second, scale: scale.name, tons })
    }
  }

  records
}

// Every scale logs its true load at this interval, 0.5% high and 0.5% low by turns.
pub fn wavering_records(
  site: Yard,
  truth: [List<Int>],
  interval: Int = 10,
  waver: F64 = 0.005,
) -> List<Record> {
  chosen_records(site, truth[0].size - 1, (belt, second) => {
    if second % interval != 0 { return none }
    gain = if second / interval % 2 == 0 { 1.0 + waver } else { 1.0 - waver }
    F64(truth[belt][second]) / 1000.0 * gain
  })
}

// Those of the example yard, running steadily up to the second `last`.
pub fn steady_records(last: Int) -> List<Record> {
  site = simulation.example_yard()
  wavering_records(site, truths.steady(site, last))
}

// `gain` is given a scale and the second. It returns what to multiply the reading by, or none if
// nothing is logged.
pub fn misread(records: [Record], gain: fn(Str, Int) -> F64?) -> List<Record> {
  records.filter_map(record => {
    Record { ..record, tons: record.tons * try gain(record.scale, record.second) }
  })
}

// What the program reads, from a logger that writes tenths of a t/h.
pub fn in_tenths(site: Yard, records: [Record]) -> ScaleLog {
  var log = ScaleLog.new(site)
  now = Moment.from_seconds(start_second + (records.last()?.second else 0))
  _ = log.add_lines(text(records, decimals: 1), now)
  log
}

pub fn chosen(site: Yard, last: Size, reading: fn(Size, Int) -> F64?) -> ScaleLog {
  in_tenths(site, chosen_records(site, last, reading))
}

pub fn wavering(site: Yard, truth: [List<Int>], interval: Int = 10) -> ScaleLog {
  in_tenths(site, wavering_records(site, truth, interval))
}

// Like `wavering`, with `gain` as for `misread`.
pub fn with_gain(
  site: Yard,
  truth: [List<Int>],
  gain: fn(Str, Int) -> F64?,
  interval: Int = 10,
) -> ScaleLog {
  in_tenths(site, misread(wavering_records(site, truth, interval), gain))
}

// For the yard `yards.one_belt`, whose scale is A.
pub fn empty() -> ScaleLog { ScaleLog.new(yard_file.parse(yards.one_belt)) }
