import ./helpers/logs

fn log_of(text: Str) -> ScaleLog {
  var log = logs.empty()
  _ = log.add_lines(text, Moment.epoch())
  log
}

test "readings are sorted, whatever the heading, quotes and line ends" {
  log = log_of(
    "\u{feff}time,scale,t/h\r\n\"1970-01-01T00:00:20\", \"A\", 1.5\r\n\n1970-01-01 00:00:10,A,-0.2\n"
  )
  expect log.between("A", 0, 60)
    == [Reading { second: 10, rate: -200 }, Reading { second: 20, rate: 1500 }]
  expect log.skipped is none and log.start() == 10 and log.end() == 20
  expect log.last_by(19) == 10 and log.first_from(11) == 20 and log.last_by(9) is none
}

test "a time with a zone is shown as it was written" {
  log = log_of("1970-01-01T03:00:00+02:00,A,1\n")
  expect log.end() == 3600 and log.local_time(3600) == Moment.epoch() + 3h
}

test "a damaged line is counted, and gives no reading" {
  (line, damage) = each(
    ("1970-01-01 00:00:10,A", Damage.fields),
    ("1970-01-01 00:00:10,A,203,4", Damage.fields),
    ("1970-01-01 00:00:10,,1", Damage.fields),
    ("\"1970-01-01 00:00:10\",\"A\",\"20", Damage.rate),
    ("1970-02-30 00:00:10,A,1", Damage.time),
    ("1970-01-01 00:00:10,A,", Damage.rate),
    ("1970-01-01 00:00:10,A,NaN", Damage.rate),
    ("1970-01-01 00:00:10,A,-9999", Damage.rate),
    ("1970-01-01 00:00:10,A,1e300", Damage.rate),
    ("2099-01-01 00:00:10,A,1", Damage.future),
  )
  log = log_of("{line}\n{line}\n")
  expect log.end() is none and log.skipped == Skipped { count: 2, line_number: 2, damage }
}

test "a half-written line waits for its end" {
  text = "1970-01-01 00:00:10,A,203.4\n1970-01-01 00:00:20,A,198.0\n"
  var log = logs.empty()
  used = log.add_lines(text.bytes[..each(0..=text.size)], Moment.epoch())
  _ = log.add_lines(text.bytes[used..], Moment.epoch())
  expect log == log_of(text)
}

test "a line that was cut short gives no reading, even if the logger starts again right after it" {
  line = each("1970-01-01 00:00:10,A,203.4", "\"1970-01-01T00:00:10Z\",\"A\",\"203.4\"")
  log = log_of("{line.first_bytes(each(1..=line.size))}{line}\n")
  expect log.end() is none and log.skipped?.count == 1
}

test "readings are joined, but not across a silence" {
  log = log_of("1970-01-01 00:00:01,A,1\n1970-01-01 00:00:03,A,2\n1970-01-01 00:00:06,A,5\n")
  expect log.rates("A", 0, 8, 2) == [none, 1000, 1500, 2000, none, none, 5000, 5000, 5000]
  expect log.rates("A", 6, 9, 2) == [5000, none, none, none]
  expect log.rates("A", 2, 3, 2) == [1500, 2000]
  expect log.rates("B", 0, 1, 2) == [none, none]
}

test "looking back doesn't use what was logged later" {
  log = log_of("1970-01-01 00:00:01,A,1\n1970-01-01 00:00:03,A,2\n")
  expect log.rates("A", 1, 2, 2) == [1000, 1000]
}

test "any bytes can follow the start of a line" (bytes: List<u8>, kept: u8) {
  var log = logs.empty()
  text = concat(["1970-01-01T00:00:01+01:00,A,1".first_bytes(kept), bytes, "\n"])
  expect log.add_lines(text, Moment.epoch()) == text.size
}

test "whatever a logger writes is read back, however far it had got" (
  written: List<(u16, Rate)>,
  cut: u16,
) {
  readings = written.map(((second, rate)) => Reading { second, rate })
  lines = readings.map(each => {
    "{time.format(Moment.from_seconds(each.second))},A,{(F64(each.rate) / 1000.0).to_fixed(3)}\n"
  })

  whole = lines.join("")
  text = whole.first_bytes(Int(cut) % (whole.size + 1))
  log = log_of(text)
  expect (log.readings.get("A") else [])
    == readings[..text.count("\n")].sorted_by(each => each.second)
  expect log.skipped is none
}
