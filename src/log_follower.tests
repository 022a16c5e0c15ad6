import random
import system { FakeDisk }
import time
import ./helpers/logs

with Fs, Disk, FileInfo, FileControl = FakeDisk.new()

// The rates that have been read, after the file has held each of these in turn.
fn rates_after(versions: [Str]) -> List<Int> {
  var follower = Follower.new(), log = logs.empty()
  for text in versions {
    Fs.files["log"] = copy text.bytes
    _ = follower.catch_up("log", edit log, Moment.epoch())
    expect not follower.catch_up("log", edit log, Moment.epoch())
  }

  expect log.skipped is none
  log.between("A", 0, 60).map(reading => Int(reading.rate))
}

const two_lines = "1970-01-01 00:00:01,A,11\n1970-01-01 00:00:02,A,22\n"

test "each line is read once, wherever the writer had got to" {
  expect rates_after([two_lines.first_bytes(each(0..=two_lines.size)), two_lines])
    == [11_000, 22_000]
}

test "a log that's emptied or replaced is read from its start" {
  other = "1970-01-01 00:00:03,A,33\n"
  expect rates_after([two_lines, ""]).is_empty()
  expect rates_after([two_lines, other]) == [33_000]
  expect rates_after([other, two_lines]) == [11_000, 22_000]
}

// Padding makes a long file that's quick to read.
fn padded_line(second: Int, tons: Int, padding: Size) -> Text {
  "{" ".repeat(padding)}{time.format(Moment.from_seconds(second))},A,{tons}\n"
}

test "whatever is done to the file, five looks later the log is what a fresh start reads" {
  var rng = random.new(each(0..40))
  padding = [0, 1000, 20_000][rng.below(3)]
  var lines = List.filled_by(rng.between(20, 150), second => padded_line(second, 100, padding))
  var follower = Follower.new(), log = logs.empty()
  for round in 0..5 {
    at = rng.below(lines.size)
    match rng.below(5) {
      0 => _ = lines.remove(at)
      1 => lines.swap(at, rng.below(lines.size))
      2 => {}
      else => lines[at] = padded_line(at, rng.between(100, 999), padding)
    }

    if rng.chance(0.5) {
      io.save("log", lines.join(""))
    } else {
      Fs.files["log"] = copy lines.join("").bytes
    }

    // The logger may carry on meanwhile.
    for look in 0..5 {
      if rng.chance(0.3) {
        lines.push(padded_line(1000 + 5 * round + look, 100, padding))
        io.append_lines("log", lines[lines.size - 1])
      }

      _ = follower.catch_up("log", edit log, Moment.epoch())
    }

    var afresh = logs.empty()
    _ = afresh.add_lines(lines.join(""), Moment.epoch())
    is_same = log == afresh
    expect is_same
  }
}

test "a log that has only grown isn't read again, even if it's a new copy" {
  var text = List.filled_by(100, second => padded_line(second, 100, 20_000)).join("")
  var follower = Follower.new(), log = logs.empty()
  for second in 100..110 {
    text.add(padded_line(second, 100, 20_000))
    if second % 3 == 0 { io.save("log", text) } else { Fs.files["log"] = copy text.bytes }
    expect follower.catch_up("log", edit log, Moment.epoch())
    expect log.take_change() == second or second == 100
  }
}
