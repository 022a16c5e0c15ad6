import system { FakeDisk }
import ./yard_file

with Fs, Disk, FileInfo, FileControl = FakeDisk.new()

// The rates that have been read, after the file has held each of these in turn.
fn rates_after(versions: [Str]) -> List<Int> {
  site = yard_file.parse("feed in\nproduct out\nbelt a from in to out takes 5s scale A")
  var follower = Follower.new(), log = ScaleLog.new(site)
  for text in versions {
    Fs.files["log"] = copy text.bytes
    _ = follower.catch_up("log", edit log, Moment.epoch())
    expect not follower.catch_up("log", edit log, Moment.epoch())
  }

  expect log.skipped is none
  log.between("A", 0, 60).map(reading => Int(reading.rate))
}

const two_lines = "1970-01-01 00:00:01,A,11\n1970-01-01 00:00:02,A,22\n"

test "each line is read once, wherever the writer had got to" {
  expect rates_after([two_lines.first_bytes(each(0..=two_lines.size)), two_lines])
    == [11_000, 22_000]
}

test "a log that's emptied or replaced is read from its start" {
  other = "1970-01-01 00:00:03,A,33\n"
  expect rates_after([two_lines, ""]).is_empty()
  expect rates_after([two_lines, other]) == [33_000]
  expect rates_after([other, two_lines]) == [11_000, 22_000]
}
