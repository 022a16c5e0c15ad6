// Keeps up with a log file that's still being written.
import io
import xxh
import ./scale_log { ScaleLog }

// The end of what's been read holds a time, so it won't be in the same place in another log.
const bookmark_bytes = 128

// A file that's written over and then added to looks just like one that has grown. So what's been
// read is compared with the file again, a part at each look, and a limit keeps each look short.
const block_bytes = 256 * 1024
const looks_per_sweep = 5
const most_blocks_per_look = 128

pub type Follower {
  // What's been read is a block for each checksum, and then the tail, which has the bookmark.
  checksums: List<u64> = [],
  tail: List<u8> = [],
  // The block that the sweep has got to.
  swept: Size = 0,
  seen: io.Stat? = none,
}

pub fn Follower.new() -> Follower { Follower {} }

// Adds the file's new lines to the log, or starts again if it finds that the earlier ones have
// changed. Returns whether the log changed. If it fails, nothing has.
pub fn Follower.catch_up(edit self, path: Path, edit log: ScaleLog, now: Moment) -> Bool {
  file = io.open(path)
  stat = file.stat()
  due = @blocks_due(stat)
  tail_start = @checksums.size * block_bytes
  is_same_log =
    file.read_exact(tail_start, @tail.size) == @tail and due.all(block => @has_block(file, block))
  var fresh = List<u8>()
  file.read_with(
    at: if is_same_log { tail_start + @tail.size } else { 0 },
    chunk => fresh.extend(chunk),
  )
  if due.last() is some(block) { @swept = block + 1 }
  if not is_same_log {
    self = Follower.new()
    log.clear()
  }

  @seen = stat
  used = log.add_lines(fresh, now)
  @remember(fresh[..used])
  used > 0 or not is_same_log
}

// The blocks to compare now. That's all of them, unless the file could just have been added to.
fn Follower.blocks_due(self, stat: io.Stat) -> List<Size> {
  all = @checksums.size
  is_usual =
    @seen is some(seen) and (stat == seen or (stat.is_same_file(seen) and stat.size > seen.size))
  count = if is_usual { min(all.ceil_div(looks_per_sweep), most_blocks_per_look) } else { all }
  List.filled_by(count, at => (@swept + at) % all)
}

fn Follower.has_block(self, file: io.File, block: Size) -> Bool {
  file.read_exact(block * block_bytes, block_bytes) is some(bytes)
    and xxh.xxh64(bytes) == @checksums[block]
}

fn Follower.remember(edit self, bytes: [u8]) {
  for piece in bytes.chunks(block_bytes) {
    @tail.extend(piece)
    if @tail.size >= block_bytes + bookmark_bytes {
      @checksums.push(xxh.xxh64(@tail[..block_bytes]))
      @tail.remove_range(0, block_bytes)
    }
  }
}
