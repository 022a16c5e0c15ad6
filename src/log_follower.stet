// Keeps up with a log file that's still being written.
import io
import ./scale_log { ScaleLog }

// The end of what's been read holds a time, so it won't be in the same place in another log.
const bookmark_bytes = 128

pub type Follower { offset: Size = 0, bookmark: List<u8> = [] }

pub fn Follower.new() -> Follower { Follower {} }

// Adds the file's new lines to the log, or starts again if the file has been cut or replaced.
// Returns whether the log changed. If it fails, nothing has.
pub fn Follower.catch_up(edit self, path: Path, edit log: ScaleLog, now: Moment) -> Bool {
  file = io.open(path)
  is_same_log = file.read_exact(@offset - @bookmark.size, @bookmark.size) == @bookmark
  var fresh = List<u8>()
  file.read_with(at: if is_same_log { @offset } else { 0 }, chunk => fresh.extend(chunk))
  if not is_same_log {
    self = Follower.new()
    log.clear()
  }

  used = log.add_lines(fresh, now)
  @offset += used
  @bookmark =
    concat([@bookmark, fresh[..used].last_items(bookmark_bytes)]).last_items(bookmark_bytes)
  used > 0 or not is_same_log
}
