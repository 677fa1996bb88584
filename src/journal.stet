// A file of records that only grows, and that several processes may read and add to at once. Each
// line is a checksum, a space and a record in JSON.
//
// Only one line is ever unsynced, so a crash can only tear the last one. Readers pass over a bad
// last line, and the next writer moves it to a file beside the journal, in case it was damage and
// not a crash. A bad line anywhere else is damage, and is reported.
import crc
import error
import io
import json { Json }

const checksum_size = 8

// `end`, `lines_read` and `last_read` say how far this process has read.
pub type Journal<T> {
  path: Path,
  dropped_path: Path,  // Bad last lines are kept here.
  end: Size = 0,
  lines_read: Size = 0,
  last_read: Landmark? = none,
  ends_in_damage: Bool = false,  // The last read passed over a bad last line.
}

pub fn Journal.new<T>(folder: Path, name: Str) -> Journal<T> {
  Journal<T> { path: "{folder}/{name}", dropped_path: "{folder}/{name}.dropped" }
}

// A line by which to tell that the file is still the one that was read, and not a restored copy.
data Landmark { start: Size, checksum: List<u8> }

fn Landmark.is_in(self, file: io.File) -> Bool {
  file.read_exact(@start, checksum_size) == @checksum
}

// Returns once the record would survive a power failure.
pub fn Journal.append<T: Json>(self, record: T) {
  claim if succeeds { io.Appender.add returned _ }
  claim if succeeds {
    after io.Appender.add(_, _) returned _ { io.Appender.sync returned _ }
  }

  // Nothing is cut off until those very bytes have been saved elsewhere.
  claim before io.Appender.cut_to(cut, size) {
    size == cut.size
      or (last read_range(cut.file, size, cut.size) returned dropped
        and io.append_lines(lines: dropped) returned _)
  }

  text = json.encode(record)
  var log = io.open_appender(@path)
  end = end_of_whole_lines(log.file, log.size)
  if end < log.size {
    io.append_lines(@dropped_path, read_range(log.file, end, log.size))
    Log.line(
      "{@path.display()}: dropping a bad last line, which is kept in {@dropped_path.display()}"
    )
  }

  log.cut_to(end)
  log.sync()  // The last writer may have been killed before its own sync.

  log.add("{checksum(text)} {text}\n")
  log.sync()
}

// Returns the records that have been added since the last call, by any process.
pub fn Journal.read_new<T: Json + Owned>(edit self) -> List<T> {
  @ends_in_damage = false
  size = io.stat(@path)?.size else 0
  if size == 0 and @end == 0 { return [] }

  file = io.open(@path)
  (end, ends_in_damage) = if size == @end { (@end, false) } else { settled_end(file) }
  @ends_in_damage = ends_in_damage
  if end < @end or (@last_read is some(line) and not line.is_in(file)) { fail file.error(:changed) }
  if end == @end { return [] }

  // A writer may have been killed before its sync, and nothing should rest on a line that a power
  // failure could still take away.
  file.sync()

  var records = List<T>(), lines = file.reader(@end, end - @end)
  while lines.read_until('\n') is some(line) {
    number = @lines_read + records.size + 1
    text = record_in(line) else fail error.other("{@path.display()}: line {number} is damaged")
    records.push(json.decode_saved<T>(text) catch e {
      fail error.other("{@path.display()}: line {number}: {e}")
    })
  }

  start = start_of_line(file, end - 1)
  @last_read = Landmark { start, checksum: read_range(file, start, start + checksum_size) }
  (@end, @lines_read) = (end, @lines_read + records.size)
  records
}

// Returns a warning for each reason to think that a record is missing. Any bad line may have been
// confirmed, since damage can cut one short just as a crash does. Call this after reading, so that
// a line that's moved meanwhile is seen in one place or the other.
pub fn Journal.warnings<T>(self) -> List<LogLine> {
  var warnings = List<LogLine>()
  if @ends_in_damage {
    warnings.push(
      "warning: {@path.display()}: the last line is damaged or incomplete, and has been passed over"
    )
  }

  if io.exists(@dropped_path) {
    warnings.push(
      "warning: {@dropped_path.display()} has dropped lines: check them, and then remove it"
    )
  }

  warnings
}

// Returns where the whole lines end, and whether a bad one follows. The lock keeps out a line
// that's still being written, or whose writer may yet take it back. Those before it never change.
fn settled_end(file: io.File) -> (Size, Bool) {
  file.lock(shared: true)
  size = file.size()
  end = end_of_whole_lines(file, size)
  file.unlock()
  (end, end < size)
}

fn checksum(text: [u8]) -> Text { Int(crc.crc32(0, text)).hex(checksum_size) }

fn record_in(line: [u8]) -> [u8]? {
  (sum, some(text)) = line.cut(' ') else return none
  if sum == checksum(text).bytes { text } else { none }
}

// Leaves out the last line if it's cut short or fails its checksum, but never the one before it.
fn end_of_whole_lines(file: io.File, size: Size) -> Size {
  end = start_of_line(file, size)
  if end == 0 or end < size { return end }
  start = start_of_line(file, end - 1)
  if record_in(read_range(file, start, end - 1)) is none { start } else { end }
}

// Returns the offset just past the last line break before `position`, or 0 if there's none.
fn start_of_line(file: io.File, position: Size) -> Size {
  var end = position
  while end > 0 {
    start = max(end - 4096, 0)
    if read_range(file, start, end).find_last('\n') is some(at) { return start + at + 1 }
    end = start
  }

  0
}

fn read_range(file: io.File, start: Size, end: Size) -> List<u8> {
  file.read_exact(start, end - start) else fail file.error(:changed)
}
