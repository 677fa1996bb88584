import io
import system { FakeDisk, FakeLog }
import ./damage { Damage }

with Fs, Disk, FileInfo, FileControl = FakeDisk.new(), Log = FakeLog.new()

fn open() -> Journal<Text> { Journal<Text>.new(".", "log") }

fn read_all() -> List<Text> {
  var reader = open()
  reader.read_new()
}

test "a reader gets each record once, however long it is" {
  var reader = open()
  expect reader.read_new() == []
  long = "x".repeat(10_000)
  open().append("two\nlines")
  open().append(long)
  expect reader.read_new() == ["two\nlines", long]
  open().append("last")
  expect reader.read_new() == ["last"] and reader.read_new() == []
}

test "a torn last line is ignored, and then replaced" {
  open().append("kept")
  open().append("torn")
  size = Fs.files["log"].size
  place = size - each(1..=16)
  if each(true, false) { Fs.files["log"].truncate(place) } else { Fs.files["log"][place] = 0 }
  expect read_all() == ["kept"]
  open().append("next")
  expect read_all() == ["kept", "next"]
}

test "damage before the last line is reported, and doesn't stop new records from being saved" {
  for record in ["a", "b", "c"] { open().append(record) }
  Fs.files["log"] = Fs.files["log"].replace(`"b"`, `"x"`)
  open().append("d")
  expect Fs.files["log"].split('\n').count() == 5
  _ = read_all() catch e {
    expect "{e}".contains("line 2 is damaged")
    return
  }

  expect false
}

test "a damaged line isn't dropped along with a torn one after it" {
  for record in ["a", "b", "c"] { open().append(record) }
  Fs.files["log"] = Fs.files["log"].replace(`"b"`, `"x"`)
  Fs.files["log"].truncate(Fs.files["log"].size - 2)
  expect read_all() fails _
  open().append("d")
  expect Fs.files["log"].contains(`"x"`)
}

test "a reader notices that what it has read is gone" {
  var reader = open()
  open().append("a")
  _ = reader.read_new()
  Fs.files["log"] = []
  expect reader.read_new() fails io.Error { reason: :changed, .. }
}

test "a record that has been read outlasts a power failure, even if its writer never synced it" {
  open().append("a")
  io.open_to_write("log").add("{checksum(`"b"`)} \"b\"\n")
  expect read_all() == ["a", "b"]
  Disk.restart(each(0..10))
  expect read_all() == ["a", "b"]
}

test "a power failure loses no record that was confirmed" {
  open().append("a")
  Disk.power_loss_after = each(0..8)
  var is_confirmed = true
  open().append("b") catch _ { is_confirmed = false }
  Disk.restart(each(0..10))
  open().append("c")
  expect read_all() == ["a", "b", "c"] or (not is_confirmed and read_all() == ["a", "c"])
}

test "a whole line that isn't a record is reported, and never skipped" {
  open().append("a")
  Journal<Int>.new(".", "log").append(7)
  _ = read_all() catch e {
    expect "{e}".contains("line 2: ")
    return
  }

  expect false
}

// What has become of a line. Only the last can have been cut short.
type Fate = whole | garbled

test "only the last line is ever passed over or cut off" (fates: [Fate; 3], lost_bytes: u8) {
  var kept = List<Text>(), last_start = 0
  for index, _ in fates {
    last_start = Fs.files.get("log")?.size else 0
    open().append("{index}")
    kept.push("{index}")
  }

  for index, fate in fates {
    if fate is :garbled {
      Fs.files["log"] = Fs.files["log"].replace("\"{index}\"", `"x"`)
    }
  }

  size = Fs.files["log"].size
  Fs.files["log"].truncate(size - lost_bytes % (size - last_start))
  if fates[2] is :garbled or Fs.files["log"].size < size { _ = kept.pop() }
  is_damaged = fates[..2].has(:garbled)
  if is_damaged { expect read_all() fails _ } else { expect read_all() == kept }

  earlier_lines = copy Fs.files["log"][..last_start]
  open().append("next")
  expect Fs.files["log"].starts_with(earlier_lines)
  if is_damaged { expect read_all() fails _ } else { expect read_all() == kept + ["next"] }
}

type Few = u8 where it <= 3

// Like uploads and keys, which have their times, no two of these records are the same.
test "a reader never carries on in a journal that has lost what it read" (
  kept: Few,
  lost: Few,
  added: List<Few>,
) {
  var reader = open()
  for index in 0..kept { open().append("kept{index}") }
  backup = Fs.files.get("log") else []
  for index in 0..lost { open().append("lost{index}") }
  _ = reader.read_new()

  Fs.files["log"] = backup
  var later = List<Text>()
  for index, padding in added {
    later.push("new{index}{"-".repeat(padding)}")
    open().append(later[index])
  }

  if lost == 0 {
    expect reader.read_new() == later
  } else {
    expect reader.read_new() fails io.Error { reason: :changed, .. }
  }
}

// Spoils the last line, which starts at `start`, and returns what's left of it.
fn spoil(start: Size, damage: Damage) -> List<u8> {
  damage.inflict(edit Fs.files["log"], start)
  copy Fs.files["log"][start..]
}

// A line that has gone without a trace looks like one that was never written.
test "whatever is left of the last record, it's either read or warned of" (
  earlier: Few,
  damage: Damage,
) {
  for index in 0..earlier { open().append("earlier{index}") }
  start = Fs.files.get("log")?.size else 0
  open().append("last")
  left = spoil(start, damage)

  var reader = open()
  records = reader.read_new() catch e {
    expect left[..left.size - 1].has('\n') and "{e}".contains("is damaged")  // It's now two lines.
    return
  }

  expect reader.warnings().is_empty() == (records.has("last") or left.is_empty())
}

// The lines of the journal and of the file beside it.
fn surviving_lines() -> List<List<u8>> {
  ["log", "log.dropped"].flat_map(
    name => (Fs.files.get(name) else []).split('\n').map(line => copy line)
  )
}

test "whatever becomes of the last lines, no line is ever erased" (damages: [Damage; 4]) {
  var spoiled = List<List<u8>>()
  for index, damage in damages {
    open().append("before{index}")
    start = Fs.files["log"].size
    open().append("spoiled{index}")
    spoiled.append(spoil(start, damage).split('\n').map(line => copy line))
    open().append("after{index}")
    expect spoiled.all(line => surviving_lines().has(line))
  }
}

test "a power failure while a bad line is dropped doesn't erase it" {
  open().append("a")
  line = spoil(0, :changed(0, 'x')).trim_end()
  io.sync("log")
  Disk.power_loss_after = each(0..24)
  open().append("b") catch _ {}
  Disk.restart(each(0..10))
  expect surviving_lines().has(line)
}

test "a bad line stays where it is if it can't be kept elsewhere" {
  open().append("a")
  line = spoil(0, :changed(0, 'x'))
  io.make_folders("log.dropped")
  expect open().append("b") fails _
  expect Fs.files["log"] == line
}
