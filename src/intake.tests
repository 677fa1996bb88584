import system { FakeDisk, FakeLog }

with Fs, Disk, FileInfo, FileControl = FakeDisk.new(), Log = FakeLog.new()

const folder: Path = "marking"
const extensions_log = "marking/extensions.log"

type Student = ann | bo
type Flips = u8 where it != 0

// None takes a line away without a trace, which nobody could tell from its never being written.
type Damage = changed(place: u16, Flips) | cut_short(lost: u8) | unreadable

fn publish_due(due: Moment) {
  problem = Problem { name: "1", parts: [keys.Part { name: "a", marks: 1, answer: "12" }] }
  key = AnswerKey { assignment: "hw", due, problems: [problem] }
  _ = publish(folder, json.encode(key), may_drop_parts: false)
}

fn inflict(damage: Damage) {
  var saved = Fs.files[extensions_log]
  last_line = saved.trim_end().cut_last('\n').1 else saved.trim_end()
  match damage {
    :changed(place, flips) => saved[place % saved.size] ^= flips
    :cut_short(lost) => saved.truncate(saved.size - 1 - lost % last_line.size)
    :unreadable => {
      io.remove(extensions_log)
      io.make_folders(extensions_log)
      return
    }
  }

  Fs.files[extensions_log] = saved
}

// The key's deadline has passed, so Ann is only on time by her extension. One that's given after
// the damage may move a bad last line out of the journal.
test "no damage to the extensions stops me handing in, or has my receipt call me late" (
  earlier: List<Student>,
  later: List<Student>,
  damage: Damage,
  is_extended_again: Bool,
) {
  (start, tomorrow) = (Clock.now(), Clock.now() + 24h)
  publish_due(start - 1h)
  for student in earlier.first_items(2) + [Student.ann] + later.first_items(2) {
    _ = extend(folder, student.name, "hw", tomorrow)
  }

  inflict(damage)
  if is_extended_again and damage is not :unreadable { _ = extend(folder, "bo", "hw", tomorrow) }
  Log.lines.clear()

  handed_in = Clock.now()
  receipt = submit(folder, "ann", "hw", `{"1": {"a": "12"}}`)
  var department = Department.open(folder)
  [work] = department.submissions.read_new() else panic("it should have been saved")
  expect work.student == "ann" and work.arrived == handed_in and work.answers["1"]["a"] == "12"

  is_warned = Log.lines.any(line => line.contains("extensions.log"))
  expect receipt == "received hw from ann at {handed_in}{if is_warned { "" } else { ", on time" }}"
}
