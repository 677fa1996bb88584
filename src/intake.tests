import system { FakeDisk, FakeLog }
import ./damage { Damage }

with Fs, Disk, FileInfo, FileControl = FakeDisk.new(), Log = FakeLog.new()

const folder: Path = "marking"
const extensions_log = "marking/extensions.log"

type Student = ann | bo

// The key's deadline has passed, so Ann is only on time by her extension. Others come around it.
fn give_extensions(earlier: [Student], later: [Student]) {
  problem = Problem { name: "1", parts: [keys.Part { name: "a", marks: 1, answer: "12" }] }
  key = AnswerKey { assignment: "hw", due: Clock.now() - 1h, problems: [problem] }
  _ = publish(folder, json.encode(key), may_drop_parts: false)
  for student in earlier.first_items(2) + [Student.ann] + later.first_items(2) {
    extend_to_tomorrow(student)
  }
}

fn extend_to_tomorrow(student: Student) {
  _ = extend(folder, student.name, "hw", Clock.now() + 24h)
}

fn expect_ann_can_hand_in() {
  Log.lines.clear()
  handed_in = Clock.now()
  receipt = submit(folder, "ann", "hw", `{"1": {"a": "12"}}`)
  var department = Department.open(folder)
  [work] = department.submissions.read_new() else panic("it should have been saved")
  expect work.student == "ann" and work.arrived == handed_in and work.answers["1"]["a"] == "12"

  is_warned = Log.lines.any(line => line.contains("extensions.log"))
  expect receipt == "received hw from ann at {handed_in}{if is_warned { "" } else { ", on time" }}"
}

// An extension that's given after the damage may move a bad last line out of the journal.
test "no damage to the extensions stops me handing in, or has my receipt call me late" (
  earlier: List<Student>,
  later: List<Student>,
  damage: Damage,
  is_extended_again: Bool,
) {
  give_extensions(earlier, later)

  // Any byte may change, but a cut leaves some of the last line. Nobody could tell a line that had
  // gone without a trace from one that was never written.
  last_line_start = Fs.files[extensions_log].trim_end().find_last('\n').map(at => at + 1) else 0
  start = if damage is :cut_short(_) { last_line_start + 1 } else { 0 }
  damage.inflict(edit Fs.files[extensions_log], start)

  if is_extended_again { extend_to_tomorrow(:bo) }
  expect_ann_can_hand_in()
}

test "extensions that can't be read don't stop me handing in, or have my receipt call me late" {
  give_extensions([], [])
  io.remove(extensions_log)
  io.make_folders(extensions_log)
  expect_ann_can_hand_in()
}
