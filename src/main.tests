// What the tests in scenes/ share. Each scene runs the real main on a simulated machine, whose
// clock starts just after 09:00 on 2027-03-01.
import io
import json
import tasks
import server/scenarios {
  CommandResult, check_concurrent, read_file, run_command, start_command, wait, write_file,
}
import ./arithmetic { number_in }
import ./marking { Question }
import ./scenes/handwritten {
  Folder, Follow, Key, Part, flagged, question, right, upload, value, wrong,
}

with scenarios

pub const part_a = Part { name: "a", marks: 2, answer: "12" }

pub const part_b = Part {
  name: "b",
  marks: 3,
  answer: "36",
  follow_through: Follow { uses: "a", formula: "3*a", marks: 2 },
}

pub const part_c = Part {
  name: "c",
  marks: 1,
  answer: "37",
  follow_through: Follow { uses: "b", formula: "b+1" },
}

// It's due an hour after a scene starts.
pub const sample_key = Key { due: "2027-03-01T10:00:00Z", parts: [part_a, part_b, part_c] }

pub const corrected_key = Key {
  ..sample_key,
  parts: [part_a, part_b, Part { ..part_c, answer: "31" }],
}

pub const close = "within 0.01"

pub const sevenths_key = Key {
  parts: [
    part_a,
    Part {
      name: "b",
      marks: 2,
      answer: "12/7",
      method: close,
      follow_through: Follow { uses: "a", formula: "a/7", marks: 1 },
    },
    Part {
      name: "c",
      marks: 3,
      answer: "1200/7",
      method: close,
      follow_through: Follow { uses: "b", formula: "100*b", marks: 2 },
    },
  ],
}

// What the checkers have been asked, and how many have run at once.
pub data CheckerLog { asked: List<Text> = [], running: Int = 0, most_running: Int = 0 }

pub shared port Checkers = CheckerLog { begin, end, answers, peak }
with Checkers = CheckerLog {}

fn CheckerLog.begin(edit self, answer: Str) {
  @asked.push(answer)
  @running += 1
  @most_running = max(@most_running, @running)
}

fn CheckerLog.end(edit self) { @running -= 1 }
fn CheckerLog.answers(self) -> Text { @asked.join(" ") }
fn CheckerLog.peak(self) -> Int { @most_running }

// Takes a second, except that "slow" takes an hour over an answer that ends in a question mark.
fn play_checker(program: Str) -> u8 {
  asked = json.decode<Question>(io.read_stdin()) catch _ { return 2 }
  Checkers.begin(asked.answer)
  _ = tasks.sleep(if program == "slow" and asked.answer.ends_with("?") { 1h } else { 1s })
  Checkers.end()

  expected = arithmetic.expected_value(asked)
  tolerance = number_in(asked.method?.trim_prefix("within ") else "0")
  is_right = (number_in(asked.answer) - expected).abs() <= tolerance
  Console.print(if is_right { "right" } else { "wrong" })
  0
}

// Runs a scene in a department that has published the sample key.
pub fn with_department(scene: fn()) {
  scenarios.run(main, autostart: false, other_programs: play_checker, () => {
    publish(sample_key)
    scene()
  })
}

// Runs a scene in a folder that was written by hand. Any checker exits with 1.
pub fn with_saved_folder(folder: Folder, scene: fn()) {
  scenarios.run(main, autostart: false, other_programs: _ => 1, () => {
    folder.write()
    scene()
  })
}

pub fn output_of(arguments: Str) -> Text {
  outcome = run_command(arguments)
  expect outcome.exit_code == 0
  outcome.stdout
}

pub fn refusal(arguments: Str, input: Str = "") -> Text {
  outcome = run_command(arguments, input: input)
  expect outcome.exit_code == 1 and outcome.stdout == ""
  outcome.stderr
}

pub fn refusal_of(key: Key) -> Text { refusal("publish -", key.json()) }

pub fn publish(key: Key) {
  expect run_command("publish -", input: key.json()).exit_code == 0
}

// `written` is the answers to a, b and c, as in "12 - 37", where a dash is an empty answer.
pub fn answers(written: Str) -> Text {
  [a, b, c] = written.words().map(word => if word == "-" { "" } else { word })
    else panic("there are three parts")
  "\{\"1\": \{\"a\": \"{a}\", \"b\": \"{b}\", \"c\": \"{c}\"}}"
}

pub fn submit(student: Str, written: Str) -> Text {
  receipt = run_command("submit {student} hw -", input: answers(written))
  expect receipt.exit_code == 0
  receipt.stdout
}

pub fn work(options: Str = "") {
  expect run_command("work --checker slow --until-idle {options}").exit_code == 0
}

pub fn results(student: Str = "") -> Text { output_of("results hw {student}") }

// The first line of each mark sheet.
pub fn totals() -> List<Text> {
  results().lines().filter(line => line != "" and not line.starts_with(" ")).map(line => copy line)
}

const doubles_key = Key {
  parts: [
    part_a,
    part_b,
    Part {
      name: "c",
      marks: 2,
      answer: "72",
      follow_through: Follow { uses: "b", formula: "2*b" },
    },
  ],
}

// This folder is from before there were penalties, and some of the class were late.
const late_class = Folder {
  keys: [doubles_key],
  uploads: [
    upload("ann", "14 42 84"),
    upload("bo", "12 36 -"),
    upload("di", "x=12 36 72"),
    upload("ed", "12 36 72"),
    upload("Lee, Jo", "12 - -", arrived: "2026-09-11T00:00:00.000Z"),
    upload("ed", "x=12 36 72", arrived: "2026-09-11T08:00:00.000Z"),
    upload("cy", "12 36 72", arrived: "2026-09-11T10:00:00.000Z"),
    upload("cy", "12 36 -", arrived: "2026-09-11T20:00:00.000Z"),
    upload("ann", "12 36 72", arrived: "2026-09-12T00:00:00.000Z"),
    upload("bo", "12 36 72", arrived: "2026-09-13T00:00:01.000Z"),
    upload("cy", "14 42 84", arrived: "2026-09-23T00:00:00.000Z"),
  ],
  verdicts: [
    right(question("12", "12")),
    right(question("36", "36")),
    right(question("72", "72")),
    wrong(question("12", "14")),
    wrong(question("36", "42")),
    wrong(question("72", "84")),
    right(question("3*a", "42", given: [value("a", "14")])),
    right(question("2*b", "84", given: [value("b", "42")])),
    flagged(question("12", "x=12"), "the checker exited with 1"),
  ],
}

fn publish_penalty() { publish(Key { ..doubles_key, late_penalty: "10" }) }

test "each student gets one grade, by the current key's penalty" {
  with_saved_folder(late_class, () => {
    expect output_of("grades hw") == """
      student,grade,out_of,status,penalty
      "Lee, Jo",2.00,7,on time,0
      ann,7.00,7,late,0
      bo,7.00,7,late,0
      cy,4.00,7,late,0
      di,,7,waiting,
      ed,7.00,7,on time,0

      """

    publish_penalty()
    expect output_of("grades hw") == """
      student,grade,out_of,status,penalty
      "Lee, Jo",2.00,7,on time,0
      ann,6.30,7,late,10
      bo,5.00,7,on time,0
      cy,4.50,7,late,10
      di,,7,waiting,
      ed,7.00,7,on time,0

      """
    expect refusal("grades other") == "marker: there's no assignment other\n"
  })
}

test "a roster adds a row for each student who has handed in nothing" {
  with_saved_folder(late_class, () => {
    publish_penalty()
    roster = "fay\nann\n\n  dan \nfay\nbo\n"
    write_file("class.txt", roster)
    printed = output_of("grades hw --roster class.txt")
    expect printed == """
      student,grade,out_of,status,penalty
      "Lee, Jo",2.00,7,on time,0
      ann,6.30,7,late,10
      bo,5.00,7,on time,0
      cy,4.50,7,late,10
      dan,,7,missing,
      di,,7,waiting,
      ed,7.00,7,on time,0
      fay,,7,missing,

      """
    expect run_command("grades hw --roster -", input: roster).stdout == printed
  })
}

test "a roster that can't be read gives no CSV" {
  with_department(() => {
    write_file("latin1.txt", concat(["Zo", [0xeb]]))
    expect refusal("grades hw --roster latin1.txt").contains("UTF-8")
    expect refusal("grades hw --roster absent.txt").contains("absent.txt")
    expect refusal("grades hw --roster marking").contains("marking")
  })
}

test "results and grades go by an extension, as if it had always been the deadline" {
  with_saved_folder(late_class, () => {
    publish_penalty()
    expect output_of("extend cy hw 2026-09-11T05:00:00-05:00")
      == "hw is due 2026-09-11T10:00:00.000Z for cy\n"
    expect results("cy") == """
      cy, on time: 7/7
        1(a)  2/2  correct
        1(b)  3/3  correct
        1(c)  2/2  correct

      cy, late by 10h: 5/7
        1(a)  2/2  correct
        1(b)  3/3  correct
        1(c)  0/2  blank

      cy, late by 11d 14h: 4/7
        1(a)  0/2  wrong
        1(b)  2/3  follow-through
        1(c)  2/2  follow-through

      """

    expect output_of("extend bo hw 2026-09-01T00:00:00Z")
      == "hw is due 2026-09-11T00:00:00.000Z for bo\n"
    write_file("marking/submissions.log.dropped", `00000000 {"student":"gus"` + "\n")
    outcome = run_command("grades hw")
    expect outcome.exit_code == 0 and outcome.stderr.contains("submissions.log.dropped")
    expect outcome.stdout == """
      student,grade,out_of,status,penalty
      "Lee, Jo",2.00,7,on time,0
      ann,6.30,7,late,10
      bo,5.00,7,on time,0
      cy,7.00,7,on time,0
      di,,7,waiting,
      ed,7.00,7,on time,0

      """
  })
}

test "an extension can come first, outlasts a correction, and can be taken back" {
  with_department(() => {
    _ = output_of("extend ann hw 2027-03-01T12:00:00Z")
    expect output_of("grades hw") == "student,grade,out_of,status,penalty\n"
    publish(Key { ..sample_key, late_penalty: "10" })
    wait(2h)
    expect submit("ann", "- - -").ends_with(", on time\n")
      and submit("bo", "- - -").contains("late by 1h")
    expect totals()[0] == "ann, on time: 0/6"
    _ = output_of("extend ann hw 2000-01-01T00:00:00Z")
    expect totals()[0].starts_with("ann, late by 1h")
  })
}

test "an extension needs an assignment, and takes just the times that a key does" {
  with_department(() => {
    expect refusal("extend ann other 2027-03-02T00:00:00Z")
      == "marker: there's no assignment other\n"
    for due in ["tomorrow", "2027-03-02", "2027-03-02T00:00:00", "2027-02-30T00:00:00Z", "86400"] {
      expect run_command("extend ann hw {due}").exit_code == 2
      _ = refusal_of(Key { ..sample_key, due })
    }

    expect read_file("marking/extensions.log") is none
    for due in ["0000-01-01T00:00:00+05:00", "9999-12-31T23:59:59-05:00"] {
      publish(Key { ..sample_key, due })
      _ = output_of("extend ann hw {due}")
      expect results() == "nothing has been handed in\n"  // It can be read back.
    }
  })
}

test "a running worker marks the work that extensions bring back, while more is handed in" {
  set_time_limit(120s)
  with_department(() => {
    wait(90m)
    for student in ["ann", "bo"] { _ = submit(student, "10 30 31") }
    wait(1h)
    for student in ["ann", "bo"] { _ = submit(student, "- - -") }
    _worker = start_command("work --checker quick")
    wait(5s)
    simulate(only: [], () => {
      _ = tasks.all(
        () => output_of("extend ann hw 2027-03-01T11:00:00Z"),
        () => output_of("extend bo hw 2027-03-01T11:00:00Z"),
        () => submit("ann", "12 - -"),
        () => output_of("grades hw"),
      )
    })

    wait(1m)
    expect output_of("grades hw").lines()[1..] == ["ann,3.00,6,on time,0", "bo,3.00,6,on time,0"]
  })
}

test "two extensions at the same time are both saved, as if one came after the other" {
  set_time_limit(120s)
  with_saved_folder(late_class, () => {
    publish_penalty()
    other = "extend {each("ann", "bo")} hw 2026-09-11T12:00:00Z"
    check_concurrent("extend bo hw 2026-09-14T00:00:00Z", other, reads: ["results hw"])
  })
}

// Each list is the part's `partial_credit`, as it's written in the key.
fn key_with_lists(for_a: Text?, for_b: Text? = none) -> Key {
  for_full_marks = Follow { uses: "a", formula: "3*a" }
  Key {
    late_penalty: "10",
    parts: [
      Part { ..part_a, partial_credit: for_a },
      Part { ..part_b, follow_through: for_full_marks, partial_credit: for_b },
    ],
  }
}

// This folder is from before there was partial credit, and most of the class slipped.
const slipping_class = Folder {
  keys: [key_with_lists(none)],
  uploads: [
    upload("ann", "-12 36"),
    upload("bo", "12 15"),
    upload("cy", "-12.0 -"),
    upload("di", "x=-12 36"),
    upload("fay", "12.0 36"),
    upload("ed", "-12 36", arrived: "2026-09-11T05:00:00.000Z"),
  ],
  verdicts: [
    wrong(question("12", "-12")),
    right(question("36", "36")),
    right(question("12", "12")),
    wrong(question("36", "15")),
    wrong(question("12", "-12.0")),
    flagged(question("12", "x=-12"), "the checker exited with 1"),
    right(question("12", "12.0")),
  ],
}

test "listed marks are from 1 to the part's, and a listed answer has no space around it" {
  with_saved_folder(slipping_class, () => {
    for list in ["\{}", `{"-12": 1}`, `{"x = -12": 2, "12": 1}`] { publish(key_with_lists(list)) }

    saved = read_file("marking/keys.log")
    var entries: List<Text> = [`"-12": 1, "-12": 2`, `"-12": 1, "21": 3`]
    for marks in ["0", "3", "-1", "1.5", `"1"`, "null", "1e400", "9".repeat(30)[..]] {
      entries.push(`"-12": ` + marks)
    }

    for answer in ["", " ", "\u{a0}", " -12", "-12 ", "-12\t", "\n-12", "7 ".repeat(5000)[..]] {
      entries.push("{json.quote(answer)}: 1")
    }

    for list in entries.map(entry => "\{{entry}}") + ["null", "1", `["-12"]`] {
      expect refusal_of(key_with_lists(list)).contains("partial_credit")
      expect read_file("marking/keys.log") == saved
    }
  })
}

test "a listed slip earns its marks in work that's already handed in, by the current list" {
  with_saved_folder(slipping_class, () => {
    listed = key_with_lists(`{"-12": 1, "x=-12": 1, "12.0": 1}`, `{"15": 2}`).json()
    expect run_command("publish -", input: listed)
      == CommandResult { stdout: "published hw, due 2026-09-11T00:00:00.000Z\n" }
    expect results() == """
      ann, on time: 4/5
        1(a)  1/2  partial credit
        1(b)  3/3  correct

      bo, on time: 4/5
        1(a)  2/2  correct
        1(b)  2/3  partial credit

      cy, on time: 0/5
        1(a)  0/2  wrong
        1(b)  0/3  blank

      di, on time: 3/5 so far, with 2 still to be decided
        1(a)  ?/2  waiting for a teacher (flag 1)
        1(b)  3/3  correct

      ed, late by 5h: 4/5
        1(a)  1/2  partial credit
        1(b)  3/3  correct

      fay, on time: 5/5
        1(a)  2/2  correct
        1(b)  3/3  correct

      """

    expect output_of("rule 1 wrong") == "flag 1: x=-12 is wrong for 12\n"
    for list in [`{"-12": 3}`, `{" -12": 1}`] {
      expect refusal_of(key_with_lists(list)).contains("partial_credit")
    }

    expect output_of("grades hw") == """
      student,grade,out_of,status,penalty
      ann,4.00,5,on time,0
      bo,4.00,5,on time,0
      cy,0.00,5,on time,0
      di,4.00,5,on time,0
      ed,3.60,5,late,10
      fay,5.00,5,on time,0

      """

    publish(key_with_lists(`{"-12.0": 2}`, "\{}"))
    expect output_of("grades hw") == """
      student,grade,out_of,status,penalty
      ann,3.00,5,on time,0
      bo,2.00,5,on time,0
      cy,2.00,5,on time,0
      di,3.00,5,on time,0
      ed,2.70,5,late,10
      fay,5.00,5,on time,0

      """
  })
}

// The sample key, with the answer 30? listed for b, whose follow-through is worth 2.
fn key_listing_b(marks: Int) -> Key {
  listed_b = Part { ..part_b, partial_credit: "\{\"30?\": {marks}}" }
  Key { ..sample_key, parts: [part_a, listed_b, part_c] }
}

test "a list closes a flag that can't change the mark, and a correction opens the same one" {
  with_department(() => {
    _ = submit("ann", "10 30? -")
    work()
    _ = output_of("rule 1 wrong")
    work()
    (shown, asked) = (output_of("flags"), Checkers.answers())

    publish(key_listing_b(2))
    expect results().contains("1(b)  2/3  partial credit")
    expect output_of("flags") == "nothing is flagged\n"

    publish(key_listing_b(1))
    work()
    expect results().contains("1(b)  ?/3  waiting for a teacher (flag 2)")
    expect output_of("flags") == shown and Checkers.answers() == asked
    _ = output_of("rule 2 right")
    expect results().contains("1(b)  2/3  follow-through")
    _ = output_of("rule 2 wrong")
    expect results().contains("1(b)  1/3  partial credit")
  })
}

test "a running worker makes the second look that a list had saved it, once the list is removed" {
  with_department(() => {
    publish(key_listing_b(2))
    _ = submit("ann", "10 30? -")
    _worker = start_command("work --checker quick")
    wait(1m)
    expect results().contains("1(b)  2/3  partial credit") and Checkers.answers() == "10 30?"
    publish(sample_key)
    wait(1m)
    expect results().contains("1(b)  2/3  follow-through") and Checkers.answers() == "10 30? 30?"
  })
}
