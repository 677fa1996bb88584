// What the tests in scenes/ share. Each scene runs the real main on a simulated machine, whose
// clock starts just after 09:00 on 2027-03-01.
import io
import json
import tasks
import server/scenarios { run_command }
import ./marking { Question }
import ./pretend_checker
import ./scenes/handwritten { Folder, Follow, Key, Part }

with scenarios

pub const part_a = Part { name: "a", marks: 2, answer: "12" }

pub const part_b = Part {
  name: "b",
  marks: 3,
  answer: "36",
  follow_through: Follow { uses: "a", formula: "3*a", marks: 2 },
}

pub const part_c = Part {
  name: "c",
  marks: 1,
  answer: "37",
  follow_through: Follow { uses: "b", formula: "b+1" },
}

// It's due an hour after a scene starts.
pub const sample_key = Key { due: "2027-03-01T10:00:00Z", parts: [part_a, part_b, part_c] }

pub const corrected_key = Key {
  ..sample_key,
  parts: [part_a, part_b, Part { ..part_c, answer: "31" }],
}

pub const close = "within 0.01"

pub const sevenths_key = Key {
  parts: [
    part_a,
    Part {
      name: "b",
      marks: 2,
      answer: "12/7",
      method: close,
      follow_through: Follow { uses: "a", formula: "a/7", marks: 1 },
    },
    Part {
      name: "c",
      marks: 3,
      answer: "1200/7",
      method: close,
      follow_through: Follow { uses: "b", formula: "100*b", marks: 2 },
    },
  ],
}

// What the checkers have been asked, and how many have run at once.
pub data CheckerLog { asked: List<Text> = [], running: Int = 0, most_running: Int = 0 }

pub shared port Checkers = CheckerLog { begin, end, answers, peak }
with Checkers = CheckerLog {}

fn CheckerLog.begin(edit self, answer: Str) {
  @asked.push(answer)
  @running += 1
  @most_running = max(@most_running, @running)
}

fn CheckerLog.end(edit self) { @running -= 1 }
fn CheckerLog.answers(self) -> Text { @asked.join(" ") }
fn CheckerLog.peak(self) -> Int { @most_running }

// Runs the pretend checker as a program. It takes a second, except that the program "slow" takes an
// hour over an answer that ends in a question mark.
fn play_checker(program: Str) -> u8 {
  question = json.decode<Question>(io.read_stdin()) catch _ { return 2 }
  Checkers.begin(question.answer)
  _ = tasks.sleep(if program == "slow" and question.answer.ends_with("?") { 1h } else { 1s })
  Checkers.end()

  Console.print(if pretend_checker.verdict_on(question) is :right { "right" } else { "wrong" })
  0
}

// Runs a scene in a department that has published the sample key.
pub fn with_department(scene: fn()) {
  scenarios.run(main, autostart: false, other_programs: play_checker, () => {
    publish(sample_key)
    scene()
  })
}

// Runs a scene in a folder that was written by hand. Any checker exits with 1.
pub fn with_saved_folder(folder: Folder, scene: fn()) {
  scenarios.run(main, autostart: false, other_programs: _ => 1, () => {
    folder.write()
    scene()
  })
}

pub fn output_of(arguments: Str) -> Text {
  outcome = run_command(arguments)
  expect outcome.exit_code == 0
  outcome.stdout
}

pub fn refusal(arguments: Str, input: Str = "") -> Text {
  outcome = run_command(arguments, input: input)
  expect outcome.exit_code == 1 and outcome.stdout == ""
  outcome.stderr
}

pub fn refusal_of(key: Key) -> Text { refusal("publish -", key.json()) }

pub fn publish(key: Key) {
  expect run_command("publish -", input: key.json()).exit_code == 0
}

// `written` is the answers to a, b and c, as in "12 - 37", where a dash is an empty answer.
pub fn answers(written: Str) -> Text {
  [a, b, c] = written.words().map(word => if word == "-" { "" } else { word })
    else panic("there are three parts")
  "\{\"1\": \{\"a\": \"{a}\", \"b\": \"{b}\", \"c\": \"{c}\"}}"
}

pub fn submit(student: Str, written: Str) -> Text {
  receipt = run_command("submit {student} hw -", input: answers(written))
  expect receipt.exit_code == 0
  receipt.stdout
}

pub fn work(options: Str = "") {
  expect run_command("work --checker slow --until-idle {options}").exit_code == 0
}

pub fn results(student: Str = "") -> Text { output_of("results hw {student}") }

// The first line of each mark sheet.
pub fn totals() -> List<Text> {
  results().lines().filter(line => line != "" and not line.starts_with(" ")).map(line => copy line)
}
