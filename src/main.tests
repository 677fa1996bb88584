// These tests run the real main on a simulated machine, whose clock starts just after 09:00.
import io
import tasks
import server/scenarios { CommandResult, run_command, start_command, wait }

with scenarios

// a is 12, b is 3a, and c is b + 1.
const key = """
  \{"assignment": "hw", "due": "2027-03-01T10:00:00Z", "problems": [\{"name": "1", "parts": [
    \{"name": "a", "marks": 2, "answer": "12"},
    \{"name": "b", "marks": 3, "answer": "36",
      "follow_through": \{"uses": ["a"], "formula": "3*a", "marks": 2}},
    \{"name": "c", "marks": 1, "answer": "37", "follow_through": \{"uses": ["b"], "formula": "b+1"}}
  ]}]}
  """

// Runs a scene in a department that has published the key.
fn with_department(scene: fn()) {
  scenarios.run(main, autostart: false, () => {
    publish(key)
    scene()
  })
}

fn publish(text: Str) { expect run_command("publish -", input: text).exit_code == 0 }

// `written` is the answers to a, b and c, as in "12 36 37".
fn answers(written: Str) -> Text {
  [a, b, c] = written.split(' ').list() else panic("there are three parts")
  "\{\"1\": \{\"a\": \"{a}\", \"b\": \"{b}\", \"c\": \"{c}\"}}"
}

fn submit(student: Str, written: Str) -> Text {
  receipt = run_command("submit {student} hw -", input: answers(written))
  expect receipt.exit_code == 0
  receipt.stdout
}

fn refusal(arguments: Str, input: Str = "") -> Text {
  outcome = run_command(arguments, input: input)
  expect outcome.exit_code == 1 and outcome.stdout == ""
  outcome.stderr
}

test "a receipt says whether the work was on time" {
  with_department(() => {
    expect submit("ann", "12 36 37").ends_with(", on time\n")
    wait(90m)
    expect submit("bo", "12 36 37").contains(", late by 30m")
  })
}

test "work that waits for the journal until after the deadline is still on time" {
  with_department(() => {
    wait(59m)
    var lock = some(io.lock("marking/submissions.log"))
    (_, receipt) = tasks.all(
      () => {
        wait(2m)
        _ = lock.take()
      },
      () => submit("ann", "12 36 37"),
    )
    expect receipt.ends_with(", on time\n")
  })
}

test "starting to hand in before the deadline doesn't buy more time" {
  with_department(() => {
    process = start_command("submit ann hw -")
    wait(2h)
    process.type_text(answers("12 36 37"))
    process.close_input()
    expect process.wait_for_exit(1m) == 0 and process.stdout().contains("late by")
  })
}

test "bad keys and bad work are refused, with the reason" {
  with_department(() => {
    expect refusal("publish -", key.replace("follow_through", "follow")).contains("key is invalid")
    expect refusal("publish missing.json").contains("no such file")
    expect refusal("submit ann other -", "\{}") == "marker: there's no assignment other\n"
    expect refusal("submit ann hw -", `{"2": {}}`) == "marker: the assignment has no problem 2\n"
    expect refusal("submit ann hw -", `{"1": {"z": "1"}}`) == "marker: problem 1 has no part z\n"
    expect refusal("submit ann hw -", `{"1": {"a": "1", "a": "2"}}`).contains("are invalid")
    expect refusal("--folder typo submit ann hw -", "\{}").contains("publish a key first")
    expect run_command("submit '' hw -").exit_code == 2
  })
}

fn results(student: Str = "") -> Text {
  listing = run_command("results hw {student}")
  expect listing.exit_code == 0
  listing.stdout
}

// The first line of each mark sheet.
fn totals() -> List<Text> {
  results().lines().filter(line => line != "" and not line.starts_with(" ")).map(line => copy line)
}

test "results list every part, and don't count unchecked ones as lost" {
  with_department(() => {
    expect results() == "nothing has been handed in\n"
    _ = submit("bo", "12 36 37")
    _ = submit("ann", "12 36 ")
    expect results("ann") == """
      ann, on time: 0/6 so far, with 5 still to be decided
        1(a)  ?/2  waiting for a checker
        1(b)  ?/3  waiting for a checker
        1(c)  0/1  blank

      """
    expect results() == results("ann") + "\n" + results("bo")
    expect refusal("results other") == "marker: there's no assignment other\n"
  })
}

test "a resubmission replaces earlier work, but a late one doesn't replace what was on time" {
  with_department(() => {
    _ = submit("ann", "12 36 37")
    _ = submit("ann", "12  ")
    wait(2h)
    _ = submit("ann", "12 36 37")
    _ = submit("ann", " 36 ")
    [on_time, late] = totals() else panic("there should be two mark sheets")
    expect on_time == "ann, on time: 0/6 so far, with 2 still to be decided"
    expect late.starts_with("ann, late by 1h") and late.contains("with 3 still")

    publish(key.replace("T10:", "T12:"))  // An extension makes the last one count.
    expect totals() == ["ann, on time: 0/6 so far, with 3 still to be decided"]
  })
}
