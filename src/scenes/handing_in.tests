// Handing in: receipts, lateness, resubmissions and the limit on an upload.
import io
import tasks
import server/scenarios { read_file, run_command, start_command, wait, write_file }
import ../main {
  CheckerLog, Checkers, answers, publish, refusal, results, sample_key, sevenths_key, submit,
  totals, with_department, with_saved_folder,
}
import ./handwritten { Folder, Key, question, right, upload }

with scenarios
with Checkers = CheckerLog {}

test "a receipt says whether the work was on time" {
  with_department(() => {
    expect submit("ann", "12 36 37").ends_with(", on time\n")
    wait(90m)
    expect submit("bo", "12 36 37").contains(", late by 30m")
  })
}

test "work that waits for the journal until after the deadline is still on time" {
  with_department(() => {
    wait(59m)
    var lock = some(io.lock("marking/submissions.log"))
    (_, receipt) = tasks.all(
      () => {
        wait(2m)
        _ = lock.take()
      },
      () => submit("ann", "12 36 37"),
    )
    expect receipt.ends_with(", on time\n")
  })
}

test "starting to hand in before the deadline doesn't buy more time" {
  with_department(() => {
    process = start_command("submit ann hw -")
    wait(2h)
    process.type_text(answers("12 36 37"))
    process.close_input()
    expect process.wait_for_exit(1m) == 0 and process.stdout().contains("late by")
  })
}

test "bad work is refused, with the reason" {
  with_department(() => {
    expect refusal("submit ann other -", "\{}") == "marker: there's no assignment other\n"
    expect refusal("submit ann hw -", `{"2": {}}`) == "marker: the assignment has no problem 2\n"
    expect refusal("submit ann hw -", `{"1": {"z": "1"}}`) == "marker: problem 1 has no part z\n"
    expect refusal("submit ann hw -", `{"1": {"a": "1", "a": "2"}}`).contains("are invalid")
    expect refusal("submit ann hw -", `{"1": {"a": 12}}`).contains("1.a")
    expect refusal("--folder typo submit ann hw -", "\{}").contains("publish a key first")
    expect run_command("submit '' hw -").exit_code == 2
  })
}

test "a problem that's left out is blank, and a deadline may be far away" {
  with_department(() => {
    publish(Key { ..sample_key, due: "9999-12-31T23:59:59-05:00" })
    expect run_command("submit ann hw -", input: "\{}").stdout.ends_with(", on time\n")
    expect totals() == ["ann, on time: 0/6"] and results().count("blank") == 3
  })
}

test "a resubmission replaces earlier work, but a late one doesn't replace what was on time" {
  with_department(() => {
    _ = submit("ann", "12 36 37")
    _ = submit("ann", "12 - -")
    wait(2h)
    _ = submit("ann", "12 36 37")
    _ = submit("ann", "- 36 -")
    [on_time, late] = totals() else panic("there should be two mark sheets")
    expect on_time == "ann, on time: 0/6 so far, with 2 still to be decided"
    expect late.starts_with("ann, late by 1h") and late.contains("with 3 still")

    publish(Key { ..sample_key, due: "2027-03-01T12:00:00Z" })  // Now only the last one counts.
    expect totals() == ["ann, on time: 0/6 so far, with 3 still to be decided"]
  })
}

test "of two uploads that wait for the journal, the one that arrived last counts" {
  with_department(() => {
    var lock = some(io.lock("marking/submissions.log"))
    simulate(only: [], () => {
      _ = tasks.all(
        () => {
          wait(20s)
          _ = lock.take()
        },
        () => submit("ann", "12 - -"),
        () => {
          wait(10s)
          submit("ann", "- 36 -")
        },
      )
    })

    expect totals() == ["ann, on time: 0/6 so far, with 3 still to be decided"]
  })
}

// Only 1(a) is answered.
fn upload_of_size(size: Size) -> Text {
  (start, end) = (`{"1": {"a": "`, `"}}`)
  start + "7".repeat(size - start.size - end.size) + end
}

test "an upload of more than 1,048,576 bytes is refused, and the earlier one stands" {
  with_department(() => {
    _ = submit("ann", "12 36 37")
    saved = read_file("marking/submissions.log")
    expect refusal("submit ann hw -", upload_of_size(1_048_577)).contains("1,048,576")
    expect read_file("marking/submissions.log") == saved
    expect run_command("submit ann hw -", input: upload_of_size(1_048_576)).exit_code == 0
    expect totals() == ["ann, on time: 0/6 so far, with 2 still to be decided"]
  })
}

test "the limit is on bytes, whatever they are and wherever they come from" {
  with_department(() => {
    too_large = each(
      upload_of_size(1_048_577).replace("77", "é"),
      answers("12 36 37") + " ".repeat(1_048_576),
    )

    write_file("answers.json", too_large)
    expect refusal("submit ann hw answers.json").contains("1,048,576")

    // It doesn't wait for the end of an upload that may have none.
    process = start_command("submit ann hw -")
    process.type_text(too_large)
    expect process.wait_for_exit(1m) == 1 and process.stderr().contains("1,048,576")
    expect results() == "nothing has been handed in\n"
  })
}

test "the limit doesn't apply to keys, or to uploads that are already saved" {
  huge = "7".repeat(1_048_577)
  folder = Folder {
    keys: [sevenths_key],
    uploads: [upload("ann", huge)],
    verdicts: [right(question("12", huge))],
  }

  with_saved_folder(folder, () => {
    expect run_command("publish -", input: sevenths_key.json() + " ".repeat(1_048_577)).exit_code
      == 0
    expect totals() == ["ann, on time: 2/7"]
  })
}
