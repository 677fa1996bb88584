// What the commands do, and warn of, when a journal is damaged or cut short.
import io
import tasks
import server/scenarios { CommandResult, read_file, run_command, wait, write_file }
import ../main {
  CheckerLog, Checkers, answers, output_of, part_a, part_b, refusal, sevenths_key, submit, totals,
  with_department, with_saved_folder, work,
}
import ./handwritten { Folder, Key, Part, extension, flagged, question, right, upload, wrong }

with scenarios
with Checkers = CheckerLog {}

const one_mistake = Folder {
  keys: [sevenths_key],
  uploads: [upload("ann", "14 - -")],
  verdicts: [wrong(question("12", "14"))],
}

fn cut_off(name: Str, size: Size) {
  saved = read_file("marking/{name}") else panic("the journal has been written")
  write_file("marking/{name}", saved[..saved.size - size])
}

fn expect_warning(arguments: Str, about: Str, stdout: Str) {
  outcome = run_command(arguments)
  expect outcome.exit_code == 0 and outcome.stdout == stdout and outcome.stderr.contains(about)
}

test "a damaged last upload is warned of, and is kept when the next one cuts it off" {
  folder = Folder {
    keys: [sevenths_key],
    uploads: [upload("ann", "14 - -"), upload("ann", "12 - -")],
    verdicts: [wrong(question("12", "14"))],
  }

  with_saved_folder(folder, () => {
    expect run_command("results hw").stderr == ""
    saved = read_file("marking/submissions.log") else panic("ann has handed in")
    damaged = saved.replace(`"a":"12"`, `"a":"13"`)
    write_file("marking/submissions.log", damaged)

    outcome = run_command("results hw")
    expect outcome.exit_code == 0 and outcome.stderr.contains("submissions.log")
    expect outcome.stdout == """
      ann, on time: 0/7
        1(a)  0/2  wrong
        1(b)  0/2  blank
        1(c)  0/3  blank

      """

    _ = submit("bo", "12 - -")
    expect read_file("marking/submissions.log.dropped") == "{damaged.lines()[1]}\n"
    expect run_command("results hw").stderr.contains("marking/submissions.log.dropped")
    io.remove("marking/submissions.log.dropped")
    expect run_command("results hw").stderr == ""
  })
}

test "results, flags and grades warn of any journal whose last line is bad, complete or not" {
  with_saved_folder(one_mistake, () => {
    _ = output_of("extend ann hw 2026-09-12T00:00:00Z")
    command = each("results hw", "flags", "grades hw")
    printed = output_of(command)
    path = "marking/{each("keys.log", "submissions.log", "extensions.log", "verdicts.log")}"
    saved = read_file(path) else panic("every journal has a line")
    expect run_command(command) == CommandResult { stdout: printed }

    garbled = saved.replace("2", "3")
    bad_line: Str = each(garbled[..], garbled.trim_end(), saved.trim_end(), "\n")
    write_file(path, saved + bad_line)
    outcome = run_command(command)
    expect outcome.exit_code == 0 and outcome.stdout == printed
    expect outcome.stderr.contains(path) and outcome.stderr.lines().size == 1

    write_file(path, bad_line)  // It may be the only line.
    expect run_command(command).stderr.contains(path)
  })
}

test "an upload that has lost its line break is warned of" {
  folder = Folder {
    keys: [Key { parts: [part_a] }],
    uploads: [upload("ann", "12"), upload("bo", "12")],
    verdicts: [right(question("12", "12"))],
  }

  with_saved_folder(folder, () => {
    write_file("class.txt", "ann\nbo\n")
    cut_off("submissions.log", 1)
    expect_warning(
      "grades hw --roster class.txt",
      "submissions.log",
      """
        student,grade,out_of,status,penalty
        ann,2.00,2,on time,0
        bo,,2,missing,

        """,
    )
  })
}

test "a correction that's cut short is warned of" {
  folder = Folder {
    keys: [Key { parts: [Part { ..part_a, answer: "13" }] }, Key { parts: [part_a] }],
    uploads: [upload("ann", "12")],
    verdicts: [right(question("12", "12")), wrong(question("13", "12"))],
  }

  with_saved_folder(folder, () => {
    cut_off("keys.log", 5)
    expect_warning("results hw", "keys.log", "ann, on time: 0/2\n  1(a)  0/2  wrong\n")
  })
}

test "a flag that's cut short is warned of" {
  folder = Folder {
    keys: [sevenths_key],
    uploads: [upload("ann", "1/0 - -")],
    verdicts: [flagged(question("12", "1/0"), "the checker timed out")],
  }

  with_saved_folder(folder, () => {
    cut_off("verdicts.log", 3)
    expect_warning("flags", "verdicts.log", "nothing is flagged\n")
  })
}

test "a line that's still being written isn't warned of" {
  with_saved_folder(one_mistake, () => {
    _ = output_of("extend ann hw 2026-09-12T00:00:00Z")
    command = each("results hw", "flags", "grades hw")
    printed = output_of(command)
    name = each("keys.log", "submissions.log", "extensions.log", "verdicts.log")
    line = read_file("marking/{name}") else panic("every journal has a line")

    var writer = some(io.open_appender("marking/{name}"))
    if edit writer is some(log) { log.add(line[..20]) }
    (_, outcome) = tasks.all(
      () => {
        wait(1s)  // After a long wait, a reader says that it's waiting for the lock.
        if edit writer is some(log) { log.add(line[20..]) }
        _ = writer.take()
      },
      () => run_command(command),
    )

    expect outcome == CommandResult { stdout: printed }
  })
}

test "each file of dropped lines is named for as long as it exists, even without its journal" {
  with_department(() => {
    command = each("results hw", "flags", "grades hw")
    printed = output_of(command)
    paths = ["keys", "submissions", "extensions", "verdicts"].map(name => "{name}.log.dropped")
    for path in paths { write_file("marking/{path}", "") }
    for index, path in paths {
      outcome = run_command(command)
      expect outcome.exit_code == 0 and outcome.stdout == printed
      expect paths.filter(named => outcome.stderr.contains(named)) == paths[index..]
      io.remove("marking/{path}")
    }

    expect run_command(command) == CommandResult { stdout: printed }
  })
}

test "a damaged extension stops other commands, but not handing in" {
  with_department(() => {
    for student in ["ann", "cy"] { _ = output_of("extend {student} hw 2027-03-02T00:00:00Z") }
    saved = read_file("marking/extensions.log") else panic("there are two extensions")
    write_file("marking/extensions.log", saved.replace(`"ann"`, `"anx"`))
    complaint = `"marking/extensions.log": line 1 is damaged`

    expect refusal("submit bo hw -", `{"1": {"z": "12"}}`) == "marker: problem 1 has no part z\n"
    expect read_file("marking/submissions.log") is none

    outcome = run_command("submit bo hw -", input: answers("12 - -"))
    expect outcome.exit_code == 0 and outcome.stderr.contains(complaint)
    expect outcome.stdout.starts_with("received hw from bo at 2027-03-01T09:")
    expect outcome.stdout.ends_with("Z\n")

    for command in ["results hw", "grades hw", "flags", "retry", "work --checker quick"] {
      expect refusal(command).contains(complaint)
    }

    wait(2h)  // The line is only mended after the deadline.
    write_file("marking/extensions.log", saved)
    work()
    expect totals() == ["bo, on time: 2/6"]
  })
}

test "while an extension may have been lost, a receipt can say on time but not late" {
  with_department(() => {
    _ = output_of("extend ann hw 2027-03-02T00:00:00Z")
    cut_off("extensions.log", 1)
    expect submit("ann", "12 - -").ends_with(", on time\n")

    wait(2h)
    outcome = run_command("submit ann hw -", input: answers("12 - -"))
    expect outcome.exit_code == 0 and outcome.stdout.ends_with("Z\n")
    expect outcome.stderr.contains("marking/extensions.log: the last line is damaged")

    _ = output_of("extend ann hw 2027-03-02T00:00:00Z")
    expect submit("ann", "12 - -").ends_with(", on time\n")
      and submit("bo", "12 - -").ends_with("Z\n")
    io.remove("marking/extensions.log.dropped")
    expect submit("bo", "12 - -").contains(", late by 1h")
  })
}

test "grades go by the extensions that can be read, and by a later due date even if it lowers one" {
  key = Key { late_penalty: "10", parts: [part_a, part_b] }
  (late, extended) = ("2026-09-11T05:00:00.000Z", "2026-09-11T12:00:00.000Z")
  folder = Folder {
    keys: [key],
    uploads: [
      upload("ann", "12 36", arrived: "2026-09-10T21:00:00.000Z"),
      upload("ann", "12 -"),
      upload("bo", "12 36"),
      upload("bo", "12 -", arrived: late),
      upload("cy", "12 36", arrived: late),
      upload("di", "12 36", arrived: late),
    ],
    extensions: [extension("di", extended), extension("cy", extended)],
    verdicts: [right(question("12", "12")), right(question("36", "36"))],
  }

  with_saved_folder(folder, () => {
    saved = read_file("marking/extensions.log") else panic("there are two extensions")
    write_file("marking/extensions.log", saved.replace(`"cy"`, `"cx"`))
    with_lost_extension = """
      student,grade,out_of,status,penalty
      ann,5.00,5,on time,0
      bo,5.00,5,on time,0
      cy,4.50,5,late,10
      di,5.00,5,on time,0

      """
    expect_warning("grades hw", "extensions.log", with_lost_extension)

    write_file("later.json", Key { ..key, due: "2026-09-12T00:00:00Z" }.json())
    expect output_of("publish later.json") == "published hw, due 2026-09-12T00:00:00.000Z\n"
    with_later_due = """
      student,grade,out_of,status,penalty
      ann,5.00,5,on time,0
      bo,2.00,5,on time,0
      cy,5.00,5,on time,0
      di,5.00,5,on time,0

      """
    expect_warning("grades hw", "extensions.log", with_later_due)
  })
}
