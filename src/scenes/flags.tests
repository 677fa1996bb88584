// Checks that need a teacher, and the commands `flags`, `rule` and `retry`.
import tasks
import server/scenarios { start_command, wait }
import ../main {
  CheckerLog, Checkers, output_of, part_a, part_b, refusal, results, submit, totals,
  with_department, with_saved_folder, work,
}
import ./handwritten { Folder, Key, flagged, question, right, upload, wrong }

with scenarios
with Checkers = CheckerLog {}

test "a timeout is flagged and not scored, and a ruling releases the parts behind it" {
  with_department(() => {
    _ = submit("ann", "10? 30 31")
    _ = submit("bo", "10? 36 37")
    work()
    expect results("ann") == """
      ann, on time: 1/6 so far, with 5 still to be decided
        1(a)  ?/2  waiting for a teacher (flag 1)
        1(b)  ?/3  waiting for 1(a)
        1(c)  1/1  follow-through

      """
    expect output_of("flags") == """
      flag 1: the checker timed out
        expected  12
        answer    10?
        from      ann: hw 1(a)
        from      bo: hw 1(a)

      """

    _worker = start_command("work --checker slow")
    wait(5s)
    expect output_of("rule 1 right") == "flag 1: 10? is right for 12\n"
    wait(5s)
    expect totals() == ["ann, on time: 5/6", "bo, on time: 6/6"]
    _ = output_of("rule 1 wrong")  // The teacher puts a slip right.
    wait(5s)
    expect results("ann").contains("1(b)  2/3  follow-through")
    expect totals() == ["ann, on time: 3/6", "bo, on time: 4/6"]
    expect output_of("flags") == "nothing is flagged\n"
    expect refusal("rule 2 right") == "marker: there's no flag 2\n"
  })
}

test "a flag on a second look shows the student's own values" {
  with_department(() => {
    _ = submit("ann", "10 30? -")
    work()
    _ = output_of("rule 1 wrong")
    work()
    expect output_of("flags").contains("  expected  3*a\n  given     a = 10\n  answer    30?\n")
    _ = output_of("rule 2 right")
    expect totals() == ["ann, on time: 2/6"]
  })
}

test "flags can be sent back to the checkers, and keep their numbers" {
  with_department(() => {
    _ = submit("ann", "12? 36? 37?")
    work()
    expect output_of("retry 2") == "1 flag sent back to the checkers\n"
    expect refusal("retry 1 2") == "marker: flag 2 isn't open\n"
    work()
    expect results().contains("1(b)  ?/3  waiting for a teacher (flag 2)")
    expect output_of("retry") == "3 flags sent back to the checkers\n"
    work("--timeout 2h")
    expect totals() == ["ann, on time: 6/6"]
  })
}

test "a check that ends after a teacher's ruling doesn't overturn it" {
  with_department(() => {
    _ = submit("ann", "12? 36 37")
    work()
    _ = output_of("retry")
    _ = tasks.all(
      () => work(),
      () => {
        wait(10s)
        _ = output_of("rule 1 right")
      },
    )
    expect totals() == ["ann, on time: 6/6"]
  })
}

test "a flag closes when the work is replaced" {
  with_department(() => {
    _ = submit("ann", "12? 36 37")
    work()
    _ = submit("ann", "12 36 37")
    expect output_of("flags") == "nothing is flagged\n" and totals().size == 1
  })
}

test "a ruling stands when it races with a retry and the worker" {
  set_time_limit(120s)
  with_department(() => {
    _ = submit("ann", "10? 30 -")
    work()
    worker = start_command("work --checker quick")
    simulate(only: [], () => {
      _ = tasks.all(() => output_of("retry"), () => output_of("rule 1 right"), () => results())
    })

    wait(1m)
    expect results().contains("1(a)  2/2  correct") and totals() == ["ann, on time: 4/6"]
    expect worker.exit_code() is none
  })
}

test "flags are listed by number with their students by name, and a retry takes all or none" {
  folder = Folder {
    keys: [Key { late_penalty: "10", parts: [part_a, part_b] }],
    uploads: [upload("bo", "x=14 36"), upload("ann", "x=14 42"), upload("cy", "12 6^2")],
    verdicts: [
      flagged(question("12", "x=14"), "the checker exited with 1"),
      wrong(question("36", "42")),
      right(question("36", "36")),
      right(question("12", "12")),
      flagged(question("36", "6^2"), "the checker timed out"),
    ],
  }

  with_saved_folder(folder, () => {
    expect output_of("flags") == """
      flag 1: the checker exited with 1
        expected  12
        answer    x=14
        from      ann: hw 1(a)
        from      bo: hw 1(a)

      flag 2: the checker timed out
        expected  36
        answer    6^2
        from      cy: hw 1(b)

      """
    expect output_of("retry 1") == "1 flag sent back to the checkers\n"
    expect refusal("retry 2 1").contains("flag 1 isn't open")
    expect results() == """
      ann, on time: 0/5 so far, with 5 still to be decided
        1(a)  ?/2  waiting for a checker
        1(b)  ?/3  waiting for 1(a)

      bo, on time: 3/5 so far, with 2 still to be decided
        1(a)  ?/2  waiting for a checker
        1(b)  3/3  correct

      cy, on time: 2/5 so far, with 3 still to be decided
        1(a)  2/2  correct
        1(b)  ?/3  waiting for a teacher (flag 2)

      """
  })
}
