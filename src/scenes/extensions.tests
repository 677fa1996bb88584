// Giving one student a later deadline.
import tasks
import server/scenarios {
  check_concurrent, read_file, run_command, start_command, wait, write_file,
}
import ../main {
  CheckerLog, Checkers, output_of, publish, refusal, refusal_of, results, sample_key, submit,
  totals, with_department, with_saved_folder,
}
import ./grades { late_class, publish_penalty }
import ./handwritten { Key }

with scenarios
with Checkers = CheckerLog {}

test "results and grades go by an extension, as if it had always been the deadline" {
  with_saved_folder(late_class, () => {
    publish_penalty()
    expect output_of("extend cy hw 2026-09-11T05:00:00-05:00")
      == "hw is due 2026-09-11T10:00:00.000Z for cy\n"
    expect results("cy") == """
      cy, on time: 7/7
        1(a)  2/2  correct
        1(b)  3/3  correct
        1(c)  2/2  correct

      cy, late by 10h: 5/7
        1(a)  2/2  correct
        1(b)  3/3  correct
        1(c)  0/2  blank

      cy, late by 11d 14h: 4/7
        1(a)  0/2  wrong
        1(b)  2/3  follow-through
        1(c)  2/2  follow-through

      """

    expect output_of("extend bo hw 2026-09-01T00:00:00Z")
      == "hw is due 2026-09-11T00:00:00.000Z for bo\n"
    write_file("marking/submissions.log.dropped", `00000000 {"student":"gus"` + "\n")
    outcome = run_command("grades hw")
    expect outcome.exit_code == 0 and outcome.stderr.contains("submissions.log.dropped")
    expect outcome.stdout == """
      student,grade,out_of,status,penalty
      "Lee, Jo",2.00,7,on time,0
      ann,6.30,7,late,10
      bo,5.00,7,on time,0
      cy,7.00,7,on time,0
      di,,7,waiting,
      ed,7.00,7,on time,0

      """
  })
}

test "an extension can come first, outlasts a correction, and can be taken back" {
  with_department(() => {
    _ = output_of("extend ann hw 2027-03-01T12:00:00Z")
    expect output_of("grades hw") == "student,grade,out_of,status,penalty\n"
    publish(Key { ..sample_key, late_penalty: "10" })
    wait(2h)
    expect submit("ann", "- - -").ends_with(", on time\n")
      and submit("bo", "- - -").contains("late by 1h")
    expect totals()[0] == "ann, on time: 0/6"
    _ = output_of("extend ann hw 2000-01-01T00:00:00Z")
    expect totals()[0].starts_with("ann, late by 1h")
  })
}

test "an extension needs an assignment, and takes just the times that a key does" {
  with_department(() => {
    expect refusal("extend ann other 2027-03-02T00:00:00Z")
      == "marker: there's no assignment other\n"
    for due in ["tomorrow", "2027-03-02", "2027-03-02T00:00:00", "2027-02-30T00:00:00Z", "86400"] {
      expect run_command("extend ann hw {due}").exit_code == 2
      _ = refusal_of(Key { ..sample_key, due })
    }

    expect read_file("marking/extensions.log") is none
    for due in ["0000-01-01T00:00:00+05:00", "9999-12-31T23:59:59-05:00"] {
      publish(Key { ..sample_key, due })
      _ = output_of("extend ann hw {due}")
      expect results() == "nothing has been handed in\n"  // It can be read back.
    }
  })
}

test "a running worker marks the work that extensions bring back, while more is handed in" {
  set_time_limit(120s)
  with_department(() => {
    wait(90m)
    for student in ["ann", "bo"] { _ = submit(student, "10 30 31") }
    wait(1h)
    for student in ["ann", "bo"] { _ = submit(student, "- - -") }
    _worker = start_command("work --checker quick")
    wait(5s)
    simulate(only: [], () => {
      _ = tasks.all(
        () => output_of("extend ann hw 2027-03-01T11:00:00Z"),
        () => output_of("extend bo hw 2027-03-01T11:00:00Z"),
        () => submit("ann", "12 - -"),
        () => output_of("grades hw"),
      )
    })

    wait(1m)
    expect output_of("grades hw").lines()[1..] == ["ann,3.00,6,on time,0", "bo,3.00,6,on time,0"]
  })
}

test "two extensions at the same time are both saved, as if one came after the other" {
  set_time_limit(120s)
  with_saved_folder(late_class, () => {
    publish_penalty()
    other = "extend {each("ann", "bo")} hw 2026-09-11T12:00:00Z"
    check_concurrent("extend bo hw 2026-09-14T00:00:00Z", other, reads: ["results hw"])
  })
}
