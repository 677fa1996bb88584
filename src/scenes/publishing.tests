// Publishing a key, and correcting it.
import tasks
import server/scenarios { check_concurrent, read_file, run_command, write_file }
import ../main {
  CheckerLog, Checkers, output_of, part_a, part_b, part_c, publish, refusal, refusal_of, sample_key,
  submit, totals, with_department, work,
}
import ./handwritten { Key, Part }

with scenarios
with Checkers = CheckerLog {}

test "a bad key is refused, with the reason" {
  with_department(() => {
    misspelled = sample_key.json().replace("follow_through", "follow")
    expect refusal("publish -", misspelled).contains("key is invalid")
    expect refusal("publish missing.json").contains("no such file")
  })
}

test "a late penalty is a whole number from 0 to 100" {
  with_department(() => {
    for penalty in ["0", "100"] { publish(Key { ..sample_key, late_penalty: penalty }) }
    for penalty in ["101", "-1", "2.5", `"10"`, "null", "true", "[]", "1e400", "9".repeat(30)[..]] {
      expect refusal_of(Key { ..sample_key, late_penalty: penalty }).contains("late_penalty")
    }
  })
}

test "a correction that loses parts is refused, unless it's meant to" {
  with_department(() => {
    _ = submit("ann", "12 36 -")
    work()
    saved = read_file("marking/keys.log")
    renamed = Key { ..sample_key, problem: "Q1" }
    complaint = refusal_of(renamed)
    expect complaint.contains("1(a), 1(b), 1(c)") and complaint.contains("--drop-parts")

    // Nobody has answered 1(c).
    without_c = Key { ..sample_key, parts: [part_a, part_b, Part { ..part_c, name: "d" }] }
    complaint_about_c = refusal_of(without_c)
    expect complaint_about_c.contains("1(c)") and not complaint_about_c.contains("1(b)")
    expect read_file("marking/keys.log") == saved and totals() == ["ann, on time: 5/6"]

    write_file("renamed.json", renamed.json())
    expect output_of("publish renamed.json --drop-parts")
      == "published hw, due 2027-03-01T10:00:00.000Z\n"
    expect totals() == ["ann, on time: 0/6"]
    publish(renamed)  // It's only compared with the current key.
  })
}

fn key_with_parts(names: Str) -> Key {
  Key { ..sample_key, parts: names.words().map(name => Part { name, marks: 1, answer: "1" }) }
}

test "adding or reordering parts needs no option, and nor does another assignment" {
  with_department(() => {
    publish(key_with_parts("c d a b"))
    publish(Key { ..key_with_parts("z"), assignment: "quiz" })
  })
}

test "of two corrections that each add a part at the same time, one is refused" {
  set_time_limit(120s)
  with_department(() => {
    write_file("d.json", key_with_parts("a b c d").json())
    write_file("e.json", key_with_parts("a b c e").json())
    outcomes =
      simulate(only: [], () => tasks.map(["d", "e"], name => run_command("publish {name}.json")))
    expect outcomes.map(outcome => outcome.exit_code).sorted() == [0, 1]
  })
}

test "a correction is compared with one that drops parts at the same time" {
  set_time_limit(120s)
  with_department(() => {
    _ = submit("ann", "12 36 37")
    write_file("d.json", key_with_parts("a b c d").json())
    write_file("e.json", key_with_parts("a e").json())
    check_concurrent("publish d.json", "publish e.json --drop-parts", reads: ["results hw"])
  })
}
