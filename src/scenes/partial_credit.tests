// A part's list of known slips, and the marks that they earn.
import json
import server/scenarios { CommandResult, read_file, run_command, start_command, wait }
import ../main {
  CheckerLog, Checkers, output_of, part_a, part_b, part_c, publish, refusal_of, results, sample_key,
  submit, with_department, with_saved_folder, work,
}
import ./handwritten { Folder, Follow, Key, Part, flagged, question, right, upload, value, wrong }

with scenarios
with Checkers = CheckerLog {}

// Each list is the part's `partial_credit`, as it's written in the key.
fn key_with_lists(for_a: Text?, for_b: Text? = none) -> Key {
  for_full_marks = Follow { uses: "a", formula: "3*a" }
  Key {
    late_penalty: "10",
    parts: [
      Part { ..part_a, partial_credit: for_a },
      Part { ..part_b, follow_through: for_full_marks, partial_credit: for_b },
    ],
  }
}

// This folder is from before there was partial credit, and most of the class slipped.
const slipping_class = Folder {
  keys: [key_with_lists(none)],
  uploads: [
    upload("ann", "-12 36"),
    upload("bo", "12 15"),
    upload("cy", "-12.0 -"),
    upload("di", "x=-12 36"),
    upload("fay", "12.0 36"),
    upload("ed", "-12 36", arrived: "2026-09-11T05:00:00.000Z"),
  ],
  verdicts: [
    wrong(question("12", "-12")),
    right(question("36", "36")),
    right(question("12", "12")),
    wrong(question("36", "15")),
    wrong(question("12", "-12.0")),
    flagged(question("12", "x=-12"), "the checker exited with 1"),
    right(question("12", "12.0")),
  ],
}

test "listed marks are from 1 to the part's, and a listed answer has no space around it" {
  with_saved_folder(slipping_class, () => {
    for list in ["\{}", `{"-12": 1}`, `{"x = -12": 2, "12": 1}`] { publish(key_with_lists(list)) }

    saved = read_file("marking/keys.log")
    var entries: List<Text> = [`"-12": 1, "-12": 2`, `"-12": 1, "21": 3`]
    for marks in ["0", "3", "-1", "1.5", `"1"`, "null", "1e400", "9".repeat(30)[..]] {
      entries.push(`"-12": ` + marks)
    }

    for answer in ["", " ", "\u{a0}", " -12", "-12 ", "-12\t", "\n-12", "7 ".repeat(5000)[..]] {
      entries.push("{json.quote(answer)}: 1")
    }

    for list in entries.map(entry => "\{{entry}}") + ["null", "1", `["-12"]`] {
      expect refusal_of(key_with_lists(list)).contains("partial_credit")
      expect read_file("marking/keys.log") == saved
    }
  })
}

test "a listed slip earns its marks in work that's already handed in, by the current list" {
  with_saved_folder(slipping_class, () => {
    listed = key_with_lists(`{"-12": 1, "x=-12": 1, "12.0": 1}`, `{"15": 2}`).json()
    expect run_command("publish -", input: listed)
      == CommandResult { stdout: "published hw, due 2026-09-11T00:00:00.000Z\n" }
    expect results() == """
      ann, on time: 4/5
        1(a)  1/2  partial credit
        1(b)  3/3  correct

      bo, on time: 4/5
        1(a)  2/2  correct
        1(b)  2/3  partial credit

      cy, on time: 0/5
        1(a)  0/2  wrong
        1(b)  0/3  blank

      di, on time: 3/5 so far, with 2 still to be decided
        1(a)  ?/2  waiting for a teacher (flag 1)
        1(b)  3/3  correct

      ed, late by 5h: 4/5
        1(a)  1/2  partial credit
        1(b)  3/3  correct

      fay, on time: 5/5
        1(a)  2/2  correct
        1(b)  3/3  correct

      """

    expect output_of("rule 1 wrong") == "flag 1: x=-12 is wrong for 12\n"
    for list in [`{"-12": 3}`, `{" -12": 1}`] {
      expect refusal_of(key_with_lists(list)).contains("partial_credit")
    }

    expect output_of("grades hw") == """
      student,grade,out_of,status,penalty
      ann,4.00,5,on time,0
      bo,4.00,5,on time,0
      cy,0.00,5,on time,0
      di,4.00,5,on time,0
      ed,3.60,5,late,10
      fay,5.00,5,on time,0

      """

    publish(key_with_lists(`{"-12.0": 2}`, "\{}"))
    expect output_of("grades hw") == """
      student,grade,out_of,status,penalty
      ann,3.00,5,on time,0
      bo,2.00,5,on time,0
      cy,2.00,5,on time,0
      di,3.00,5,on time,0
      ed,2.70,5,late,10
      fay,5.00,5,on time,0

      """
  })
}

test "a listed answer that may follow from a mistake earns the larger mark, and waits if it must" {
  listed_b = Part { ..part_b, partial_credit: `{"42":1,"45":3,"48":1}` }
  folder = Folder {
    keys: [Key { late_penalty: "10", parts: [part_a, listed_b] }],
    uploads: [
      upload("ann", "14 42"),
      upload("bo", "15 45"),
      upload("cy", "16 48"),
      upload("di", "13 42"),
    ],
    verdicts: [
      wrong(question("12", "13")),
      wrong(question("12", "14")),
      wrong(question("12", "15")),
      wrong(question("12", "16")),
      wrong(question("36", "42")),
      wrong(question("36", "45")),
      wrong(question("36", "48")),
      right(question("3*a", "42", given: [value("a", "14")])),
      wrong(question("3*a", "42", given: [value("a", "13")])),
    ],
  }

  with_saved_folder(folder, () => {
    expect results() == """
      ann, on time: 2/5
        1(a)  0/2  wrong
        1(b)  2/3  follow-through

      bo, on time: 3/5
        1(a)  0/2  wrong
        1(b)  3/3  partial credit

      cy, on time: 0/5 so far, with 3 still to be decided
        1(a)  0/2  wrong
        1(b)  ?/3  waiting for a checker

      di, on time: 1/5
        1(a)  0/2  wrong
        1(b)  1/3  partial credit

      """
  })
}

// The sample key, with the answer 30? listed for b, whose follow-through is worth 2.
fn key_listing_b(marks: Int) -> Key {
  listed_b = Part { ..part_b, partial_credit: "\{\"30?\": {marks}}" }
  Key { ..sample_key, parts: [part_a, listed_b, part_c] }
}

test "a list closes a flag that can't change the mark, and a correction opens the same one" {
  with_department(() => {
    _ = submit("ann", "10 30? -")
    work()
    _ = output_of("rule 1 wrong")
    work()
    (shown, asked) = (output_of("flags"), Checkers.answers())

    publish(key_listing_b(2))
    expect results().contains("1(b)  2/3  partial credit")
    expect output_of("flags") == "nothing is flagged\n"

    publish(key_listing_b(1))
    work()
    expect results().contains("1(b)  ?/3  waiting for a teacher (flag 2)")
    expect output_of("flags") == shown and Checkers.answers() == asked
    _ = output_of("rule 2 right")
    expect results().contains("1(b)  2/3  follow-through")
    _ = output_of("rule 2 wrong")
    expect results().contains("1(b)  1/3  partial credit")
  })
}

test "a running worker makes the second look that a list had saved it, once the list is removed" {
  with_department(() => {
    publish(key_listing_b(2))
    _ = submit("ann", "10 30? -")
    _worker = start_command("work --checker quick")
    wait(1m)
    expect results().contains("1(b)  2/3  partial credit") and Checkers.answers() == "10 30?"
    publish(sample_key)
    wait(1m)
    expect results().contains("1(b)  2/3  follow-through") and Checkers.answers() == "10 30? 30?"
  })
}
