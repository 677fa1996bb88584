// The marks that `results` lists, and following through from a mistake or from rounding.
import server/scenarios { run_command }
import ../main {
  CheckerLog, Checkers, close, output_of, part_a, part_b, part_c, publish, refusal, results,
  sample_key, sevenths_key, submit, with_department, with_saved_folder, work,
}
import ./handwritten {
  Folder, Follow, Key, Part, flagged, question, right, ruled_right, skipped, upload, value, wrong,
}

with scenarios
with Checkers = CheckerLog {}

test "results list every part, and don't count unchecked ones as lost" {
  with_department(() => {
    expect results() == "nothing has been handed in\n"
    _ = submit("bo", "12 36 37")
    _ = submit("ann", "12 36 -")
    expect results("ann") == """
      ann, on time: 0/6 so far, with 5 still to be decided
        1(a)  ?/2  waiting for a checker
        1(b)  ?/3  waiting for a checker
        1(c)  0/1  blank

      """
    expect results() == results("ann") + "\n" + results("bo")
    expect refusal("results other") == "marker: there's no assignment other\n"
  })
}

test "a mistake that's carried through costs only itself" {
  with_department(() => {
    _ = submit("ann", "10 30 31")
    _ = submit("bo", "12 30 32")
    work()
    expect results() == """
      ann, on time: 3/6
        1(a)  0/2  wrong
        1(b)  2/3  follow-through
        1(c)  1/1  follow-through

      bo, on time: 2/6
        1(a)  2/2  correct
        1(b)  0/3  wrong
        1(c)  0/1  wrong

      """
  })
}

test "a mistake is followed through a part that it leaves close enough to the key" {
  with_department(() => {
    publish(Key { ..sample_key, parts: [part_a, Part { ..part_b, method: "within 3" }, part_c] })
    _ = submit("ann", "13 39 40")
    work()
    expect results() == """
      ann, on time: 4/6
        1(a)  0/2  wrong
        1(b)  3/3  correct
        1(c)  1/1  follow-through

      """
  })
}

test "a second look with no skipped part keeps its verdict, its ruling and its flag's number" {
  b_from_a = question("a/7", "3", close, given: [value("a", "14")])
  c_from_b = question("100*b", "300", close, given: [value("b", "3")])
  folder = Folder {
    keys: [sevenths_key],
    uploads: [upload("ann", "14 3 300")],
    verdicts: [
      wrong(question("12", "14")),
      wrong(question("12/7", "3", close)),
      wrong(question("1200/7", "300", close)),
      flagged(c_from_b, "timed out"),
      flagged(b_from_a, "timed out"),
      ruled_right(c_from_b),
    ],
  }

  with_saved_folder(folder, () => {
    expect results() == """
      ann, on time: 2/7 so far, with 2 still to be decided
        1(a)  0/2  wrong
        1(b)  ?/2  waiting for a teacher (flag 2)
        1(c)  2/3  follow-through

      """
  })
}

test "a mistake is followed through a step that was skipped" {
  folder = Folder {
    keys: [sevenths_key],
    uploads: [upload("ann", "14 - 200")],
    verdicts: [
      wrong(question("12", "14")),
      wrong(question("1200/7", "200", close)),
      wrong(question("100*b", "200", close, given: [value("b", "12/7")])),
    ],
  }

  with_saved_folder(folder, () => {
    expect run_command("work --checker broken --until-idle").stderr.contains("flagged")
    expect output_of("flags") == """
      flag 1: the checker exited with 1
        expected  100*b
        given     a = 14
        given     b = a/7 (skipped)
        method    within 0.01
        answer    200
        from      ann: hw 1(c)

      """
    expect output_of("rule 1 right") == "flag 1: 200 is right for 100*b\n"
    expect results() == """
      ann, on time: 2/7
        1(a)  0/2  wrong
        1(b)  0/2  blank
        1(c)  2/3  follow-through

      """
  })
}

test "rounding that was accepted is followed, and a blank that builds on the key isn't" {
  folder = Folder {
    keys: [sevenths_key],
    uploads: [
      upload("bo", "12 1.71 171"),
      upload("cy", "12 1.71 175"),
      upload("di", "12 12/7 171"),
      upload("ed", "12 1.72 172"),
      upload("fay", "12 - 171"),
    ],
    verdicts: [
      right(question("12", "12")),
      right(question("12/7", "1.71", close)),
      right(question("12/7", "1.72", close)),
      right(question("12/7", "12/7", close)),
      wrong(question("1200/7", "171", close)),
      wrong(question("1200/7", "172", close)),
      wrong(question("1200/7", "175", close)),
      right(question("100*b", "171", close, given: [value("b", "1.71")])),
      wrong(question("100*b", "175", close, given: [value("b", "1.71")])),
    ],
  }

  with_saved_folder(folder, () => {
    expect results() == """
      bo, on time: 6/7
        1(a)  2/2  correct
        1(b)  2/2  correct
        1(c)  2/3  follow-through

      cy, on time: 4/7
        1(a)  2/2  correct
        1(b)  2/2  correct
        1(c)  0/3  wrong

      di, on time: 4/7 so far, with 3 still to be decided
        1(a)  2/2  correct
        1(b)  2/2  correct
        1(c)  ?/3  waiting for a checker

      ed, on time: 4/7 so far, with 3 still to be decided
        1(a)  2/2  correct
        1(b)  2/2  correct
        1(c)  ?/3  waiting for a checker

      fay, on time: 2/7
        1(a)  2/2  correct
        1(b)  0/2  blank
        1(c)  0/3  wrong

      """

    expect run_command("work --checker broken --until-idle").exit_code == 0
    expect results("di").contains("1(c)  ?/3  waiting for a teacher (flag 1)")
    expect results("ed").contains("1(c)  ?/3  waiting for a teacher (flag 2)")
  })
}

// The key's own answers are rounded. `method_for_a` is how 1(a) is compared.
fn rounded_key(method_for_a: Text?) -> Key {
  Key {
    parts: [
      Part { name: "a", marks: 2, answer: "1.71", method: method_for_a },
      Part {
        name: "b",
        marks: 3,
        answer: "171.43",
        method: close,
        follow_through: Follow { uses: "a", formula: "100*a", marks: 2 },
      },
      Part {
        name: "c",
        marks: 3,
        answer: "342.86",
        method: close,
        follow_through: Follow { uses: "b", formula: "2*b", marks: 2 },
      },
    ],
  }
}

test "the key's own rounding is followed, across a skipped step too" {
  folder = Folder {
    keys: [rounded_key(method_for_a: close)],
    uploads: [
      upload("ann", "1.71 171 -"),
      upload("cy", "1.71 175 -"),
      upload("di", "1.71 - 342"),
      upload("ed", "1.71 172 -"),
      upload("fay", "- 171 -"),
    ],
    verdicts: [
      right(question("1.71", "1.71", close)),
      wrong(question("171.43", "171", close)),
      wrong(question("171.43", "172", close)),
      wrong(question("171.43", "175", close)),
      wrong(question("342.86", "342", close)),
      right(question("100*a", "171", close, given: [value("a", "1.71")])),
      wrong(question("100*a", "175", close, given: [value("a", "1.71")])),
      right(question("2*b", "342", close, given: [value("a", "1.71"), skipped("b", "100*a")])),
    ],
  }

  with_saved_folder(folder, () => {
    expect results() == """
      ann, on time: 4/8
        1(a)  2/2  correct
        1(b)  2/3  follow-through
        1(c)  0/3  blank

      cy, on time: 2/8
        1(a)  2/2  correct
        1(b)  0/3  wrong
        1(c)  0/3  blank

      di, on time: 4/8
        1(a)  2/2  correct
        1(b)  0/3  blank
        1(c)  2/3  follow-through

      ed, on time: 2/8 so far, with 3 still to be decided
        1(a)  2/2  correct
        1(b)  ?/3  waiting for a checker
        1(c)  0/3  blank

      fay, on time: 0/8
        1(a)  0/2  blank
        1(b)  0/3  wrong
        1(c)  0/3  blank

      """

    expect output_of("grades hw") == """
      student,grade,out_of,status,penalty
      ann,4.00,8,on time,0
      cy,2.00,8,on time,0
      di,4.00,8,on time,0
      ed,,8,waiting,
      fay,0.00,8,on time,0

      """
  })
}

test "the key's own text isn't followed in a part that has no method" {
  folder = Folder {
    keys: [rounded_key(method_for_a: none)],
    uploads: [upload("ann", "1.71 171 -")],
    verdicts: [right(question("1.71", "1.71")), wrong(question("171.43", "171", close))],
  }

  with_saved_folder(folder, () => {
    expect results() == """
      ann, on time: 2/8
        1(a)  2/2  correct
        1(b)  0/3  wrong
        1(c)  0/3  blank

      """
  })
}
