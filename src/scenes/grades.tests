// One grade for each student, after late penalties, and rosters.
import server/scenarios { run_command, write_file }
import ../main {
  CheckerLog, Checkers, output_of, part_a, part_b, publish, refusal, with_department,
  with_saved_folder,
}
import ./handwritten { Folder, Follow, Key, Part, flagged, question, right, upload, value, wrong }

with scenarios
with Checkers = CheckerLog {}

const doubles_key = Key {
  parts: [
    part_a,
    part_b,
    Part {
      name: "c",
      marks: 2,
      answer: "72",
      follow_through: Follow { uses: "b", formula: "2*b" },
    },
  ],
}

// This folder is from before there were penalties, and some of the class were late.
pub const late_class = Folder {
  keys: [doubles_key],
  uploads: [
    upload("ann", "14 42 84"),
    upload("bo", "12 36 -"),
    upload("di", "x=12 36 72"),
    upload("ed", "12 36 72"),
    upload("Lee, Jo", "12 - -", arrived: "2026-09-11T00:00:00.000Z"),
    upload("ed", "x=12 36 72", arrived: "2026-09-11T08:00:00.000Z"),
    upload("cy", "12 36 72", arrived: "2026-09-11T10:00:00.000Z"),
    upload("cy", "12 36 -", arrived: "2026-09-11T20:00:00.000Z"),
    upload("ann", "12 36 72", arrived: "2026-09-12T00:00:00.000Z"),
    upload("bo", "12 36 72", arrived: "2026-09-13T00:00:01.000Z"),
    upload("cy", "14 42 84", arrived: "2026-09-23T00:00:00.000Z"),
  ],
  verdicts: [
    right(question("12", "12")),
    right(question("36", "36")),
    right(question("72", "72")),
    wrong(question("12", "14")),
    wrong(question("36", "42")),
    wrong(question("72", "84")),
    right(question("3*a", "42", given: [value("a", "14")])),
    right(question("2*b", "84", given: [value("b", "42")])),
    flagged(question("12", "x=12"), "the checker exited with 1"),
  ],
}

pub fn publish_penalty() { publish(Key { ..doubles_key, late_penalty: "10" }) }

test "each student gets one grade, by the current key's penalty" {
  with_saved_folder(late_class, () => {
    expect output_of("grades hw") == """
      student,grade,out_of,status,penalty
      "Lee, Jo",2.00,7,on time,0
      ann,7.00,7,late,0
      bo,7.00,7,late,0
      cy,4.00,7,late,0
      di,,7,waiting,
      ed,7.00,7,on time,0

      """

    publish_penalty()
    expect output_of("grades hw") == """
      student,grade,out_of,status,penalty
      "Lee, Jo",2.00,7,on time,0
      ann,6.30,7,late,10
      bo,5.00,7,on time,0
      cy,4.50,7,late,10
      di,,7,waiting,
      ed,7.00,7,on time,0

      """
    expect refusal("grades other") == "marker: there's no assignment other\n"
  })
}

test "a roster adds a row for each student who has handed in nothing" {
  with_saved_folder(late_class, () => {
    publish_penalty()
    roster = "fay\nann\n\n  dan \nfay\nbo\n"
    write_file("class.txt", roster)
    printed = output_of("grades hw --roster class.txt")
    expect printed == """
      student,grade,out_of,status,penalty
      "Lee, Jo",2.00,7,on time,0
      ann,6.30,7,late,10
      bo,5.00,7,on time,0
      cy,4.50,7,late,10
      dan,,7,missing,
      di,,7,waiting,
      ed,7.00,7,on time,0
      fay,,7,missing,

      """
    expect run_command("grades hw --roster -", input: roster).stdout == printed
  })
}

test "a roster that can't be read gives no CSV" {
  with_department(() => {
    write_file("latin1.txt", concat(["Zo", [0xeb]]))
    expect refusal("grades hw --roster latin1.txt").contains("UTF-8")
    expect refusal("grades hw --roster absent.txt").contains("absent.txt")
    expect refusal("grades hw --roster marking").contains("marking")
  })
}
