import json

fn key_with(problems: Str) -> Text {
  `{"assignment": "hw", "due": "2027-03-01T17:00:00-05:00", "problems": [` + problems + "]}"
}

fn key_with_parts(parts: [Str]) -> Text {
  key_with(`{"name": "1", "parts": [` + parts.join(",") + "]}")
}

fn complaint_about(key: Str) -> Text {
  _ = json.decode_strict<AnswerKey>(key) catch e { return "{e}" }
  "none"
}

const part_a = `{"name": "a", "marks": 2, "answer": "12"}`

fn part_b(follow_through: Str) -> Text {
  `{"name": "b", "marks": 3, "answer": "36", "follow_through": ` + follow_through + "}"
}

test "a due time may be in any time zone" {
  expect "{json.decode_strict<AnswerKey>(key_with_parts([part_a])).due}"
    == "2027-03-01T22:00:00.000Z"
}

test "following through earns the full marks, unless the key says otherwise" {
  full = json.decode_strict<Part>(part_b(`{"uses": ["a"], "formula": "3*a"}`))
  fewer = json.decode_strict<Part>(part_b(`{"uses": ["a"], "formula": "3*a", "marks": 1}`))
  expect full.follow_through_marks() == 3 and fewer.follow_through_marks() == 1
}

test "an empty list for partial credit is the same as none" {
  listless = json.decode_strict<Part>(part_a)
  expect json.decode_strict<Part>(part_a.replace("}", `, "partial_credit": {}}`)) == listless
}

test "a part can only build on an earlier one" {
  uses_a = part_b(`{"uses": ["a"], "formula": "3*a"}`)
  expect complaint_about(key_with_parts([part_a, uses_a])) == "none"
  expect complaint_about(key_with_parts([uses_a, part_a])).contains("an earlier part")

  uses_other = part_b(`{"uses": ["a", "` + each("b", "z") + `"], "formula": "3*a"}`)
  expect complaint_about(key_with_parts([part_a, uses_other])).contains("an earlier part")
}

test "a key that makes no sense is refused" {
  problem = `{"name": "1", "parts": [` + part_a + "]}"
  too_generous = part_b(`{"uses": ["a"], "formula": "3*a", "marks": 4}`)
  uses_nothing = part_b(`{"uses": [], "formula": "3*a"}`)
  expect complaint_about(key_with("")).contains("at least one problem")
  expect complaint_about(key_with("{problem},{problem}")).contains("two problems")
  expect complaint_about(key_with_parts([])).contains("at least one part")
  expect complaint_about(key_with_parts([part_a, part_a])).contains("two parts")
  expect complaint_about(key_with_parts([part_a, too_generous])).contains("more for following")
  expect complaint_about(key_with_parts([part_a, uses_nothing])).contains("at least one earlier")
  expect complaint_about(key_with_parts([part_a.replace("12", " ")])).contains("blank")
  expect complaint_about(key_with_parts([part_a.replace(": 2", ": -2")])).contains("marks")
}
