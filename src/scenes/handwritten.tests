// Keys and folders for the scenes, with their JSON written out by hand. Nothing here may use the
// program's own types or its encoder, since these folders are what shows that old ones still open.
import crc
import server/scenarios { write_file }

// Each journal has a line for each item, in order. Any item but a key is its line's JSON.
pub data Folder {
  keys: List<Key>,
  uploads: List<Text>,
  extensions: List<Text> = [],  // With none, there's no such journal, as in an older folder.
  verdicts: List<Text>,
}

// A key that has one problem. `late_penalty` and `partial_credit` are JSON, so that a test can give
// a bad one.
pub data Key {
  assignment: Text = "hw",
  due: Text = "2026-09-11T00:00:00.000Z",
  late_penalty: Text? = none,
  problem: Text = "1",
  parts: List<Part>,
}

pub data Part {
  name: Text,
  marks: Int,
  answer: Text,
  method: Text? = none,
  follow_through: Follow? = none,
  partial_credit: Text? = none,
}

pub data Follow { uses: Text, formula: Text, marks: Int? = none }

pub fn Folder.write(self) {
  write_journal("keys.log", @keys.map(publication))
  write_journal("submissions.log", @uploads)
  if not @extensions.is_empty() { write_journal("extensions.log", @extensions) }
  write_journal("verdicts.log", @verdicts)
}

fn write_journal(name: Str, records: [Text]) {
  write_file("marking/{name}", records.map(line_for).join(""))
}

fn line_for(record: Text) -> Text { "{Int(crc.crc32(0, record)).hex(8)} {record}\n" }

fn publication(key: Key) -> Text {
  object([("published", quoted("2026-09-01T09:00:00.000Z")), ("key", key.json())])
}

pub fn Key.json(self) -> Text {
  problem = object([("name", quoted(@problem)), ("parts", array(@parts.map(part => part.json())))])
  object([
    ("assignment", quoted(@assignment)),
    ("due", quoted(@due)),
    ("late_penalty", @late_penalty),
    ("problems", array([problem])),
  ])
}

fn Part.json(self) -> Text {
  object([
    ("name", quoted(@name)),
    ("marks", "{@marks}"),
    ("answer", quoted(@answer)),
    ("method", @method.map(method => quoted(method))),
    ("follow_through", @follow_through?.json()),
    ("partial_credit", @partial_credit),
  ])
}

fn Follow.json(self) -> Text {
  object([
    ("uses", array([quoted(@uses)])),
    ("formula", quoted(@formula)),
    ("marks", @marks.map(marks => "{marks}")),
  ])
}

// `written` is the answers to a, b and c, as in "12 - 37", where a dash is a blank part. Unless it
// says otherwise, the work arrived four hours before a key's usual deadline.
pub fn upload(student: Str, written: Str, arrived: Str = "2026-09-10T20:00:00.000Z") -> Text {
  var answers = List<(Str, Text?)>()
  for index, word in written.words().list() {
    if word != "-" { answers.push((["a", "b", "c"][index], quoted(word))) }
  }

  object([
    ("student", quoted(student)),
    ("assignment", quoted("hw")),
    ("arrived", quoted(arrived)),
    ("answers", object([("1", object(answers))])),
  ])
}

pub fn extension(student: Str, due: Str) -> Text {
  object([
    ("student", quoted(student)),
    ("assignment", quoted("hw")),
    ("granted", quoted("2026-09-09T09:00:00.000Z")),
    ("due", quoted(due)),
  ])
}

pub fn question(expected: Str, answer: Str, method: Str? = none, given: [Text] = []) -> Text {
  object([
    ("expected", quoted(expected)),
    ("given", array(given)),
    ("answer", quoted(answer)),
    ("method", method.map(quoted)),
  ])
}

// These two are what a question can be given.
pub fn value(part: Str, text: Str) -> Text {
  object([("part", quoted(part)), ("value", quoted(text))])
}

pub fn skipped(part: Str, formula: Str) -> Text {
  object([("part", quoted(part)), ("formula", quoted(formula))])
}

// These four are the lines of verdicts.log. All but the last are a checker's.
pub fn right(asked: Str) -> Text { checked(asked, quoted("right")) }
pub fn wrong(asked: Str) -> Text { checked(asked, quoted("wrong")) }

pub fn flagged(asked: Str, reason: Str) -> Text {
  checked(asked, object([("undecided", quoted(reason))]))
}

pub fn ruled_right(asked: Str) -> Text { object([("ruled", finding(asked, quoted("right")))]) }

fn checked(asked: Str, verdict: Str) -> Text {
  object([("checked", array([finding(asked, verdict)]))])
}

fn finding(asked: Str, verdict: Str) -> Text { object([("question", asked), ("verdict", verdict)]) }

// Leaves out the fields that are none.
fn object(fields: [(Str, Text?)]) -> Text {
  "\{" + fields.filter_map(((name, json)) => "{quoted(name)}:{try json}").join(",") + "}"
}

fn array(items: [Text]) -> Text { "[{items.join(",")}]" }

// No scene's text needs an escape.
fn quoted(text: Str) -> Text { "\"{text}\"" }

test "the lines are those that earlier versions wrote" {
  follow_through = Follow { uses: "a", formula: "3*a", marks: 2 }
  key = Key {
    late_penalty: "10",
    parts: [
      Part { name: "a", marks: 2, answer: "12" },
      Part { name: "b", marks: 3, answer: "36", follow_through },
    ],
  }

  expect line_for(publication(key))
    == `fe002f25 {"published":"2026-09-01T09:00:00.000Z","key":{"assignment":"hw",`
      + `"due":"2026-09-11T00:00:00.000Z","late_penalty":10,"problems":[{"name":"1","parts":[`
      + `{"name":"a","marks":2,"answer":"12"},{"name":"b","marks":3,"answer":"36",`
      + `"follow_through":{"uses":["a"],"formula":"3*a","marks":2}}]}]}}`
      + "\n"
  expect line_for(upload("ann", "14 42"))
    == `7ee8a641 {"student":"ann","assignment":"hw","arrived":"2026-09-10T20:00:00.000Z",`
      + `"answers":{"1":{"a":"14","b":"42"}}}`
      + "\n"
  expect line_for(right(question("3*a", "42", given: [value("a", "14")])))
    == `56564d3e {"checked":[{"question":{"expected":"3*a","given":[{"part":"a","value":"14"}],`
      + `"answer":"42"},"verdict":"right"}]}`
      + "\n"
}
