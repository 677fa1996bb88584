import tasks
import ./keys { AnswerKey, Part, Percent, Problem }
import ./records { Extension, Finding, Publication, Submission }

const part_names = ["a", "b", "c", "d"]

type Rig { book: Gradebook, dispatcher: Dispatcher }

fn Rig.new(pool_size: PoolSize) -> Rig {
  var rig = Rig { book: Gradebook.new(), dispatcher: Dispatcher.new(pool_size) }
  rig.publish("first")
  rig
}

fn Rig.publish(edit self, answer: Str) {
  _ = tasks.sleep(1s)
  parts = part_names.map(name => Part { name, marks: 1, answer })
  key = AnswerKey {
    assignment: "hw",
    due: Clock.now() + 1h,
    problems: [Problem { name: "1", parts }],
  }

  @book.publish(Publication { published: Clock.now(), key })
  for student in @book.students() { @dispatcher.enqueue(@book, student) }
}

fn Rig.set_terms(edit self, due: Moment, late_penalty: Percent) {
  _ = tasks.sleep(1s)
  key = @book.key("hw") else panic("it has been published")
  @book.publish(Publication { published: Clock.now(), key: AnswerKey { ..key, due, late_penalty } })
  for student in @book.students() { @dispatcher.enqueue(@book, student) }
}

fn Rig.extend(edit self, student: Str, due: Moment) {
  _ = tasks.sleep(1s)
  @book.extend(Extension { student, assignment: "hw", granted: Clock.now(), due })
  @dispatcher.enqueue(@book, student)
}

// Each word is the answer to one part.
fn Rig.submit(edit self, student: Str, written: Str) {
  _ = tasks.sleep(1s)
  var by_part = Map<Text, Text>()
  for index, word in written.words().list() { by_part[part_names[index]] = word }
  answers = Map<Text, Map<Text, Text>>.of_pairs([("1", by_part)])
  @book.receive(Submission { student, assignment: "hw", arrived: Clock.now(), answers })
  @dispatcher.enqueue(@book, student)
}

fn Rig.start_all(edit self) -> List<Question> {
  var started = List<Question>()
  while @dispatcher.start_next(@book) is some(question) { started.push(question) }
  started
}

fn Rig.finish(edit self, question: Question) {
  @book.record(Finding { question, verdict: :wrong })
  @dispatcher.finish(@book, question)
}

// Returns the answers in the order that they were checked.
fn Rig.drain(edit self) -> Text {
  var order = List<Text>()
  while @dispatcher.start_next(@book) is some(question) {
    order.push(question.answer)
    @finish(question)
  }

  expect @dispatcher.is_idle()
  order.join(" ")
}

test "students take turns, one question at a time" {
  var rig = Rig.new(1)
  rig.submit("ann", "a1 a2 a3")
  rig.submit("bo", "b1")
  rig.submit("cy", "c1 c2")
  expect rig.drain() == "a1 b1 c1 a2 c2 a3"
}

test "resubmitting neither gains nor loses a place, and replaced work isn't checked" {
  var rig = Rig.new(1)
  rig.submit("ann", "old1 old2")
  rig.submit("bo", "b1 b2")
  for _ in 0..5 { rig.submit("ann", "a1 a2") }
  expect rig.drain() == "a1 b1 a2 b2"
}

test "the pool is filled but not exceeded, and nobody holds two checkers" {
  var rig = Rig.new(2)
  rig.submit("ann", "a1 a2")
  first = rig.start_all()
  rig.submit("ann", "a3 a4")
  rig.submit("bo", "b1")
  rig.submit("cy", "c1")
  expect first.map(question => question.answer) == ["a1"]
  expect rig.start_all().map(question => question.answer) == ["b1"]
  rig.finish(first[0])
  expect rig.start_all().map(question => question.answer) == ["c1"]
}

test "an answer that several students give is checked once" {
  var rig = Rig.new(4)
  rig.submit("ann", "same a2")
  rig.submit("bo", "same")
  rig.submit("cy", "same c2")
  started = rig.start_all()
  expect started.map(question => question.answer) == ["same", "c2"]
  for question in started { rig.finish(question) }
  expect rig.drain() == "a2"
}

test "remarking gives way to new work, but gets every fourth turn" {
  var rig = Rig.new(1)
  rig.submit("ann", "a1 a2 a3 a4")
  _ = rig.drain()
  rig.publish("second")
  rig.submit("bo", "b1 b2 b3 b4")
  rig.submit("cy", "c1 c2 c3")
  expect rig.drain() == "a1 b1 c1 b2 a2 c2 b3 c3 a3 b4 a4"
}

test "remarking takes one checker while new work waits, and every spare one" {
  var rig = Rig.new(7)
  for number in 1..=4 { rig.submit("old{number}", "o{number}") }
  _ = rig.drain()
  rig.publish("second")
  for number in 1..=5 { rig.submit("new{number}", "n{number}") }
  expect rig.start_all().map(question => question.answer).join(" ") == "o1 n1 n2 n3 n4 n5 o2"
}

test "work that has never been marked keeps its place when the key is corrected" {
  var rig = Rig.new(1)
  rig.submit("ann", "a1 a2")
  rig.publish("second")
  rig.submit("bo", "b1 b2")
  expect rig.drain() == "a1 b1 a2 b2"
}

test "a key that's corrected during a check doesn't lose the student" {
  var rig = Rig.new(1)
  rig.submit("ann", "a1")
  started = rig.start_all()
  rig.publish("second")
  rig.finish(started[0])
  expect rig.start_all().map(question => question.expected) == ["second"]
}

test "a student whose work becomes old while they wait is moved to the other line" {
  var rig = Rig.new(1)
  rig.submit("ann", "same")
  rig.submit("bo", "same")
  started = rig.start_all()
  rig.publish("second")
  rig.submit("ann", "a1")
  rig.finish(started[0])
  expect rig.drain() == "a1 same"
}

test "work that an extension or a changed penalty brings back is remarking" {
  var rig = Rig.new(1)
  due = Clock.now()
  rig.set_terms(due, late_penalty: 0)
  rig.submit("ann", "a1 a2 a3")
  _ = tasks.sleep(24h)
  rig.submit("ann", "later")
  expect rig.drain() == "later"
  if each(true, false) { rig.extend("ann", due + 1h) } else { rig.set_terms(due, late_penalty: 10) }
  rig.submit("bo", "b1 b2 b3 b4")
  expect rig.drain() == "b1 b2 a1 b3 b4 a2 a3"
}

test "work that counted all along keeps its place when the student gets an extension" {
  var rig = Rig.new(1)
  rig.set_terms(Clock.now(), late_penalty: 0)
  rig.submit("ann", "a1 a2")
  rig.extend("ann", Clock.now())
  rig.submit("ann", "a3")
  rig.submit("bo", "b1 b2 b3")
  expect rig.drain() == "a1 b1 a2 b2 a3 b3"
}
