// Plays generated evenings through the coordinator, with checks that finish in any order, and
// compares the marks with a plain model of the brief.
import ./keys { AnswerKey, FollowThrough, Part, Problem }
import ./marking { Answers, Verdict }
import ./pretend_checker
import ./records { Publication, Submission }

type Student = ann | bo | cy

// A checker times out on an answer of 3. Part b is a + 1, and c is a + b.
type Value = Int where 0 <= it <= 3
const too_hard = 3

data Written { a: Value?, b: Value?, c: Value? }
data Scheme { a: Value, b: Value, c: Value, due_step: u8 }

type Step = submit(Student, Written) | publish(Scheme) | finish(u8) | restart

fn time_of(step: Int) -> Moment { Moment.epoch() + 1m * step }

fn key_for(scheme: Scheme) -> AnswerKey {
  from_a = FollowThrough { uses: ["a"], formula: "a+1", marks: 2 }
  from_both = FollowThrough { uses: ["a", "b"], formula: "a+b" }
  parts: List<Part> = [
    Part { name: "a", marks: 1, answer: "{scheme.a}" },
    Part { name: "b", marks: 3, answer: "{scheme.b}", follow_through: from_a },
    Part { name: "c", marks: 5, answer: "{scheme.c}", follow_through: from_both },
  ]
  AnswerKey {
    assignment: "hw",
    due: time_of(scheme.due_step),
    problems: [Problem { name: "1", parts }],
  }
}

fn submission_for(student: Student, written: Written, step: Int) -> Submission {
  var by_part = Answers()
  for (part, value) in [("a", written.a), ("b", written.b), ("c", written.c)] {
    if value is some(number) { by_part[part] = "{number}" }
  }

  answers = Map<Text, Answers>.of_pairs([("1", by_part)])
  Submission { student: student.name, assignment: "hw", arrived: time_of(step), answers }
}

// `earlier` has the student's value and the key's, for each part that this one builds on.
fn model_marks(
  answer: Value?,
  right: Value,
  earlier: [(Value?, Value)],
  own: Int,
  worth: (Int, Int),
) -> Int? {
  if answer is none { return 0 }
  if answer == too_hard { return none }
  if answer == right { return worth.0 }
  if earlier.any(((value, key)) => value is some(number) and number != key and number != too_hard) {
    return if answer == own { worth.1 } else { 0 }
  }

  if earlier.any(((value, _)) => value == too_hard) { none } else { 0 }
}

fn model_sheet(written: Written, scheme: Scheme) -> List<Int?> {
  a = written.a else scheme.a
  b = written.b else if a == scheme.a { scheme.b } else { a + 1 }
  [
    model_marks(written.a, scheme.a, [], 0, (1, 0)),
    model_marks(written.b, scheme.b, [(written.a, scheme.a)], a + 1, (3, 2)),
    model_marks(written.c, scheme.c, [(written.a, scheme.a), (written.b, scheme.b)], a + b, (5, 5)),
  ]
}

const pool_size = 2
const no_news = News { publications: [], submissions: [], extensions: [], decisions: [] }

// `saved` stands for the journals, and `running` for the checkers.
type Evening {
  coordinator: Coordinator = Coordinator.new(pool_size),
  saved: News = no_news,
  running: List<Question> = [],
}

fn Evening.save(edit self, news: News, finished: [Finding] = []) {
  @saved.publications += news.publications
  @saved.submissions += news.submissions
  @saved.decisions += news.decisions
  @coordinator.catch_up(news, finished)
}

fn Evening.publish(edit self, scheme: Scheme, step: Int) {
  publication = Publication { published: time_of(step), key: key_for(scheme) }
  @save(News { ..no_news, publications: [publication] })
}

fn Evening.fill_pool(edit self) {
  while @coordinator.start_next() is some(question) {
    expect not @running.has(question)
    @running.push(question)
  }

  expect @running.size <= pool_size
}

fn Evening.finish(edit self, choice: Int) {
  question = @running.remove(choice % @running.size)
  times_out = question.answer == "{too_hard}"
  verdict: Verdict = if times_out {
    :undecided("timed out")
  } else {
    pretend_checker.verdict_on(question)
  }

  finding = Finding { question, verdict }
  @save(News { ..no_news, decisions: [:checked([finding])] }, finished: [finding])
}

fn Evening.restart(edit self) {
  self = Evening { saved: @saved }
  @coordinator.catch_up(@saved, [])
}

test "whatever the order of events, the marks are the model's" (first: Scheme, steps: List<Step>) {
  var evening = Evening {}, scheme = first, handed_in = List<(Student, Written, Int)>()
  evening.publish(scheme, 0)
  for number, step in steps {
    match step {
      :submit(student, written) => {
        handed_in.push((student, written, number))
        evening.save(News { ..no_news, submissions: [submission_for(student, written, number)] })
      }
      :publish(corrected) => {
        scheme = corrected
        evening.publish(scheme, number)
      }
      :finish(choice) => if not evening.running.is_empty() { evening.finish(choice) }
      :restart => evening.restart()
    }

    evening.fill_pool()
  }

  while not evening.running.is_empty() {
    evening.finish(0)
    evening.fill_pool()
  }

  expect evening.coordinator.is_idle()
  book = evening.coordinator.book
  key = book.key("hw") else panic("it has been published")
  for student in Student.all {
    var expected = List<List<Int?>>()
    for is_late in [false, true] {
      last =
        handed_in.last_where(((who, _, at)) => who == student and (at > scheme.due_step) == is_late)
      if last is some((_, written, _)) { expected.push(model_sheet(written, scheme)) }
    }

    actual = book.counted_work(student.name, key).map(submission => {
      book.mark(submission, key).map(marked => marked.marks.map(marks => Int(marks)))
    })

    expect actual == expected
  }
}
