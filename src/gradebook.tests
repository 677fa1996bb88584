import ./keys { Part, Problem }

const due = Moment.epoch() + 1h

fn sample_key(late_penalty: Percent) -> AnswerKey {
  parts: List<Part> = [Part { name: "a", marks: 1, answer: "12" }]
  AnswerKey { assignment: "hw", due, late_penalty, problems: [Problem { name: "1", parts }] }
}

// Saves an upload for each of the times, which are from the deadline. Says which of them count.
fn counted_of(arrivals: [Duration], late_penalty: Percent = 0) -> Text {
  var book = Gradebook.new()
  for position, arrival in arrivals {
    answers = Map<Text, Answers>.of_pairs([("1", Answers.of_pairs([("a", "{position}")]))])
    book.receive(Submission { student: "ann", assignment: "hw", arrived: due + arrival, answers })
  }

  book.counted_work("ann", sample_key(late_penalty)).map(work => work.answers["1"]["a"]).join(" ")
}

test "the upload that arrived last counts, whichever was saved last" {
  expect counted_of([]) == ""
  expect counted_of([-6s, -5s, -1s, -2s, -4s, -3s]) == "2"
  expect counted_of([2s, -1s, 1s, -2s]) == "1 0"
}

test "of uploads that arrived at the same instant, the one that was saved last counts" {
  expect counted_of([-1s, -1s, 1s, 1s]) == "1 3"
}

test "work that arrives exactly at the due time is on time" {
  expect counted_of([-1s, 0s, 1us]) == "1 2"
}

test "the last late upload at each penalty counts, and they're listed in order of arrival" {
  arrivals = [49h, 24h, 1h, -1s, 25h, 2400h, 48h]
  expect counted_of(arrivals, late_penalty: 0) == "3 5"
  expect counted_of(arrivals, late_penalty: 10) == "3 1 6 0 5"
  expect counted_of(arrivals, late_penalty: 50) == "3 1 5"
  expect counted_of(arrivals, late_penalty: 100) == "3 5"
}

test "a retry that's saved just after a ruling doesn't undo it" {
  question = Question { expected: "12", given: [], answer: "9^9^9", method: none }
  var book = Gradebook.new()
  book.record(Finding { question, verdict: :undecided("timed out") })
  book.set_verdict(Finding { question, verdict: :wrong })
  book.retry(question)
  expect book.verdicts[question] == :wrong and book.flagged_question(1) == question
}

// Each event takes ten hours, and so does each step of a deadline.
type Event = upload | extend(due_step: Step) | correct(due_step: Step, late_penalty: Rate)
type Step = u8 where it <= 12

table Rate | percent: Percent {
  free     | 0
  mild     | 10
  harsh    | 50
}

fn counted_times(book: Gradebook, key: AnswerKey) -> List<Moment> {
  book.counted_work("ann", key).map(work => work.arrived)
}

test "work is brought back just when an extension or a penalty is seen to make it count" (
  events: [Event; 12],
) {
  var book = Gradebook.new(), key = sample_key(0), brought_back = List<Moment>()
  book.publish(Publication { published: due, key })
  for step, event in events {
    now = due + 10h * step
    before = counted_times(book, key)
    var may_bring_back = false
    match event {
      :upload =>
        book.receive(Submission { student: "ann", assignment: "hw", arrived: now, answers: Map() })
      :extend(due_step) => {
        may_bring_back = true
        extended = due + 10h * due_step
        book.extend(Extension { student: "ann", assignment: "hw", granted: now, due: extended })
      }
      :correct(due_step, rate) => {
        may_bring_back = rate.percent != key.late_penalty
        key = AnswerKey { ..key, due: due + 10h * due_step, late_penalty: rate.percent }
        book.publish(Publication { published: now, key })
      }
    }

    for work in book.counted_work("ann", key) {
      if may_bring_back and not before.has(work.arrived) { brought_back.push(work.arrived) }
      expect book.was_brought_back(work) == brought_back.has(work.arrived)
    }
  }
}
