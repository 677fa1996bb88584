// What teachers and students read.
import error
import printf
import unicode
import ./gradebook { Gradebook, MarkedPart }
import ./keys { AnswerKey, Name }
import ./records { Submission }

// Lists the marks for every part, for one student or else for all who have handed in.
pub fn results(book: Gradebook, assignment: Name, student: Name?) -> Text {
  key = book.key(assignment) else fail error.other("there's no assignment {assignment}")
  students: List<Text> = if student is some(name) { [name] } else { book.students().sorted() }
  sheets = students
    .flat_map(name => book.counted_work(name, key))
    .map(submission => mark_sheet(book, submission, key))
  if sheets.is_empty() { "nothing has been handed in\n" } else { sheets.join("\n") }
}

fn mark_sheet(book: Gradebook, submission: Submission, key: AnswerKey) -> Text {
  parts = book.mark(submission, key)
  timing = records.describe_lateness(records.lateness(submission, key))
  heading = printf.replace_control_chars("{submission.student}, {timing}: {total(parts)}")
  rows: List<List<Text>> = parts.map(marked => {
    earned = marked.marks.map(marks => "{marks}") else "?"
    ["", marked.label(), "{earned}/{marked.out_of}", explain(book, marked)]
  })

  "{heading}\n{unicode.format_table(rows, [:left, :left, :right])}"
}

// Marks that aren't settled are counted apart, so that they can't be taken for marks lost.
fn total(parts: [MarkedPart]) -> Text {
  earned = parts.filter_map(marked => marked.marks).sum(marks => Int(marks))
  possible = parts.sum(marked => Int(marked.out_of))
  open = parts.filter(marked => marked.marks is none)
  if open.is_empty() { return "{earned}/{possible}" }
  "{earned}/{possible} so far, with {open.sum(marked => Int(marked.out_of))} still to be decided"
}

fn explain(book: Gradebook, marked: MarkedPart) -> Text {
  match marked.outcome {
    :correct => "correct"
    :followed_through => "follow-through"
    :wrong => "wrong"
    :blank => "blank"
    :unchecked(_) => "waiting for a checker"
    :flagged(question) => "waiting for a teacher (flag {book.flag_number(question)})"
    :held(earlier) => "waiting for {marked.problem}({earlier})"
  }
}
