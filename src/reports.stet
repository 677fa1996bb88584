// What teachers and students read.
import printf
import unicode
import ./gradebook { Gradebook, MarkedPart }
import ./keys { AnswerKey, Name }
import ./records { Submission }

data MarkSheet { student: Name, lateness: Duration?, parts: List<MarkedPart> }

// Lists the marks for every part, for one student or else for all who have handed in.
pub fn results(book: Gradebook, assignment: Name, student: Name?) -> Text {
  claim fails == (book.current_key(assignment) is none)

  // Each sheet is of counted work by a student who was asked for, and is by the current key.
  claim before mark_sheet(marked_in, work, used) {
    identical(marked_in, book)
      and book.current_key(assignment) == used
      and is_listed(book, work, used, student)
  }

  key = book.key(assignment) else fail keys.no_such_assignment(assignment)
  sheets = listed_work(book, key, student).map(work => describe(book, mark_sheet(book, work, key)))
  if sheets.is_empty() { "nothing has been handed in\n" } else { sheets.join("\n") }
}

spec fn is_listed(book: Gradebook, work: Submission, key: AnswerKey, student: Name?) -> Bool {
  (student is none or student == work.student) and book.is_counted(work, key)
}

fn listed_work(book: Gradebook, key: AnswerKey, student: Name?) -> List<Submission> {
  claim every work in result { is_listed(book, work, key, student) }

  // Nobody's work is left out.
  claim every work: Submission {
    if is_listed(book, work, key, student) {
      any listed in result { identical(listed, work) }
    }
  }

  students: List<Text> = if student is some(name) { [name] } else { book.students().sorted() }
  var found = List<Submission>()
  for index, name in students {
    invariant every work: Submission {
      if students[..index].has(work.student) and book.is_counted(work, key) {
        any listed in found { identical(listed, work) }
      }
    }

    found.append(book.counted_work(name, key))
  }

  found
}

fn mark_sheet(book: Gradebook, work: Submission, key: AnswerKey) -> MarkSheet {
  spec due = book.terms_due(work.student, key).due
  claim result.student == work.student and book.has_marks(result.parts, work, key)
  claim match result.lateness {
    none => work.arrived <= due
    some(delay) => work.arrived > due and delay == work.arrived - due
  }

  MarkSheet {
    student: work.student,
    lateness: records.lateness(work, book.terms(work.student, key).due),
    parts: book.mark(work, key),
  }
}

fn describe(book: Gradebook, sheet: MarkSheet) -> Text {
  timing = records.describe_lateness(sheet.lateness)
  heading = printf.replace_control_chars("{sheet.student}, {timing}: {total(sheet.parts)}")
  rows: List<List<Text>> = sheet.parts.map(marked => {
    earned = marked.marks.map(marks => "{marks}") else "?"
    ["", marked.label(), "{earned}/{marked.out_of}", explain(book, marked)]
  })

  "{heading}\n{unicode.format_table(rows, [:left, :left, :right])}"
}

// Marks that aren't settled are counted apart, so that they can't be taken for marks lost.
fn total(parts: [MarkedPart]) -> Text {
  spec given = parts.sum(marked => marked.marks else 0)
  spec worth = parts.sum(marked => marked.out_of)
  spec undecided = parts.sum(marked => if marked.marks is none { marked.out_of } else { 0 })
  claim if every marked in parts { marked.marks is not none } {
    result == "{given}/{worth}"
  } else {
    result == "{given}/{worth} so far, with {undecided} still to be decided"
  }

  earned = parts.filter_map(marked => marked.marks).sum(marks => Int(marks))
  possible = parts.sum(marked => Int(marked.out_of))
  open = parts.filter(marked => marked.marks is none)
  if open.is_empty() { return "{earned}/{possible}" }
  "{earned}/{possible} so far, with {open.sum(marked => Int(marked.out_of))} still to be decided"
}

fn explain(book: Gradebook, marked: MarkedPart) -> Text {
  match marked.outcome {
    :correct => "correct"
    :followed_through => "follow-through"
    :partial_credit(_) => "partial credit"
    :wrong => "wrong"
    :blank => "blank"
    :unchecked(_) => "waiting for a checker"
    :flagged(question) => "waiting for a teacher (flag {book.flag_number(question)})"
    :held(earlier) => "waiting for {marked.problem}({earlier})"
  }
}
