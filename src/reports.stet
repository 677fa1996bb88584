// What teachers and students read.
import error
import printf
import unicode
import ./gradebook { Gradebook, MarkedPart }
import ./keys { AnswerKey, Name }
import ./records { Submission }

data MarkSheet { work: Submission, lateness: Duration?, parts: List<MarkedPart> }

// Lists the marks for every part, for one student or else for all who have handed in.
pub fn results(book: Gradebook, assignment: Name, student: Name?) -> Text {
  sheets = mark_sheets(book, assignment, student)
    else fail error.other("there's no assignment {assignment}")
  if sheets.is_empty() { return "nothing has been handed in\n" }
  sheets.map(sheet => describe(book, sheet)).join("\n")
}

spec fn is_right(sheet: MarkSheet, book: Gradebook, key: AnswerKey) -> Bool {
  opaque
  book.has_marks(sheet.parts, sheet.work, key) and match sheet.lateness {
    none => sheet.work.arrived <= key.due
    some(delay) => sheet.work.arrived > key.due and delay == sheet.work.arrived - key.due
  }
}

// Returns none if there's no such assignment.
fn mark_sheets(book: Gradebook, assignment: Name, student: Name?) -> List<MarkSheet>? {
  claim (result is none) == (book.current_key(assignment) is none)

  // Each sheet has the marks, by the current key, of counted work by a student who was asked for.
  claim if result is some(sheets) and book.current_key(assignment) is some(key) {
    every sheet in sheets {
      (student is none or student == sheet.work.student)
        and book.is_counted(sheet.work, key)
        and is_right(sheet, book, key)
    }
  }

  // Nobody's work is left out.
  claim if result is some(sheets) and book.current_key(assignment) is some(key) {
    every work: Submission {
      if (student is none or student == work.student) and book.is_counted(work, key) {
        any sheet in sheets { identical(sheet.work, work) }
      }
    }
  }

  key = try book.key(assignment)
  students: List<Text> = if student is some(name) { [name] } else { book.students().sorted() }
  var sheets = List<MarkSheet>()
  for index, name in students {
    invariant every work: Submission {
      if students[..index].has(work.student) and book.is_counted(work, key) {
        any sheet in sheets { identical(sheet.work, work) }
      }
    }

    sheets.append(sheets_of(book, name, key))
  }

  sheets
}

fn sheets_of(book: Gradebook, student: Str, key: AnswerKey) -> List<MarkSheet> {
  claim every sheet in result {
    sheet.work.student == student
      and book.is_counted(sheet.work, key)
      and is_right(sheet, book, key)
  }

  claim every work: Submission {
    if work.student == student and book.is_counted(work, key) {
      any sheet in result { identical(sheet.work, work) }
    }
  }

  book.counted_work(student, key).map(work => mark_sheet(book, work, key))
}

fn mark_sheet(book: Gradebook, work: Submission, key: AnswerKey) -> MarkSheet {
  claim identical(result.work, work) and is_right(result, book, key)

  MarkSheet { work, lateness: records.lateness(work, key), parts: book.mark(work, key) }
}

fn describe(book: Gradebook, sheet: MarkSheet) -> Text {
  timing = records.describe_lateness(sheet.lateness)
  heading = printf.replace_control_chars("{sheet.work.student}, {timing}: {total(sheet.parts)}")
  rows: List<List<Text>> = sheet.parts.map(marked => {
    earned = marked.marks.map(marks => "{marks}") else "?"
    ["", marked.label(), "{earned}/{marked.out_of}", explain(book, marked)]
  })

  "{heading}\n{unicode.format_table(rows, [:left, :left, :right])}"
}

// Marks that aren't settled are counted apart, so that they can't be taken for marks lost.
fn total(parts: [MarkedPart]) -> Text {
  spec given = parts.sum(marked => marked.marks else 0)
  spec worth = parts.sum(marked => marked.out_of)
  spec undecided = parts.sum(marked => if marked.marks is none { marked.out_of } else { 0 })
  claim if every marked in parts { marked.marks is not none } {
    result == "{given}/{worth}"
  } else {
    result == "{given}/{worth} so far, with {undecided} still to be decided"
  }

  earned = parts.filter_map(marked => marked.marks).sum(marks => Int(marks))
  possible = parts.sum(marked => Int(marked.out_of))
  open = parts.filter(marked => marked.marks is none)
  if open.is_empty() { return "{earned}/{possible}" }
  "{earned}/{possible} so far, with {open.sum(marked => Int(marked.out_of))} still to be decided"
}

fn explain(book: Gradebook, marked: MarkedPart) -> Text {
  match marked.outcome {
    :correct => "correct"
    :followed_through => "follow-through"
    :wrong => "wrong"
    :blank => "blank"
    :unchecked(_) => "waiting for a checker"
    :flagged(question) => "waiting for a teacher (flag {book.flag_number(question)})"
    :held(earlier) => "waiting for {marked.problem}({earlier})"
  }
}
