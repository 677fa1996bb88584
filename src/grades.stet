// One grade for each student, as CSV for a teacher's own gradebook.
import csv
import error
import unicode
import ./gradebook { Gradebook }
import ./keys { AnswerKey, Name, Percent }
import ./records { Submission }

// What an upload is worth after its penalty, in hundredths of a mark. `at_best` supposes full marks
// for the parts that are still to be decided. Work that was on time has no `penalty`.
data Score { so_far: Int, at_best: Int, penalty: Percent? }

type Grade = missing | waiting | given(Score)

fn score(book: Gradebook, work: Submission, key: AnswerKey) -> Score {
  parts = book.mark(work, key)
  penalty = book.terms(work.student, key).penalty(work.arrived)
  kept = 100 - (penalty else 0)
  Score {
    so_far: parts.sum(marked => Int(marked.marks else 0)) * kept,
    at_best: parts.sum(marked => Int(marked.marks else marked.out_of)) * kept,
    penalty,
  }
}

fn grade(book: Gradebook, student: Str, key: AnswerKey) -> Grade {
  scores = book.counted_work(student, key).map(work => score(book, work, key))
  best = scores.max_by(each => each.so_far) else return :missing  // It's the earliest on a tie.
  if scores.any(other => other.at_best > best.so_far) { :waiting } else { :given(best) }
}

fn row(student: Str, grade: Grade, out_of: Int) -> List<Text> {
  match grade {
    :missing => [student, "", "{out_of}", "missing", ""]
    :waiting => [student, "", "{out_of}", "waiting", ""]
    :given(best) => {
      marks = "{best.so_far / 100}.{(best.so_far % 100).zero_pad(2)}"
      status = if best.penalty is none { "on time" } else { "late" }
      [student, marks, "{out_of}", status, "{best.penalty else 0}"]
    }
  }
}

fn names_on(roster: Str) -> Set<Text> {
  var names = Set<Text>()
  for line in roster.lines() {
    name = unicode.trim(line)
    if not name.is_empty() { names.add(name) }
  }

  names
}

// Has a row for everyone who has handed in or is on the roster, which has one name to a line.
pub fn list(book: Gradebook, assignment: Name, roster: Str = "") -> Text {
  key = book.key(assignment) else fail error.other("there's no assignment {assignment}")
  out_of = key.problems.sum(problem => problem.parts.sum(part => Int(part.marks)))
  var text = "student,grade,out_of,status,penalty\n"
  enrolled = names_on(roster)
  for student in enrolled.union(Set.of(book.students())).keys().sorted() {
    earned = grade(book, student, key)
    if earned is :missing and not enrolled.has(student) { continue }
    csv.add_exact_row(edit text, row(student, earned, out_of), ',', line_ending: :lf)
  }

  text
}
