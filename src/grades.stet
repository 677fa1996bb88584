// One grade for each student, as CSV for a teacher's own gradebook.
import csv
import unicode
import ./gradebook { Gradebook }
import ./keys { AnswerKey, Name, Percent }
import ./marking { Question }
import ./records { Submission }

// What an upload is worth after its penalty, in hundredths of a mark. `at_best` supposes full marks
// for the parts that are still to be decided. Work that was on time has no `penalty`.
data Score { so_far: Int, at_best: Int, penalty: Percent? }

type Grade = missing | waiting | given(Score)

spec fn penalty_of(book: Gradebook, work: Submission, key: AnswerKey) -> Int? {
  book.terms_due(work.student, key).penalty_due(work.arrived)
}

spec fn worth(book: Gradebook, work: Submission, key: AnswerKey, is_hopeful: Bool) -> Int {
  opaque
  book.marks_due(work, key, is_hopeful) * (100 - (penalty_of(book, work, key) else 0))
}

spec fn counts_for(book: Gradebook, student: Str, work: Submission, key: AnswerKey) -> Bool {
  work.student == student and book.is_counted(work, key)
}

fn score(book: Gradebook, work: Submission, key: AnswerKey) -> Score {
  claim result.so_far == worth(book, work, key, false)
  claim result.at_best == worth(book, work, key, true)
  claim result.penalty == penalty_of(book, work, key)
  claim result.so_far <= result.at_best

  parts = book.mark(work, key)
  penalty = book.terms(work.student, key).penalty(work.arrived)
  proof gradebook.sheet_adds_up(book, parts, work, key, false)  // This is for `so_far`.
  proof gradebook.sheet_adds_up(book, parts, work, key, true)   // This is for `at_best`.
  kept = 100 - (penalty else 0)
  Score {
    so_far: parts.sum(marked => Int(marked.marks else 0)) * kept,
    at_best: parts.sum(marked => Int(marked.marks else marked.out_of)) * kept,
    penalty,
  }
}

fn grade(book: Gradebook, student: Str, key: AnswerKey) -> Grade {
  claim (result is :missing) == book.uploads(student, key.assignment).is_empty()

  // A grade is that of a counted upload that none could beat, and that no earlier one has equaled.
  claim if result is :given(best) {
    any work: Submission {
      counts_for(book, student, work, key)
        and best.so_far == worth(book, work, key, false)
        and best.penalty == penalty_of(book, work, key)
        and every other: Submission {
          if counts_for(book, student, other, key) and other.arrived < work.arrived {
            worth(book, other, key, false) < best.so_far
          }
        }
    }
  }

  claim every other: Submission {
    if result is :given(best) and counts_for(book, student, other, key) {
      worth(book, other, key, false) <= worth(book, other, key, true) <= best.so_far
    }
  }

  // It only waits if every counted upload could still be beaten.
  claim if result is :waiting {
    any other: Submission {
      counts_for(book, student, other, key) and every work: Submission {
        if counts_for(book, student, work, key) {
          worth(book, other, key, true) > worth(book, work, key, false)
        }
      }
    }
  }

  scores = book.counted_work(student, key).map(work => score(book, work, key))
  best = scores.max_by(each => each.so_far) else return :missing  // It's the earliest on a tie.
  if scores.any(other => other.at_best > best.so_far) { :waiting } else { :given(best) }
}

fn row(student: Str, grade: Grade, out_of: Int) -> List<Text> {
  match grade {
    :missing => [student, "", "{out_of}", "missing", ""]
    :waiting => [student, "", "{out_of}", "waiting", ""]
    :given(best) => {
      marks = "{best.so_far / 100}.{(best.so_far % 100).zero_pad(2)}"
      status = if best.penalty is none { "on time" } else { "late" }
      [student, marks, "{out_of}", status, "{best.penalty else 0}"]
    }
  }
}

fn names_on(roster: Str) -> Set<Text> {
  var names = Set<Text>()
  for line in roster.lines() {
    name = unicode.trim(line)
    if not name.is_empty() { names.add(name) }
  }

  names
}

// Has a row for everyone who has handed in or is on the roster, which has one name to a line.
pub fn list(book: Gradebook, assignment: Name, roster: Str = "") -> Text {
  key = book.key(assignment) else fail keys.no_such_assignment(assignment)
  out_of = key.problems.sum(problem => problem.parts.sum(part => Int(part.marks)))
  var text = "student,grade,out_of,status,penalty\n"
  enrolled = names_on(roster)
  for student in enrolled.union(Set.of(book.students())).keys().sorted() {
    earned = grade(book, student, key)
    if earned is :missing and not enrolled.has(student) { continue }
    csv.add_exact_row(edit text, row(student, earned, out_of), ',', line_ending: :lf)
  }

  text
}

// The harm that an undecided check mustn't do. A grade that's shown would be the same had the
// checks that timed out, or haven't been made, come out any other way.
pub proof fn a_shown_grade_is_final(
  actual: Gradebook,
  otherwise: Gradebook,
  student: Str,
  key: AnswerKey,
) {
  require identical(
    otherwise.uploads(student, key.assignment),
    actual.uploads(student, key.assignment),
  )
  require otherwise.extended_to(student, key.assignment)
    == actual.extended_to(student, key.assignment)
  require keeps_verdicts(actual, otherwise)
  claim if grade(actual, student, key) is :given(shown) {
    grade(otherwise, student, key) is :given(final) and final.so_far == shown.so_far
  }

  prove every work: Submission {
    counts_for(otherwise, student, work, key) == counts_for(actual, student, work, key)
  }

  prove every work: Submission {
    if work.student == student {
      worth(actual, work, key, false) <= worth(otherwise, work, key, false)
        and worth(otherwise, work, key, true) <= worth(actual, work, key, true)
    }
  } by {
    verdicts_narrow_the_marks(actual, otherwise, work, key)
  }
}

spec fn keeps_verdicts(actual: Gradebook, otherwise: Gradebook) -> Bool {
  every question: Question {
    if actual.verdicts.get(question) is some(:right | :wrong) {
      otherwise.verdicts.get(question) == actual.verdicts.get(question)
    }
  }
}

proof fn verdicts_narrow_the_marks(
  actual: Gradebook,
  otherwise: Gradebook,
  work: Submission,
  key: AnswerKey,
) {
  require keeps_verdicts(actual, otherwise)
  claim actual.marks_due(work, key, false) <= otherwise.marks_due(work, key, false)
  claim otherwise.marks_due(work, key, true) <= actual.marks_due(work, key, true)

  prove every problem in key.problems {
    every part in problem.parts {
      if marking.earned(actual.attempt(work, problem), part) is some(marks) {
        marking.earned(otherwise.attempt(work, problem), part) == marks
      }
    }
  } by {
    marking.a_timeout_costs_no_marks(
      actual.attempt(work, problem),
      otherwise.attempt(work, problem),
      part,
    )
  }
}

// The harm that handing in late mustn't do, which is to lower a grade that was earned on time or at
// a smaller penalty.
pub proof fn late_work_costs_no_grade(
  before: Gradebook,
  after: Gradebook,
  late: Submission,
  key: AnswerKey,
) {
  spec (student, assignment) = (late.student, key.assignment)

  require identical(
    after.uploads(student, assignment),
    before.uploads(student, assignment) + [late],
  )
  require after.extended_to(student, assignment) == before.extended_to(student, assignment)
  require identical(after.verdicts, before.verdicts)

  claim if grade(before, student, key) is :given(earned)
      and penalty_of(after, late, key) is some(penalty)
      and (earned.penalty is none or (earned.penalty is some(smaller) and smaller < penalty))
      and grade(after, student, key) is :given(shown) {
    shown.so_far >= earned.so_far
  }

  prove every work: Submission {
    if counts_for(before, student, work, key)
        and penalty_of(before, work, key) != penalty_of(after, late, key) {
      counts_for(after, student, work, key)
    }
  }

  prove every work: Submission {
    if work.student == student {
      worth(after, work, key, false) == worth(before, work, key, false)
    }
  }
}
