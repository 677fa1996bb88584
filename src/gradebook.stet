// All that the journals say, in memory. This file holds the records, and the parts read them in,
// choose the uploads that count, mark those, and tell remarking from new work.
part gradebook_updates, gradebook_counting, gradebook_marks, gradebook_remarking

import ./deadlines { Terms }
import ./keys { AnswerKey, Marks, Name, Part, Percent, Problem }
import ./marking { Answers, Attempt, Outcome, Question, Verdict, Verdicts }
import ./records { Decision, Extension, Finding, News, Publication, Submission }

pub type Gradebook {
  // By assignment, oldest first. Only the last key gives marks.
  publications: Map<Text, List<Publication>> = Map(),
  // By student and then by assignment, in the order that they were saved.
  submissions: Map<Text, Map<Text, List<Submission>>> = Map(),
  // The same. Only the last extension sets a deadline.
  extensions: Map<Text, Map<Text, List<Extension>>> = Map(),
  pub readonly verdicts: Verdicts = Map(),
  // Every question that has ever been flagged, numbered from 1. A number is never used again.
  flag_numbers: Map<Question, Int> = Map(),
}
  // Keys and work are filed under their own names, so nobody is marked on someone else's.
  claim every assignment, history in @publications {
    not history.is_empty()
      and every publication in history { publication.key.assignment == assignment }
  }

  claim every student, by_assignment in @submissions {
    every assignment, history in by_assignment {
      every work in history { work.student == student and work.assignment == assignment }
    }
  }

  // Every undecided question has a flag for a teacher to rule on, and no two share a number.
  claim every question: Question {
    if @verdicts.get(question) is some(:undecided(_)) { @flag_numbers.has(question) }
  }

  claim every index, entry in @flag_numbers.entry_list() { entry.value == index + 1 }

  // A flag keeps its number, so a ruling can't land on another question than the teacher saw.
  claim every method {
    every question, number in old @flag_numbers { @flag_numbers.get(question) == number }
  }

// The key that was published last, which is the only one that may give marks.
pub spec fn Gradebook.current_key(self, assignment: Str) -> AnswerKey? {
  history = @publications.get(assignment) else return none
  if history.is_empty() { none } else { history[history.size - 1].key }
}

// All that the student has handed in for the assignment, in the order that it was saved.
pub spec fn Gradebook.uploads(self, student: Str, assignment: Str) -> [Submission] {
  by_assignment = @submissions.get(student) else return []
  history = by_assignment.get(assignment) else return []
  history
}

// The time in the extension that was saved last for this student and assignment.
pub spec fn Gradebook.extended_to(self, student: Str, assignment: Str) -> Moment? {
  by_assignment = @extensions.get(student) else return none
  history = by_assignment.get(assignment) else return none
  if history.is_empty() { none } else { history[history.size - 1].due }
}

pub fn Gradebook.new() -> Gradebook {
  claim every student: Text {
    every assignment: Text { result.uploads(student, assignment).is_empty() }
  }

  Gradebook {}
}

pub fn Gradebook.publish(edit self, publication: Publication) {
  // A correction replaces that assignment's key, and changes nothing else.
  claim every assignment: Text {
    @current_key(assignment)
      == if assignment == publication.key.assignment {
        some(publication.key)
      } else {
        (old self).current_key(assignment)
      }
  }

  claim identical(self, Gradebook { ..old self, publications: @publications })

  @publications.get_or_insert(publication.key.assignment, []).push(publication)
}

pub fn Gradebook.receive(edit self, take submission: Submission) {
  // The work is added to the student's own, and none is lost.
  spec work = old submission
  claim every student: Text {
    every assignment: Text {
      identical(
        @uploads(student, assignment),
        if student == work.student and assignment == work.assignment {
          (old self).uploads(student, assignment) + [work]
        } else {
          (old self).uploads(student, assignment)
        },
      )
    }
  }

  claim identical(self, Gradebook { ..old self, submissions: @submissions })
  claim every student: Text {
    if student != work.student and @has_unchecked(student) { (old self).has_unchecked(student) }
  } by {
    others_are_unaffected(old self, self, student)
  }

  edit by_assignment = @submissions.get_or_insert(submission.student, Map())
  by_assignment.get_or_insert(submission.assignment, []).push(submission)
}

pub fn Gradebook.extend(edit self, extension: Extension) {
  // It changes only that student's deadline for that assignment.
  claim every student: Text {
    every assignment: Text {
      @extended_to(student, assignment)
        == if student == extension.student and assignment == extension.assignment {
          some(extension.due)
        } else {
          (old self).extended_to(student, assignment)
        }
    }
  }

  claim identical(self, Gradebook { ..old self, extensions: @extensions })
  claim every student: Text {
    if student != extension.student and @has_unchecked(student) {
      (old self).has_unchecked(student)
    }
  } by {
    others_are_unaffected(old self, self, student)
  }

  edit by_assignment = @extensions.get_or_insert(extension.student, Map())
  by_assignment.get_or_insert(extension.assignment, []).push(extension)
}

spec fn has_same_keys_uploads_and_extensions(before: Gradebook, after: Gradebook) -> Bool {
  identical(after.publications, before.publications)
    and identical(after.submissions, before.submissions)
    and identical(after.extensions, before.extensions)
}

// True if nothing differs but what's known of this one question.
spec fn differs_only_on_question(before: Gradebook, after: Gradebook, question: Question) -> Bool {
  has_same_keys_uploads_and_extensions(before, after) and every other: Question {
    other == question or after.verdicts.get(other) == before.verdicts.get(other)
  }
}

// Records a checker's finding, unless a teacher ruled while the checker was working.
pub fn Gradebook.record(edit self, finding: Finding) {
  claim @verdicts.get(finding.question)
    == ((old @verdicts).get(finding.question) else finding.verdict)
  claim differs_only_on_question(old self, self, finding.question)

  claim every student: Text {
    if @has_unchecked(student) { (old self).has_unchecked(student) }
  } by {
    others_are_unaffected(old self, self, student)
  }

  if not @verdicts.has(finding.question) { @set_verdict(finding) }
}

// Replaces whatever was known of the question, whether a checker or a teacher gave the verdict.
fn Gradebook.set_verdict(edit self, finding: Finding) {
  claim @verdicts.get(finding.question) == finding.verdict
  claim differs_only_on_question(old self, self, finding.question)

  if finding.verdict is :undecided(_) { @give_flag_number(finding.question) }
  @verdicts[finding.question] = finding.verdict
}

// A question that's flagged again keeps the number that it had.
fn Gradebook.give_flag_number(edit self, question: Question) {
  if not @flag_numbers.has(question) { @flag_numbers[question] = @flag_numbers.size + 1 }
}

// Has an undecided question checked again. One that has just been ruled on stays settled.
pub fn Gradebook.retry(edit self, question: Question) {
  spec before = (old @verdicts).get(question)
  claim if before is some(:right | :wrong) {
    @verdicts.get(question) == before
  } else {
    not @verdicts.has(question)
  }

  claim differs_only_on_question(old self, self, question)

  if @verdicts.get(question) is some(:undecided(_)) { _ = @verdicts.swap_remove(question) }
}

pub fn Gradebook.flag_number(self, flagged: Question) -> Int {
  claim @flag_numbers.get(flagged) == result

  @flag_numbers[flagged]
}

pub fn Gradebook.flag_reason(self, flagged: Question) -> Text {
  :undecided(reason) = @verdicts[flagged] else panic("a flagged question is undecided")
  reason
}

pub fn Gradebook.flagged_question(self, number: Int) -> Question? {
  // The number that a teacher is shown leads back to the same question, and to no other.
  claim every question: Question {
    (result == question) == (@flag_numbers.get(question) == number)
  }

  for question, its_number in @flag_numbers {
    if its_number == number { return question }
  }

  none
}

pub fn Gradebook.key(self, assignment: Str) -> read AnswerKey? {
  claim result == @current_key(assignment)
  claim if result is some(key) { key.assignment == assignment }

  @publications.get(assignment)?.last()?.key
}

pub fn Gradebook.students(self) -> List<Text> {
  claim every student: Text { result.has(student) == @submissions.has(student) }
  claim every student: Text {
    every assignment: Text {
      @uploads(student, assignment).is_empty() or result.has(student)
    }
  }

  @submissions.keys()
}

// Returns the key of each assignment that the student has handed in.
pub fn Gradebook.assignments_of(self, student: Str) -> List<read AnswerKey> {
  claim every key in result { identical(@current_key(key.assignment), some(key)) }
  claim every assignment: Text {
    if not @uploads(student, assignment).is_empty() and @current_key(assignment) is some(key) {
      any listed in result { identical(listed, key) }
    }
  }

  by_assignment = @submissions.get(student) else return []
  by_assignment.filter_map((assignment, _) => @key(assignment))
}
