// All that the journals say, in memory, and the marks that follow from it.
part gradebook_updates

import ./deadlines { Terms }
import ./keys { AnswerKey, Marks, Name, Part, Percent, Problem }
import ./marking { Answers, Attempt, Outcome, Question, Verdict, Verdicts }
import ./records { Decision, Extension, Finding, News, Publication, Submission }

pub type Gradebook {
  // By assignment, oldest first. Only the last key gives marks.
  publications: Map<Text, List<Publication>> = Map(),
  // By student and then by assignment, in the order that they were saved.
  submissions: Map<Text, Map<Text, List<Submission>>> = Map(),
  // The same. Only the last extension sets a deadline.
  extensions: Map<Text, Map<Text, List<Extension>>> = Map(),
  pub readonly verdicts: Verdicts = Map(),
  // Every question that has ever been flagged, numbered from 1. A number is never used again.
  flag_numbers: Map<Question, Int> = Map(),
}
  // Keys and work are filed under their own names, so nobody is marked on someone else's.
  claim every assignment, history in @publications {
    not history.is_empty()
      and every publication in history { publication.key.assignment == assignment }
  }

  claim every student, by_assignment in @submissions {
    every assignment, history in by_assignment {
      every work in history { work.student == student and work.assignment == assignment }
    }
  }

  // Every undecided question has a flag for a teacher to rule on, and no two share a number.
  claim every question: Question {
    if @verdicts.get(question) is some(:undecided(_)) { @flag_numbers.has(question) }
  }

  claim every index, entry in @flag_numbers.entry_list() { entry.value == index + 1 }

  // A flag keeps its number, so a ruling can't land on another question than the teacher saw.
  claim every method {
    every question, number in old @flag_numbers { @flag_numbers.get(question) == number }
  }

pub data MarkedPart { problem: Name, part: Name, outcome: Outcome, marks: Marks?, out_of: Marks }

pub fn MarkedPart.label(self) -> Text { "{@problem}({@part})" }

// The key that was published last, which is the only one that may give marks.
pub spec fn Gradebook.current_key(self, assignment: Str) -> AnswerKey? {
  history = @publications.get(assignment) else return none
  if history.is_empty() { none } else { history[history.size - 1].key }
}

// All that the student has handed in for the assignment, in the order that it was saved.
pub spec fn Gradebook.uploads(self, student: Str, assignment: Str) -> [Submission] {
  by_assignment = @submissions.get(student) else return []
  history = by_assignment.get(assignment) else return []
  history
}

// The time in the extension that was saved last for this student and assignment.
pub spec fn Gradebook.extended_to(self, student: Str, assignment: Str) -> Moment? {
  by_assignment = @extensions.get(student) else return none
  history = by_assignment.get(assignment) else return none
  if history.is_empty() { none } else { history[history.size - 1].due }
}

// The student's deadline is the later of the key's and their extension's.
pub spec fn Gradebook.terms_due(self, student: Str, key: AnswerKey) -> Terms {
  due = match @extended_to(student, key.assignment) {
    some(extended) if extended > key.due => extended
    else => key.due
  }

  Terms { due, late_penalty: key.late_penalty }
}

pub fn Gradebook.new() -> Gradebook {
  claim every student: Text {
    every assignment: Text { result.uploads(student, assignment).is_empty() }
  }

  Gradebook {}
}

pub fn Gradebook.publish(edit self, publication: Publication) {
  // A correction replaces that assignment's key, and changes nothing else.
  claim every assignment: Text {
    @current_key(assignment)
      == if assignment == publication.key.assignment {
        some(publication.key)
      } else {
        (old self).current_key(assignment)
      }
  }

  claim identical(self, Gradebook { ..old self, publications: @publications })

  @publications.get_or_insert(publication.key.assignment, []).push(publication)
}

pub fn Gradebook.receive(edit self, take submission: Submission) {
  // The work is added to the student's own, and none is lost.
  spec work = old submission
  claim every student: Text {
    every assignment: Text {
      identical(
        @uploads(student, assignment),
        if student == work.student and assignment == work.assignment {
          (old self).uploads(student, assignment) + [work]
        } else {
          (old self).uploads(student, assignment)
        },
      )
    }
  }

  claim identical(self, Gradebook { ..old self, submissions: @submissions })
  claim every student: Text {
    if student != work.student and @has_unchecked(student) { (old self).has_unchecked(student) }
  } by {
    others_are_unaffected(old self, self, student)
  }

  edit by_assignment = @submissions.get_or_insert(submission.student, Map())
  by_assignment.get_or_insert(submission.assignment, []).push(submission)
}

pub fn Gradebook.extend(edit self, extension: Extension) {
  // It changes only that student's deadline for that assignment.
  claim every student: Text {
    every assignment: Text {
      @extended_to(student, assignment)
        == if student == extension.student and assignment == extension.assignment {
          some(extension.due)
        } else {
          (old self).extended_to(student, assignment)
        }
    }
  }

  claim identical(self, Gradebook { ..old self, extensions: @extensions })
  claim every student: Text {
    if student != extension.student and @has_unchecked(student) {
      (old self).has_unchecked(student)
    }
  } by {
    others_are_unaffected(old self, self, student)
  }

  edit by_assignment = @extensions.get_or_insert(extension.student, Map())
  by_assignment.get_or_insert(extension.assignment, []).push(extension)
}

spec fn only_verdicts_differ(before: Gradebook, after: Gradebook) -> Bool {
  identical(after.publications, before.publications)
    and identical(after.submissions, before.submissions)
    and identical(after.extensions, before.extensions)
}

// True if nothing differs but what's known of this one question.
spec fn only_verdict_differs(before: Gradebook, after: Gradebook, question: Question) -> Bool {
  only_verdicts_differ(before, after) and every other: Question {
    other == question or after.verdicts.get(other) == before.verdicts.get(other)
  }
}

// Records a checker's finding, unless a teacher ruled while the checker was working.
pub fn Gradebook.record(edit self, finding: Finding) {
  claim @verdicts.get(finding.question)
    == ((old @verdicts).get(finding.question) else finding.verdict)
  claim only_verdict_differs(old self, self, finding.question)

  claim every student: Text {
    if @has_unchecked(student) { (old self).has_unchecked(student) }
  } by {
    others_are_unaffected(old self, self, student)
  }

  if not @verdicts.has(finding.question) { @rule(finding) }
}

// Replaces whatever was known of the question, so the last ruling stands.
pub fn Gradebook.rule(edit self, finding: Finding) {
  claim @verdicts.get(finding.question) == finding.verdict
  claim only_verdict_differs(old self, self, finding.question)

  @verdicts[finding.question] = finding.verdict
  if finding.verdict is :undecided(_) and not @flag_numbers.has(finding.question) {
    @flag_numbers[finding.question] = @flag_numbers.size + 1
  }
}

// Has an undecided question checked again. One that has just been ruled on stays settled.
pub fn Gradebook.retry(edit self, question: Question) {
  spec before = (old @verdicts).get(question)
  claim if before is some(:right | :wrong) {
    @verdicts.get(question) == before
  } else {
    not @verdicts.has(question)
  }

  claim only_verdict_differs(old self, self, question)

  if @verdicts.get(question) is some(:undecided(_)) { _ = @verdicts.swap_remove(question) }
}

pub fn Gradebook.flag_number(self, flagged: Question) -> Int {
  claim @flag_numbers.get(flagged) == result

  @flag_numbers[flagged]
}

pub fn Gradebook.flag_reason(self, flagged: Question) -> Text {
  :undecided(reason) = @verdicts[flagged] else panic("a flagged question is undecided")
  reason
}

pub fn Gradebook.flagged_question(self, number: Int) -> Question? {
  // The number that a teacher is shown leads back to the same question, and to no other.
  claim every question: Question {
    (result == question) == (@flag_numbers.get(question) == number)
  }

  for question, its_number in @flag_numbers {
    if its_number == number { return question }
  }

  none
}

pub fn Gradebook.key(self, assignment: Str) -> read AnswerKey? {
  claim result == @current_key(assignment)
  claim if result is some(key) { key.assignment == assignment }

  @publications.get(assignment)?.last()?.key
}

pub fn Gradebook.terms(self, student: Str, key: AnswerKey) -> Terms {
  claim result == @terms_due(student, key)

  deadlines.terms_under(key, @extensions.get(student)?.get(key.assignment)?.last()?.due)
}

pub fn Gradebook.students(self) -> List<Text> {
  claim every student: Text { result.has(student) == @submissions.has(student) }
  claim every student: Text {
    every assignment: Text {
      @uploads(student, assignment).is_empty() or result.has(student)
    }
  }

  @submissions.keys()
}

// Returns the key of each assignment that the student has handed in.
pub fn Gradebook.assignments_of(self, student: Str) -> List<read AnswerKey> {
  claim every key in result { identical(@current_key(key.assignment), some(key)) }
  claim every assignment: Text {
    if not @uploads(student, assignment).is_empty() and @current_key(assignment) is some(key) {
      any listed in result { identical(listed, key) }
    }
  }

  by_assignment = @submissions.get(student) else return []
  by_assignment.filter_map((assignment, _) => @key(assignment))
}

pub spec fn Gradebook.is_counted(self, work: Submission, key: AnswerKey) -> Bool {
  opaque

  claim if result { not @uploads(work.student, key.assignment).is_empty() }

  uploads = @uploads(work.student, key.assignment)
  any position, upload in uploads {
    counts(uploads, position, @terms_due(work.student, key)) and identical(work, upload)
  }
}

pub fn Gradebook.counted_work(self, student: Str, key: AnswerKey) -> List<Submission> {
  spec uploads = @uploads(student, key.assignment)
  spec terms = @terms_due(student, key)

  // It's the student's own last upload on time and at each penalty, and nothing else.
  claim every work in result {
    work.student == student and work.assignment == key.assignment and @is_counted(work, key)
  }

  claim every work: Submission {
    if work.student == student and @is_counted(work, key) {
      any listed in result { identical(listed, work) }
    }
  }

  claim every index in 1..result.size { result[index - 1].arrived < result[index].arrived }

  // The harm: handing in again, however late, never costs a student having been on time, or having
  // had a smaller penalty.
  claim every upload in uploads {
    any work in result {
      work.arrived >= upload.arrived
        and terms.penalty_due(work.arrived) == terms.penalty_due(upload.arrived)
    }
  }

  history = @submissions.get(student)?.get(key.assignment) else return []
  counted(history, @terms(student, key)).map(position => history[position])
}

// True if no other upload at the same penalty, or on time like this one, arrived after it. Of two
// that arrived at the same instant, the one that was saved later is the later.
spec fn counts(history: [Submission], position: Int, terms: Terms) -> Bool {
  0 <= position < history.size and every other in 0..history.size {
    if terms.penalty_due(history[other].arrived) == terms.penalty_due(history[position].arrived) {
      history[other].arrived < history[position].arrived
        or (history[other].arrived == history[position].arrived and other <= position)
    }
  }
}

// Returns the positions of the submissions that count, in order of arrival. A resubmission that
// loses more for being late mustn't cost a student the work they did before.
fn counted(history: [Submission], terms: Terms) -> List<Size> {
  claim every position in result { counts(history, position, terms) }
  claim every work in history {
    any position in result {
      terms.penalty_due(history[position].arrived) == terms.penalty_due(work.arrived)
    }
  }

  claim every index in 1..result.size {
    history[result[index - 1]].arrived < history[result[index]].arrived
  }

  last_to_arrive(history, terms).values().sorted_by(position => history[position].arrived)
}

// Uploads that wait for the journal get it in any order, so the last one saved may be an old one.
fn last_to_arrive(history: [Submission], terms: Terms) -> Map<Percent?, Size> {
  claim every work in history { result.has(terms.penalty(work.arrived)) }
  claim every penalty, best in result {
    counts(history, best, terms) and terms.penalty_due(history[best].arrived) == penalty
  }

  var last = Map<Percent?, Size>()
  for position, submission in history {
    invariant every i in 0..position { last.has(terms.penalty(history[i].arrived)) }
    invariant every penalty, best in last {
      counts(history[..position], best, terms)
        and terms.penalty_due(history[best].arrived) == penalty
    }

    penalty = terms.penalty(submission.arrived)
    if last.get(penalty) is some(best) and history[best].arrived > submission.arrived { continue }
    last[penalty] = position
  }

  last
}

pub spec fn Gradebook.attempt(self, work: Submission, problem: Problem) -> Attempt {
  Attempt { problem, answers: work.answers.get(problem.name) else Answers(), verdicts: @verdicts }
}

// A line of a mark sheet: the problem, the part, the marks earned and the marks possible.
pub spec fn line_of(marked: MarkedPart) -> (Name, Name, Marks?, Marks) {
  (marked.problem, marked.part, marked.marks, marked.out_of)
}

spec fn lines_due(attempt: Attempt) -> List<(Name, Name, Marks?, Marks)> {
  attempt.problem.parts.map(
    part => (attempt.problem.name, part.name, marking.earned(attempt, part), part.marks)
  )
}

// True if `parts` has each part of the key once, in order, with what this work has earned for it.
pub spec fn Gradebook.has_marks(
  self,
  parts: [MarkedPart],
  work: Submission,
  key: AnswerKey,
) -> Bool {
  parts.map(line_of) == key.problems.flat_map(problem => lines_due(@attempt(work, problem)))
}

// The work's total. A part that's still to be decided gets full marks, or else none.
pub spec fn Gradebook.marks_due(self, work: Submission, key: AnswerKey, is_hopeful: Bool) -> Int {
  opaque
  key.problems.sum(problem => problem.parts.sum(part => {
    marking.earned(@attempt(work, problem), part) else if is_hopeful { part.marks } else { 0 }
  }))
}

pub proof fn sheet_adds_up(
  book: Gradebook,
  parts: [MarkedPart],
  work: Submission,
  key: AnswerKey,
  is_hopeful: Bool,
) {
  require book.has_marks(parts, work, key)
  claim parts.sum(marked => marked.marks else if is_hopeful { marked.out_of } else { 0 })
    == book.marks_due(work, key, is_hopeful)

  lines_add_up(book, work, key.problems, is_hopeful)
  prove parts.sum(marked => marked.marks else if is_hopeful { marked.out_of } else { 0 })
    == parts.map(line_of).sum(line => line.2 else if is_hopeful { line.3 } else { 0 })
}

proof fn lines_add_up(book: Gradebook, work: Submission, problems: [Problem], is_hopeful: Bool) {
  spec lines = problems.flat_map(problem => lines_due(book.attempt(work, problem)))
  claim lines.sum(line => line.2 else if is_hopeful { line.3 } else { 0 })
    == problems.sum(problem => problem.parts.sum(part => {
      marking.earned(book.attempt(work, problem), part) else if is_hopeful { part.marks } else { 0 }
    }))

  if not problems.is_empty() {
    lines_add_up(book, work, problems[..problems.size - 1], is_hopeful)
  }
}

// True if some part of this work can't be marked until a checker has answered the question.
pub spec fn Gradebook.awaits(self, work: Submission, key: AnswerKey, question: Question) -> Bool {
  opaque
  any problem in key.problems {
    any part in problem.parts { marking.awaits(@attempt(work, problem), part, question) }
  }
}

pub spec fn Gradebook.needs_checker(self, work: Submission, key: AnswerKey) -> Bool {
  opaque
  any problem in key.problems {
    any part in problem.parts { marking.needs_checker(@attempt(work, problem), part) }
  }
}

// True if any of the student's counted work waits for a checker, by the current key.
pub spec fn Gradebook.has_unchecked(self, student: Str) -> Bool {
  opaque

  claim if result { @submissions.has(student) }

  any key: AnswerKey {
    identical(@current_key(key.assignment), some(key)) and any work: Submission {
      work.student == student
        and @is_counted(work, key)
        and any question: Question { @awaits(work, key, question) }
    }
  }
}

// Lists every part of the key, whether or not it was answered.
pub fn Gradebook.mark(self, submission: Submission, key: AnswerKey) -> List<MarkedPart> {
  claim @has_marks(result, submission, key)
  claim result.any(marked => marked.outcome is :unchecked(_)) == @needs_checker(submission, key)
  claim every question: Question {
    result.any(marked => marked.outcome == :unchecked(question))
      == @awaits(submission, key, question)
  }

  no_answers = Answers()
  var parts = List<MarkedPart>()
  for index, problem in key.problems {
    invariant parts.map(line_of)
      == key.problems[..index].flat_map(done => lines_due(@attempt(submission, done)))

    invariant parts.any(marked => marked.outcome is :unchecked(_))
      == any done in key.problems[..index] {
        any part in done.parts { marking.needs_checker(@attempt(submission, done), part) }
      }

    invariant every question: Question {
      parts.any(marked => marked.outcome == :unchecked(question))
        == any done in key.problems[..index] {
          any part in done.parts { marking.awaits(@attempt(submission, done), part, question) }
        }
    }

    answers = submission.answers.get(problem.name) else no_answers
    parts.append(mark_problem(Attempt { problem, answers, verdicts: @verdicts }))
  }

  parts
}

fn mark_problem(attempt: Attempt) -> List<MarkedPart> {
  claim result.map(line_of) == lines_due(attempt)
  claim result.any(marked => marked.outcome is :unchecked(_))
    == any part in attempt.problem.parts { marking.needs_checker(attempt, part) }
  claim every question: Question {
    result.any(marked => marked.outcome == :unchecked(question))
      == any part in attempt.problem.parts { marking.awaits(attempt, part, question) }
  }

  attempt.problem.parts.map(part => mark_part(attempt, part))
}

fn mark_part(attempt: Attempt, part: Part) -> MarkedPart {
  claim line_of(result)
    == (attempt.problem.name, part.name, marking.earned(attempt, part), part.marks)
  claim (result.outcome is :unchecked(_)) == marking.needs_checker(attempt, part)
  claim every question: Question {
    (result.outcome == :unchecked(question)) == marking.awaits(attempt, part, question)
  }

  outcome = attempt.outcome(part)
  marks = marking.marks_for(part, outcome)
  MarkedPart { problem: attempt.problem.name, part: part.name, outcome, marks, out_of: part.marks }
}

// True if the work had been replaced, until an extension or a changed penalty made it count.
fn Gradebook.was_brought_back(self, work: Submission) -> Bool {
  uploads = @submissions.get(work.student)?.get(work.assignment) else return false
  next = uploads.map(upload => upload.arrived).filter(arrived => arrived > work.arrived).min()
    else return false
  publications = @publications.get(work.assignment) else return false
  extensions = @extensions.get(work.student)?.get(work.assignment) else []
  deadlines.changes(publications, extensions).any(change => change.separates(work.arrived, next))
}

pub spec fn Gradebook.is_remark(self, work: Submission) -> Bool {
  opaque
  history = @publications.get(work.assignment) else return false
  @was_brought_back(work) or any index in 1..history.size {
    history[index].published >= work.arrived and not @needs_checker(work, history[index - 1].key)
  }
}

// True if this work was brought back, or the checkers had finished with it under a key that has
// since been corrected. Work that a correction finds still waiting for its first marks isn't old
// work.
pub fn Gradebook.is_old_work(self, submission: Submission) -> Bool {
  claim result == @is_remark(submission)

  history = @publications[submission.assignment]
  if @was_brought_back(submission) { return true }
  for index in 1..history.size {
    if history[index].published < submission.arrived { continue }
    parts = @mark(submission, history[index - 1].key)
    if not parts.any(marked => marked.outcome is :unchecked(_)) { return true }
  }

  false
}
