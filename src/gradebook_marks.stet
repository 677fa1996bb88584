// Mark sheets: what an upload has earned for each part, and what it still waits for.
part of gradebook

pub data MarkedPart { problem: Name, part: Name, outcome: Outcome, marks: Marks?, out_of: Marks }

pub fn MarkedPart.label(self) -> Text { "{@problem}({@part})" }

// Lists every part of the key, whether or not it was answered.
pub fn Gradebook.mark(self, submission: Submission, key: AnswerKey) -> List<MarkedPart> {
  claim @has_marks(result, submission, key)
  claim result.any(marked => marked.outcome is :unchecked(_)) == @needs_checker(submission, key)
  claim every question: Question {
    result.any(marked => marked.outcome == :unchecked(question))
      == @awaits(submission, key, question)
  }

  no_answers = Answers()
  var parts = List<MarkedPart>()
  for index, problem in key.problems {
    invariant parts.map(line_of)
      == key.problems[..index].flat_map(done => lines_due(@attempt(submission, done)))

    invariant parts.any(marked => marked.outcome is :unchecked(_))
      == any done in key.problems[..index] {
        any part in done.parts { marking.needs_checker(@attempt(submission, done), part) }
      }

    invariant every question: Question {
      parts.any(marked => marked.outcome == :unchecked(question))
        == any done in key.problems[..index] {
          any part in done.parts { marking.awaits(@attempt(submission, done), part, question) }
        }
    }

    answers = submission.answers.get(problem.name) else no_answers
    parts.append(mark_problem(Attempt { problem, answers, verdicts: @verdicts }))
  }

  parts
}

fn mark_problem(attempt: Attempt) -> List<MarkedPart> {
  claim result.map(line_of) == lines_due(attempt)
  claim result.any(marked => marked.outcome is :unchecked(_))
    == any part in attempt.problem.parts { marking.needs_checker(attempt, part) }
  claim every question: Question {
    result.any(marked => marked.outcome == :unchecked(question))
      == any part in attempt.problem.parts { marking.awaits(attempt, part, question) }
  }

  attempt.problem.parts.map(part => mark_part(attempt, part))
}

fn mark_part(attempt: Attempt, part: Part) -> MarkedPart {
  claim line_of(result)
    == (attempt.problem.name, part.name, marking.earned(attempt, part), part.marks)
  claim (result.outcome is :unchecked(_)) == marking.needs_checker(attempt, part)
  claim every question: Question {
    (result.outcome == :unchecked(question)) == marking.awaits(attempt, part, question)
  }

  outcome = attempt.outcome(part)
  marks = marking.marks_for(part, outcome)
  MarkedPart { problem: attempt.problem.name, part: part.name, outcome, marks, out_of: part.marks }
}

pub spec fn Gradebook.attempt(self, work: Submission, problem: Problem) -> Attempt {
  Attempt { problem, answers: work.answers.get(problem.name) else Answers(), verdicts: @verdicts }
}

// A line of a mark sheet: the problem, the part, the marks earned and the marks possible.
pub spec fn line_of(marked: MarkedPart) -> (Name, Name, Marks?, Marks) {
  (marked.problem, marked.part, marked.marks, marked.out_of)
}

spec fn lines_due(attempt: Attempt) -> List<(Name, Name, Marks?, Marks)> {
  attempt.problem.parts.map(
    part => (attempt.problem.name, part.name, marking.earned(attempt, part), part.marks)
  )
}

// True if `parts` has each part of the key once, in order, with what this work has earned for it.
pub spec fn Gradebook.has_marks(
  self,
  parts: [MarkedPart],
  work: Submission,
  key: AnswerKey,
) -> Bool {
  parts.map(line_of) == key.problems.flat_map(problem => lines_due(@attempt(work, problem)))
}

// The work's total. A part that's still to be decided gets full marks, or else none.
pub spec fn Gradebook.marks_due(self, work: Submission, key: AnswerKey, is_hopeful: Bool) -> Int {
  opaque
  key.problems.sum(problem => problem.parts.sum(part => {
    marking.earned(@attempt(work, problem), part) else if is_hopeful { part.marks } else { 0 }
  }))
}

// True if some part of this work can't be marked until a checker has answered the question.
pub spec fn Gradebook.awaits(self, work: Submission, key: AnswerKey, question: Question) -> Bool {
  opaque
  any problem in key.problems {
    any part in problem.parts { marking.awaits(@attempt(work, problem), part, question) }
  }
}

pub spec fn Gradebook.needs_checker(self, work: Submission, key: AnswerKey) -> Bool {
  opaque
  any problem in key.problems {
    any part in problem.parts { marking.needs_checker(@attempt(work, problem), part) }
  }
}

// True if any of the student's counted work waits for a checker, by the current key.
pub spec fn Gradebook.has_unchecked(self, student: Str) -> Bool {
  opaque

  claim if result { @submissions.has(student) }

  any key: AnswerKey {
    identical(@current_key(key.assignment), some(key)) and any work: Submission {
      work.student == student
        and @is_counted(work, key)
        and any question: Question { @awaits(work, key, question) }
    }
  }
}

pub proof fn sheet_adds_up(
  book: Gradebook,
  parts: [MarkedPart],
  work: Submission,
  key: AnswerKey,
  is_hopeful: Bool,
) {
  require book.has_marks(parts, work, key)
  claim parts.sum(marked => marked.marks else if is_hopeful { marked.out_of } else { 0 })
    == book.marks_due(work, key, is_hopeful)

  lines_add_up(book, work, key.problems, is_hopeful)
  prove parts.sum(marked => marked.marks else if is_hopeful { marked.out_of } else { 0 })
    == parts.map(line_of).sum(line => line.2 else if is_hopeful { line.3 } else { 0 })
}

proof fn lines_add_up(book: Gradebook, work: Submission, problems: [Problem], is_hopeful: Bool) {
  spec lines = problems.flat_map(problem => lines_due(book.attempt(work, problem)))
  claim lines.sum(line => line.2 else if is_hopeful { line.3 } else { 0 })
    == problems.sum(problem => problem.parts.sum(part => {
      marking.earned(book.attempt(work, problem), part) else if is_hopeful { part.marks } else { 0 }
    }))

  if not problems.is_empty() {
    lines_add_up(book, work, problems[..problems.size - 1], is_hopeful)
  }
}
