// Proofs that the rules of marking never do these harms to a student.
part of marking

// The harm that a timeout mustn't do. If a part has been given a mark, then it would have got the
// same had the checks that timed out, or haven't been made, come out any other way.
pub proof fn a_timeout_costs_no_marks(actual: Attempt, otherwise: Attempt, part: Part) {
  require identical(actual.problem, otherwise.problem), identical(actual.answers, otherwise.answers)
  require every question: Question {
    if actual.verdicts.get(question) is some(:right | :wrong) {
      otherwise.verdicts.get(question) == actual.verdicts.get(question)
    }
  }

  claim if marks_for(part, actual.outcome(part)) is some(marks) {
    marks_for(part, otherwise.outcome(part)) == marks
  }

  claim if earned(actual, part) is some(marks) { earned(otherwise, part) == marks }

  prove every other: Part {
    if first_verdict(actual, other) is some(:right | :wrong) {
      first_verdict(otherwise, other) == first_verdict(actual, other)
    }
  }

  // These keep the search short.
  prove listed_marks(otherwise, part) == listed_marks(actual, part)
  prove if second_verdict(actual, part) is some(:right | :wrong) {
    second_verdict(otherwise, part) == second_verdict(actual, part)
  }
}

// The harm that a tolerance mustn't do. Having an own value accepted, where it might have been
// called wrong, never changes the mark for a part that comes after it.
pub proof fn being_right_costs_no_marks(refused: Attempt, accepted: Attempt, part: Part) {
  require identical(refused.problem, accepted.problem), identical(refused.answers, accepted.answers)
  require first_verdict(accepted, part) == first_verdict(refused, part)
  require second_verdict(accepted, part) == second_verdict(refused, part)
  require every other in refused.problem.parts {
    first_verdict(accepted, other) == first_verdict(refused, other)
      or ((other.method is not none or refused.answers.get(other.name) != other.answer)
        and first_verdict(refused, other) is some(:wrong)
        and first_verdict(accepted, other) is some(:right))
  }

  claim marks_for(part, accepted.outcome(part)) == marks_for(part, refused.outcome(part))
}

// The harm that a key's own rounding mustn't do. Whoever carries on correctly from an answer that a
// method accepted gets at least the follow-through marks, whatever that answer's text.
pub proof fn accepted_rounding_is_followed(attempt: Attempt, rounded: Part, part: Part) {
  require attempt.problem.parts.has(rounded), builds_on(attempt, part, rounded)
  require rounded.method is not none, first_verdict(attempt, rounded) is some(:right)
  require first_verdict(attempt, part) is some(:wrong),
    second_verdict(attempt, part) is some(:right)
  claim marks_for(part, attempt.outcome(part)) is some(marks)
    and marks >= (part.follow_through?.marks else part.marks)
}

// The harms that a list mustn't do, which are to mark down an answer that matches the key, and to
// give more than the part is worth.
pub proof fn a_list_keeps_to_the_parts_marks(attempt: Attempt, part: Part) {
  spec marks = marks_for(part, attempt.outcome(part))
  claim if first_verdict(attempt, part) is some(:right) { marks == part.marks }
  claim if marks is some(given) { given <= part.marks }
}

// Nor may a part's list lower or hold up a mark that it would have had, such as for following
// through.
pub proof fn a_list_costs_no_marks(attempt: Attempt, part: Part, listed: Part) {
  require part.partial_credit.is_empty()
  require listed.name == part.name, listed.marks == part.marks, listed.answer == part.answer
  require listed.method == part.method, listed.follow_through == part.follow_through
  claim if marks_for(part, attempt.outcome(part)) is some(without) {
    marks_for(listed, attempt.outcome(listed)) is some(marks) and marks >= without
  }
}

// The harm that holding a part mustn't do, which is to leave it waiting when nobody has been asked
// anything. Once no part of a problem is with a checker or a teacher, every part has its mark.
pub proof fn no_part_waits_for_ever(attempt: Attempt, part: Part) {
  require attempt.problem.parts.has(part)
  require every other in attempt.problem.parts {
    attempt.outcome(other) is not :unchecked(_) | :flagged(_)
  }

  claim marks_for(part, attempt.outcome(part)) is not none
}

// A new verdict can call for a second look, but only in a problem that was waiting for a checker.
pub proof fn a_verdict_reopens_nothing(
  before: Attempt,
  after: Attempt,
  part: Part,
  asked: Question,
) {
  require identical(before.problem, after.problem), identical(before.answers, after.answers)
  require every question, verdict in before.verdicts { after.verdicts.get(question) == verdict }
  require any other in after.problem.parts { identical(other, part) }
  require awaits(after, part, asked)
  claim any other in before.problem.parts {
    any question: Question { awaits(before, other, question) }
  }

  unseen = before.problem.parts.first_where(other => {
    before.answers.has(other.name) and first_verdict(before, other) is none
  })

  if unseen is some(other) and before.answers.get(other.name) is some(answer) {
    prove awaits(before, other, Question {
      expected: other.answer,
      given: [],
      answer,
      method: other.method,
    })
  } else {
    prove every other in before.problem.parts {
      first_verdict(after, other) == first_verdict(before, other)
    }

    prove awaits(before, part, asked)
  }
}
