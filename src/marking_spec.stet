// The terms in which the claims about marking are written. The claims use these in place of the
// code's helpers, however alike they look, so that one mistake can't change both.
part of marking

spec fn first_verdict(attempt: Attempt, part: Part) -> Verdict? {
  opaque
  answer = attempt.answers.get(part.name) else return none
  attempt.verdicts.get(Question { expected: part.answer, given: [], answer, method: part.method })
}

spec fn is_own_value(answers: Answers, part: Part) -> Bool {
  answer = answers.get(part.name) else return false
  if part.method is none { answer != part.answer } else { true }
}

// True if the part that's named has an own value, or builds on one. Only parts before `end` count.
spec fn carries_own_value(parts: [Part], answers: Answers, end: Int, name: Str) -> Bool {
  opaque

  decreases max(end, 0)

  any position in 0..min(end, parts.size) {
    parts[position].name == name
      and (is_own_value(answers, parts[position])
        or (parts[position].follow_through is some(follow)
          and any used in follow.uses { carries_own_value(parts, answers, position, used) }))
  }
}

// How the part is worked out, if it's a blank that builds on an own value.
spec fn skipped_step(parts: [Part], answers: Answers, part: Part) -> FollowThrough? {
  opaque
  is_skipped =
    not answers.has(part.name) and carries_own_value(parts, answers, parts.size, part.name)
  if is_skipped { part.follow_through } else { none }
}

// True if the formula uses the part that's named, or uses a skipped one that needs it in turn.
spec fn needs(parts: [Part], answers: Answers, end: Int, follow: FollowThrough, name: Str) -> Bool {
  opaque

  decreases max(end, 0)

  any position in 0..min(end, parts.size) {
    follow.uses.has(parts[position].name)
      and (parts[position].name == name
        or (skipped_step(parts, answers, parts[position]) is some(step)
          and needs(parts, answers, position, step, name)))
  }
}

spec fn givens_due(parts: [Part], answers: Answers, follow: FollowThrough) -> List<Given> {
  opaque
  parts
    .filter(used => needs(parts, answers, parts.size, follow, used.name))
    .map(used => match skipped_step(parts, answers, used) {
      some(step) => Given { part: used.name, formula: step.formula }
      none => Given { part: used.name, value: answers.get(used.name) else used.answer }
    })
}

spec fn second_verdict(attempt: Attempt, part: Part) -> Verdict? {
  opaque
  answer = attempt.answers.get(part.name) else return none
  follow = part.follow_through else return none
  given = givens_due(attempt.problem.parts, attempt.answers, follow)
  attempt.verdicts.get(Question { expected: follow.formula, given, answer, method: part.method })
}

spec fn builds_on(attempt: Attempt, part: Part, earlier: Part) -> Bool {
  opaque
  keys.builds_on(attempt.problem.parts, attempt.problem.parts.size, part, earlier.name)
}

// True if the part builds on a known mistake, or on an own value that was found right.
spec fn has_something_to_follow(attempt: Attempt, part: Part) -> Bool {
  any earlier in attempt.problem.parts {
    builds_on(attempt, part, earlier)
      and (first_verdict(attempt, earlier) is some(:wrong)
        or (first_verdict(attempt, earlier) is some(:right)
          and is_own_value(attempt.answers, earlier)))
  }
}

spec fn builds_only_on_the_key(attempt: Attempt, part: Part) -> Bool {
  every earlier in attempt.problem.parts {
    if builds_on(attempt, part, earlier) and attempt.answers.has(earlier.name) {
      first_verdict(attempt, earlier) is some(:right) and not is_own_value(attempt.answers, earlier)
    }
  }
}

// What the part's list gives for the very text that the student wrote.
spec fn listed_marks(attempt: Attempt, part: Part) -> Marks? {
  opaque
  answer = attempt.answers.get(part.name) else return none
  part.partial_credit.get(answer)
}

// True if the answer is listed at no less than following through would earn.
spec fn is_settled_by_list(attempt: Attempt, part: Part) -> Bool {
  listed_marks(attempt, part) is some(listed)
    and listed >= (part.follow_through?.marks else part.marks)
}

spec fn is_worth_a_second_look(attempt: Attempt, part: Part) -> Bool {
  has_something_to_follow(attempt, part) and not is_settled_by_list(attempt, part)
}

// True if the part's mark turns on this question: the comparison with the key, unless that has
// failed and a second look could earn more, and then the one with the student's own values.
spec fn turns_on(attempt: Attempt, part: Part, question: Question) -> Bool {
  attempt.answers.get(part.name) == question.answer
    and question.method == part.method
    and if first_verdict(attempt, part) is some(:wrong) {
      is_worth_a_second_look(attempt, part)
        and part.follow_through is some(follow)
        and question.expected == follow.formula
        and question.given == givens_due(attempt.problem.parts, attempt.answers, follow)
    } else {
      question.expected == part.answer and question.given.is_empty()
    }
}

pub spec fn awaits(attempt: Attempt, part: Part, question: Question) -> Bool {
  opaque
  turns_on(attempt, part, question) and not attempt.verdicts.has(question)
}

pub spec fn needs_checker(attempt: Attempt, part: Part) -> Bool {
  opaque
  attempt.answers.has(part.name)
    and (first_verdict(attempt, part) is none
      or (first_verdict(attempt, part) is some(:wrong)
        and is_worth_a_second_look(attempt, part)
        and second_verdict(attempt, part) is none))
}

// What the brief says that the part has earned, or none while that isn't known.
pub spec fn earned(attempt: Attempt, part: Part) -> Marks? {
  claim if result is some(marks) { marks <= part.marks }

  if not attempt.answers.has(part.name) { return 0 }
  if first_verdict(attempt, part) is some(:right) { return part.marks }
  if first_verdict(attempt, part) is not some(:wrong) { return none }
  if_unexplained = listed_marks(attempt, part) else 0
  if is_settled_by_list(attempt, part) or builds_only_on_the_key(attempt, part) {
    return if_unexplained
  }

  if not has_something_to_follow(attempt, part) { return none }
  match second_verdict(attempt, part) {
    some(:right) => part.follow_through?.marks else part.marks
    some(:wrong) => if_unexplained
    else => none
  }
}
