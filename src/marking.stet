// The rules for marking one problem. No mark is ever stored. Each is worked out from the key, the
// student's answers and what has been found out so far, so a corrected key can't leave a stale one.
import json { Json }
import ./keys { FollowThrough, Marks, Name, Part, Problem }

// A student's answers to one problem, by the name of the part. A blank part has no entry.
pub type Answers = Map<Text, Text>

// What a checker is asked: is `answer` equal to `expected`, when the names in that have the `given`
// values? It doesn't say who answered, so students who write the same thing share one check.
pub data Question is Json { expected: Text, given: List<Given>, answer: Text, method: Text? }

// A part that was skipped has a `formula`, in the names that are given before it.
pub data Given is Json { part: Text, value: Text? = none, formula: Text? = none }
  where (value is none) != (formula is none), "needs either a value or a formula"

// A question is undecided, and so flagged for a teacher, if its checker timed out or broke.
pub type Verdict is Json = right | wrong | undecided(reason: Text)
pub type Verdicts = Map<Question, Verdict>

pub type Outcome =
  | correct
  | followed_through
  | partial_credit(Marks)
  | wrong
  | blank
  | unchecked(Question)  // A checker has yet to answer this.
  | flagged(Question)    // A teacher has to answer this.
  | held(behind: Name)   // It differs from the key, and that earlier part may or may not be wrong.

// One student's go at one problem.
pub data Attempt { problem: read Problem, answers: read Answers, verdicts: read Verdicts }

fn against_key(part: Part, answer: Str) -> Question {
  Question { expected: part.answer, given: [], answer, method: part.method }
}

// What was found when this part's answer was compared with the key's.
fn Attempt.verdict_on(self, part: Part) -> Verdict? {
  @verdicts.get(against_key(part, try @answers.get(part.name)))
}

// Later parts may follow from a mistake, or from an own value that was accepted, such as 1.71.
fn Attempt.is_followed(self, part: Part) -> Bool {
  match @verdict_on(part) {
    some(:wrong) => true
    some(:right) => @has_own_value(part)
    none | some(:undecided(_)) => false
  }
}

fn Attempt.is_in_doubt(self, part: Part) -> Bool {
  @answers.has(part.name) and @verdict_on(part) is none | some(:undecided(_))
}

// An own value is an answer whose text isn't exactly the key's, whatever a checker makes of it. In
// a part with a method every answer is one, since the key's may itself be rounded.
fn Attempt.has_own_value(self, part: Part) -> Bool {
  @answers.get(part.name) is some(answer) and (part.method is not none or answer != part.answer)
}

// Returns the names of the parts that have an own value, or build on one.
fn Attempt.carriers(self) -> Set<Name> {
  claim every name: Name {
    result.has(name) == carries_own_value(@problem.parts, @answers, @problem.parts.size, name)
  }

  var carriers = Set<Name>()
  for at, part in @problem.parts {
    invariant every name: Name {
      carriers.has(name) == carries_own_value(@problem.parts, @answers, at, name)
    }

    inherits = part.follow_through is some(follow) and follow.uses.any(used => carriers.has(used))
    if inherits or @has_own_value(part) { carriers.add(part.name) }
  }

  carriers
}

// A blank that builds on an own value is worked out by its formula. Any other has the key's value.
fn Attempt.skipped(self, part: Part, carriers: Set<Name>) -> read FollowThrough? {
  if carriers.has(part.name) and not @answers.has(part.name) { part.follow_through } else { none }
}

// Returns the names of the parts that the formula uses, and those that the skipped ones use in
// turn.
fn Attempt.needed_for(self, follow: FollowThrough, carriers: Set<Name>) -> Set<Name> {
  spec parts = @problem.parts
  proved require every part in parts {
    @skipped(part, carriers) == skipped_step(parts, @answers, part)
  }

  claim every name: Name {
    result.has(name) == needs(parts, @answers, parts.size, follow, name)
  }

  var needed = Set<Name>(), wanted = Set.of(follow.uses)
  for at, part in reverse @problem.parts {
    invariant every name: Name {
      needs(parts, @answers, parts.size, follow, name)
        == (needed.has(name) or any position in 0..at {
          wanted.has(parts[position].name)
            and (parts[position].name == name
              or (skipped_step(parts, @answers, parts[position]) is some(step)
                and needs(parts, @answers, position, step, name)))
        })
    }

    if not wanted.has(part.name) { continue }
    needed.add(part.name)
    if @skipped(part, carriers) is some(step) { wanted.extend(step.uses) }
  }

  needed
}

fn Attempt.value_of(self, part: Part) -> Given {
  Given { part: part.name, value: @answers.get(part.name) else part.answer }
}

// No verdict has a say in what's given, so a timeout can't change the question. A plain `filter`
// would copy each part, with all of its list for partial credit.
fn Attempt.own_values(self, follow: FollowThrough) -> List<Given> {
  claim result == own_givens(@problem.parts, @answers, follow)

  // Most students skip nothing, and looking for skipped steps doubles the cost of a long problem.
  if follow.uses.all(name => @answers.has(name)) {
    spec parts = @problem.parts
    prove every part in parts {
      needs(parts, @answers, parts.size, follow, part.name) == follow.uses.has(part.name)
    }

    prove every part in parts {
      if follow.uses.has(part.name) { skipped_step(parts, @answers, part) is none }
    }

    return @problem.parts.filter_map(part => if follow.uses.has(part.name) {
      @value_of(part)
    } else {
      none
    })
  }

  carriers = @carriers()
  needed = @needed_for(follow, carriers)
  @problem.parts.filter_map(part => {
    if not needed.has(part.name) { return none }
    match @skipped(part, carriers) {
      some(step) => Given { part: part.name, formula: step.formula }
      none => @value_of(part)
    }
  })
}

fn Attempt.against_own_values(self, part: Part, follow: FollowThrough, answer: Str) -> Question {
  Question { expected: follow.formula, given: @own_values(follow), answer, method: part.method }
}

// The claims use these in place of the code's helpers, so that one slip can't change both.
spec fn first_verdict(attempt: Attempt, part: Part) -> Verdict? {
  opaque
  answer = attempt.answers.get(part.name) else return none
  attempt.verdicts.get(Question { expected: part.answer, given: [], answer, method: part.method })
}

spec fn is_own_value(answers: Answers, part: Part) -> Bool {
  answer = answers.get(part.name) else return false
  if part.method is none { answer != part.answer } else { true }
}

// True if the part that's named has an own value, or builds on one. Only parts before `end` count.
spec fn carries_own_value(parts: [Part], answers: Answers, end: Int, name: Str) -> Bool {
  opaque

  decreases max(end, 0)

  any position in 0..min(end, parts.size) {
    parts[position].name == name
      and (is_own_value(answers, parts[position])
        or (parts[position].follow_through is some(follow)
          and any used in follow.uses { carries_own_value(parts, answers, position, used) }))
  }
}

// How the part is worked out, if it's a blank that builds on an own value.
spec fn skipped_step(parts: [Part], answers: Answers, part: Part) -> FollowThrough? {
  opaque
  is_skipped =
    not answers.has(part.name) and carries_own_value(parts, answers, parts.size, part.name)
  if is_skipped { part.follow_through } else { none }
}

// True if the formula uses the part that's named, or uses a skipped one that needs it in turn.
spec fn needs(parts: [Part], answers: Answers, end: Int, follow: FollowThrough, name: Str) -> Bool {
  opaque

  decreases max(end, 0)

  any position in 0..min(end, parts.size) {
    follow.uses.has(parts[position].name)
      and (parts[position].name == name
        or (skipped_step(parts, answers, parts[position]) is some(step)
          and needs(parts, answers, position, step, name)))
  }
}

spec fn own_givens(parts: [Part], answers: Answers, follow: FollowThrough) -> List<Given> {
  opaque
  parts
    .filter(used => needs(parts, answers, parts.size, follow, used.name))
    .map(used => match skipped_step(parts, answers, used) {
      some(step) => Given { part: used.name, formula: step.formula }
      none => Given { part: used.name, value: answers.get(used.name) else used.answer }
    })
}

spec fn second_verdict(attempt: Attempt, part: Part) -> Verdict? {
  opaque
  answer = attempt.answers.get(part.name) else return none
  follow = part.follow_through else return none
  given = own_givens(attempt.problem.parts, attempt.answers, follow)
  attempt.verdicts.get(Question { expected: follow.formula, given, answer, method: part.method })
}

spec fn builds_on(attempt: Attempt, part: Part, earlier: Part) -> Bool {
  opaque
  keys.builds_on(attempt.problem.parts, attempt.problem.parts.size, part, earlier.name)
}

// True if the part builds on a known mistake, or on an own value that was found right.
spec fn has_something_to_follow(attempt: Attempt, part: Part) -> Bool {
  any earlier in attempt.problem.parts {
    builds_on(attempt, part, earlier)
      and (first_verdict(attempt, earlier) is some(:wrong)
        or (first_verdict(attempt, earlier) is some(:right)
          and is_own_value(attempt.answers, earlier)))
  }
}

spec fn builds_only_on_the_key(attempt: Attempt, part: Part) -> Bool {
  every earlier in attempt.problem.parts {
    if builds_on(attempt, part, earlier) and attempt.answers.has(earlier.name) {
      first_verdict(attempt, earlier) is some(:right) and not is_own_value(attempt.answers, earlier)
    }
  }
}

// What the part's list gives for the very text that the student wrote.
spec fn listed_marks(attempt: Attempt, part: Part) -> Marks? {
  opaque
  answer = attempt.answers.get(part.name) else return none
  part.partial_credit.get(answer)
}

// True if the answer is listed at no less than following through would earn.
spec fn is_settled_by_list(attempt: Attempt, part: Part) -> Bool {
  listed_marks(attempt, part) is some(listed)
    and listed >= (part.follow_through?.marks else part.marks)
}

spec fn is_worth_a_second_look(attempt: Attempt, part: Part) -> Bool {
  has_something_to_follow(attempt, part) and not is_settled_by_list(attempt, part)
}

// True if the part's mark turns on this question: the comparison with the key, unless that has
// failed and a second look could earn more, and then the one with the student's own values.
spec fn turns_on(attempt: Attempt, part: Part, question: Question) -> Bool {
  attempt.answers.get(part.name) == question.answer
    and question.method == part.method
    and if first_verdict(attempt, part) is some(:wrong) {
      is_worth_a_second_look(attempt, part)
        and part.follow_through is some(follow)
        and question.expected == follow.formula
        and question.given == own_givens(attempt.problem.parts, attempt.answers, follow)
    } else {
      question.expected == part.answer and question.given.is_empty()
    }
}

pub spec fn awaits(attempt: Attempt, part: Part, question: Question) -> Bool {
  opaque
  turns_on(attempt, part, question) and not attempt.verdicts.has(question)
}

pub spec fn needs_checker(attempt: Attempt, part: Part) -> Bool {
  opaque
  attempt.answers.has(part.name)
    and (first_verdict(attempt, part) is none
      or (first_verdict(attempt, part) is some(:wrong)
        and is_worth_a_second_look(attempt, part)
        and second_verdict(attempt, part) is none))
}

// What the brief says that the part has earned, or none while that isn't known.
pub spec fn earned(attempt: Attempt, part: Part) -> Marks? {
  claim if result is some(marks) { marks <= part.marks }

  if not attempt.answers.has(part.name) { return 0 }
  if first_verdict(attempt, part) is some(:right) { return part.marks }
  if first_verdict(attempt, part) is not some(:wrong) { return none }
  for_a_slip = listed_marks(attempt, part) else 0
  if is_settled_by_list(attempt, part) or builds_only_on_the_key(attempt, part) {
    return for_a_slip
  }

  if not has_something_to_follow(attempt, part) { return none }
  match second_verdict(attempt, part) {
    some(:right) => part.follow_through?.marks else part.marks
    some(:wrong) => for_a_slip
    else => none
  }
}

pub fn Attempt.outcome(self, part: Part) -> Outcome {
  spec first = first_verdict(self, part)
  spec second = second_verdict(self, part)
  spec is_rechecked = first is some(:wrong) and is_worth_a_second_look(self, part)
  spec listed = listed_marks(self, part)

  // It has been found to differ from the key, and no own value explains that.
  spec is_a_slip = (is_rechecked and second is some(:wrong))
    or (first is some(:wrong) and builds_only_on_the_key(self, part))

  claim (result is :blank) == not @answers.has(part.name)
  claim (result is :correct) == (first is some(:right))

  // Continuing correctly from a mistake or accepted rounding is follow-through, unless it's listed
  // at as many marks or more. Nothing else is.
  claim (result is :followed_through) == (is_rechecked and second is some(:right))

  // A slip is wrong unless it's listed, and then it earns just the listed marks.
  claim (result is :wrong) == (is_a_slip and listed is none)
  claim (result is :partial_credit(_))
    == ((is_a_slip and listed is not none)
      or (first is some(:wrong) and is_settled_by_list(self, part)))
  claim if result is :partial_credit(marks) { listed == marks and 1 <= marks <= part.marks }

  // A timeout on either look goes to a teacher.
  claim (result is :flagged(_))
    == (first is some(:undecided(_)) or (is_rechecked and second is some(:undecided(_))))

  // A part waits for a checker whenever a look is still to be made, and it names that look.
  claim (result is :unchecked(_)) == needs_checker(self, part)
  claim every asked: Question { (result == :unchecked(asked)) == awaits(self, part, asked) }

  // A teacher is shown the very question that was undecided.
  claim if result is :flagged(asked) {
    turns_on(self, part, asked) and @verdicts.get(asked) is some(:undecided(_))
  }

  // A part is only held behind one that it builds on, and that is itself still to be decided.
  claim if result is :held(behind) {
    any earlier in @problem.parts {
      earlier.name == behind
        and builds_on(self, part, earlier)
        and @answers.has(behind)
        and first_verdict(self, earlier) is none | some(:undecided(_))
    }
  }

  answer = @answers.get(part.name) else return :blank
  question = against_key(part, answer)
  match @verdicts.get(question) {
    none => :unchecked(question)
    some(:undecided(_)) => :flagged(question)
    some(:right) => :correct
    some(:wrong) => @best_credit(part, answer)
  }
}

// An answer that differs from the key earns the larger of its listed marks and its follow-through
// marks. A listed one only waits for a second look if that could earn it more.
fn Attempt.best_credit(self, part: Part, answer: Str) -> Outcome {
  listed = part.partial_credit.get(answer) else return @second_look(part, answer)
  if listed >= part.follow_through_marks() { return :partial_credit(listed) }
  outcome = @second_look(part, answer)
  if outcome is :wrong { :partial_credit(listed) } else { outcome }
}

// An answer that differs from the key is checked again if it builds on a mistake or on accepted
// rounding. That may be several parts back, since those in between may be blank, or the key's.
fn Attempt.second_look(self, part: Part, answer: Str) -> Outcome {
  require @answers.get(part.name) == answer
  claim (result is :wrong)
    == (builds_only_on_the_key(self, part)
      or (has_something_to_follow(self, part) and second_verdict(self, part) is some(:wrong)))
  claim (result is :followed_through)
    == (has_something_to_follow(self, part) and second_verdict(self, part) is some(:right))
  claim result is not :correct | :blank | :partial_credit(_)

  follow = part.follow_through else return :wrong
  sources = @problem.sources_of(part)
  prove every earlier in @problem.parts {
    sources.has(earlier.name) == builds_on(self, part, earlier)
  }

  if not @problem.parts.any(earlier => sources.has(earlier.name) and @is_followed(earlier)) {
    doubtful = @problem.parts.first_where(
      earlier => sources.has(earlier.name) and @is_in_doubt(earlier)
    ) else return :wrong
    return :held(doubtful.name)
  }

  question = @against_own_values(part, follow, answer)
  prove @verdicts.get(question) == second_verdict(self, part)
  match @verdicts.get(question) {
    none => :unchecked(question)
    some(:undecided(_)) => :flagged(question)
    some(:right) => :followed_through
    some(:wrong) => :wrong
  }
}

// Returns none for a part that can't be scored yet, which isn't the same as no marks.
pub fn marks_for(part: Part, outcome: Outcome) -> Marks? {
  proved require if outcome is :partial_credit(listed) { listed <= part.marks }
  claim (result is none) == (outcome is :unchecked(_) | :flagged(_) | :held(_))
  claim if outcome is :wrong | :blank { result == 0 }
  claim if outcome is :correct { result == part.marks }
  claim if outcome is :partial_credit(listed) { result == listed }
  claim if outcome is :followed_through and part.follow_through is some(follow) {
    result == (follow.marks else part.marks)
  }

  claim if result is some(marks) { marks <= part.marks }

  match outcome {
    :correct => part.marks
    :followed_through => part.follow_through_marks()
    :partial_credit(listed) => listed
    :wrong | :blank => 0
    :unchecked(_) | :flagged(_) | :held(_) => none
  }
}

// The harm that a timeout mustn't do. If a part has been given a mark, then it would have got the
// same had the checks that timed out, or haven't been made, come out any other way.
pub proof fn a_timeout_costs_no_marks(actual: Attempt, otherwise: Attempt, part: Part) {
  require identical(actual.problem, otherwise.problem), identical(actual.answers, otherwise.answers)
  require every question: Question {
    if actual.verdicts.get(question) is some(:right | :wrong) {
      otherwise.verdicts.get(question) == actual.verdicts.get(question)
    }
  }

  claim if marks_for(part, actual.outcome(part)) is some(marks) {
    marks_for(part, otherwise.outcome(part)) == marks
  }

  claim if earned(actual, part) is some(marks) { earned(otherwise, part) == marks }

  prove every other: Part {
    if first_verdict(actual, other) is some(:right | :wrong) {
      first_verdict(otherwise, other) == first_verdict(actual, other)
    }
  }

  // These keep the search short.
  prove listed_marks(otherwise, part) == listed_marks(actual, part)
  prove if second_verdict(actual, part) is some(:right | :wrong) {
    second_verdict(otherwise, part) == second_verdict(actual, part)
  }
}

// The harm that a tolerance mustn't do. Having an own value accepted, where it might have been
// called wrong, never changes the mark for a part that comes after it.
pub proof fn being_right_costs_no_marks(refused: Attempt, accepted: Attempt, part: Part) {
  require identical(refused.problem, accepted.problem), identical(refused.answers, accepted.answers)
  require first_verdict(accepted, part) == first_verdict(refused, part)
  require second_verdict(accepted, part) == second_verdict(refused, part)
  require every other in refused.problem.parts {
    first_verdict(accepted, other) == first_verdict(refused, other)
      or ((other.method is not none or refused.answers.get(other.name) != other.answer)
        and first_verdict(refused, other) is some(:wrong)
        and first_verdict(accepted, other) is some(:right))
  }

  claim marks_for(part, accepted.outcome(part)) == marks_for(part, refused.outcome(part))
}

// The harm that a key's own rounding mustn't do. Whoever carries on correctly from an answer that a
// method accepted gets at least the follow-through marks, whatever that answer's text.
pub proof fn accepted_rounding_is_followed(attempt: Attempt, rounded: Part, part: Part) {
  require attempt.problem.parts.has(rounded), builds_on(attempt, part, rounded)
  require rounded.method is not none, first_verdict(attempt, rounded) is some(:right)
  require first_verdict(attempt, part) is some(:wrong),
    second_verdict(attempt, part) is some(:right)
  claim marks_for(part, attempt.outcome(part)) is some(marks)
    and marks >= (part.follow_through?.marks else part.marks)
}

// The harms that a list mustn't do, which are to mark down an answer that matches the key, and to
// give more than the part is worth.
pub proof fn a_list_keeps_to_the_parts_marks(attempt: Attempt, part: Part) {
  spec marks = marks_for(part, attempt.outcome(part))
  claim if first_verdict(attempt, part) is some(:right) { marks == part.marks }
  claim if marks is some(given) { given <= part.marks }
}

// Nor may a part's list lower or hold up a mark that it would have had, such as for following
// through.
pub proof fn a_list_costs_no_marks(attempt: Attempt, part: Part, listed: Part) {
  require part.partial_credit.is_empty()
  require listed.name == part.name, listed.marks == part.marks, listed.answer == part.answer
  require listed.method == part.method, listed.follow_through == part.follow_through
  claim if marks_for(part, attempt.outcome(part)) is some(without) {
    marks_for(listed, attempt.outcome(listed)) is some(marks) and marks >= without
  }
}

// The harm that holding a part mustn't do, which is to leave it waiting when nobody has been asked
// anything. Once no part of a problem is with a checker or a teacher, every part has its mark.
pub proof fn no_part_waits_for_ever(attempt: Attempt, part: Part) {
  require attempt.problem.parts.has(part)
  require every other in attempt.problem.parts {
    attempt.outcome(other) is not :unchecked(_) | :flagged(_)
  }

  claim marks_for(part, attempt.outcome(part)) is not none
}

// A new verdict can call for a second look, but only in a problem that was waiting for a checker.
pub proof fn a_verdict_reopens_nothing(
  before: Attempt,
  after: Attempt,
  part: Part,
  asked: Question,
) {
  require identical(before.problem, after.problem), identical(before.answers, after.answers)
  require every question, verdict in before.verdicts { after.verdicts.get(question) == verdict }
  require any other in after.problem.parts { identical(other, part) }
  require awaits(after, part, asked)
  claim any other in before.problem.parts {
    any question: Question { awaits(before, other, question) }
  }

  unseen = before.problem.parts.first_where(other => {
    before.answers.has(other.name) and first_verdict(before, other) is none
  })

  if unseen is some(other) and before.answers.get(other.name) is some(answer) {
    prove awaits(before, other, Question {
      expected: other.answer,
      given: [],
      answer,
      method: other.method,
    })
  } else {
    prove every other in before.problem.parts {
      first_verdict(after, other) == first_verdict(before, other)
    }

    prove awaits(before, part, asked)
  }
}
