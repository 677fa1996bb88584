// The rules for marking one problem. No mark is ever stored. Each is worked out from the key, the
// student's answers and what has been found out so far, so a corrected key can't leave a stale one.
part marking_givens, marking_spec, marking_lemmas

import json { Json }
import ./keys { FollowThrough, Marks, Name, Part, Problem }

// A student's answers to one problem, by the name of the part. A blank part has no entry.
pub type Answers = Map<Text, Text>

// What a checker is asked: is `answer` equal to `expected`, when the names in that have the `given`
// values? It doesn't say who answered, so students who write the same thing share one check.
pub data Question is Json { expected: Text, given: List<Given>, answer: Text, method: Text? }

// A part that was skipped has a `formula`, in the names that are given before it.
pub data Given is Json { part: Text, value: Text? = none, formula: Text? = none }
  where (value is none) != (formula is none), "needs either a value or a formula"

// A question is undecided, and so flagged for a teacher, if its checker timed out or broke.
pub type Verdict is Json = right | wrong | undecided(reason: Text)
pub type Verdicts = Map<Question, Verdict>

pub type Outcome =
  | correct
  | followed_through
  | partial_credit(Marks)
  | wrong
  | blank
  | unchecked(Question)  // A checker has yet to answer this.
  | flagged(Question)    // A teacher has to answer this.
  | held(behind: Name)   // It differs from the key, and that earlier part may or may not be wrong.

// One student's go at one problem.
pub data Attempt { problem: read Problem, answers: read Answers, verdicts: read Verdicts }

// The main rule. An answer is compared with the key's, and one that differs may still earn partial
// credit, or follow through on a second look. The claims' terms are defined in marking_spec.stet.
pub fn Attempt.outcome(self, part: Part) -> Outcome {
  spec first = first_verdict(self, part)
  spec second = second_verdict(self, part)
  spec is_rechecked = first is some(:wrong) and is_worth_a_second_look(self, part)
  spec listed = listed_marks(self, part)

  // It has been found to differ from the key, and no own value explains that.
  spec is_unexplained = (is_rechecked and second is some(:wrong))
    or (first is some(:wrong) and builds_only_on_the_key(self, part))

  claim (result is :blank) == not @answers.has(part.name)
  claim (result is :correct) == (first is some(:right))

  // Continuing correctly from a mistake or accepted rounding is follow-through, unless it's listed
  // at as many marks or more. Nothing else is.
  claim (result is :followed_through) == (is_rechecked and second is some(:right))

  // An unexplained mistake is wrong unless it's listed, and then it earns just the listed marks.
  claim (result is :wrong) == (is_unexplained and listed is none)
  claim (result is :partial_credit(_))
    == ((is_unexplained and listed is not none)
      or (first is some(:wrong) and is_settled_by_list(self, part)))
  claim if result is :partial_credit(marks) { listed == marks and 1 <= marks <= part.marks }

  // A timeout on either look goes to a teacher.
  claim (result is :flagged(_))
    == (first is some(:undecided(_)) or (is_rechecked and second is some(:undecided(_))))

  // A part waits for a checker whenever a look is still to be made, and it names that look.
  claim (result is :unchecked(_)) == needs_checker(self, part)
  claim every asked: Question { (result == :unchecked(asked)) == awaits(self, part, asked) }

  // A teacher is shown the very question that was undecided.
  claim if result is :flagged(asked) {
    turns_on(self, part, asked) and @verdicts.get(asked) is some(:undecided(_))
  }

  // A part is only held behind one that it builds on, and that is itself still to be decided.
  claim if result is :held(behind) {
    any earlier in @problem.parts {
      earlier.name == behind
        and builds_on(self, part, earlier)
        and @answers.has(behind)
        and first_verdict(self, earlier) is none | some(:undecided(_))
    }
  }

  answer = @answers.get(part.name) else return :blank
  question = against_key(part, answer)
  match @verdicts.get(question) {
    none => :unchecked(question)
    some(:undecided(_)) => :flagged(question)
    some(:right) => :correct
    some(:wrong) => @best_credit(part, answer)
  }
}

// An answer that differs from the key earns the larger of its listed marks and its follow-through
// marks. A listed one only waits for a second look if that could earn it more.
fn Attempt.best_credit(self, part: Part, answer: Str) -> Outcome {
  listed = part.partial_credit.get(answer) else return @second_look(part, answer)
  if listed >= part.follow_through_marks() { return :partial_credit(listed) }
  outcome = @second_look(part, answer)
  if outcome is :wrong { :partial_credit(listed) } else { outcome }
}

// An answer that differs from the key is checked again if it builds on a mistake or on accepted
// rounding. That may be several parts back, since those in between may be blank, or the key's.
fn Attempt.second_look(self, part: Part, answer: Str) -> Outcome {
  require @answers.get(part.name) == answer
  claim (result is :wrong)
    == (builds_only_on_the_key(self, part)
      or (has_something_to_follow(self, part) and second_verdict(self, part) is some(:wrong)))
  claim (result is :followed_through)
    == (has_something_to_follow(self, part) and second_verdict(self, part) is some(:right))
  claim result is not :correct | :blank | :partial_credit(_)

  follow = part.follow_through else return :wrong
  sources = @problem.sources_of(part)
  prove every earlier in @problem.parts {
    sources.has(earlier.name) == builds_on(self, part, earlier)
  }

  if not @problem.parts.any(earlier => sources.has(earlier.name) and @is_followed(earlier)) {
    doubtful = @problem.parts.first_where(
      earlier => sources.has(earlier.name) and @is_in_doubt(earlier)
    ) else return :wrong
    return :held(doubtful.name)
  }

  question = @against_formula(part, follow, answer)
  prove @verdicts.get(question) == second_verdict(self, part)
  match @verdicts.get(question) {
    none => :unchecked(question)
    some(:undecided(_)) => :flagged(question)
    some(:right) => :followed_through
    some(:wrong) => :wrong
  }
}

// Returns none for a part that can't be scored yet, which isn't the same as no marks.
pub fn marks_for(part: Part, outcome: Outcome) -> Marks? {
  proved require if outcome is :partial_credit(listed) { listed <= part.marks }
  claim (result is none) == (outcome is :unchecked(_) | :flagged(_) | :held(_))
  claim if outcome is :wrong | :blank { result == 0 }
  claim if outcome is :correct { result == part.marks }
  claim if outcome is :partial_credit(listed) { result == listed }
  claim if outcome is :followed_through and part.follow_through is some(follow) {
    result == (follow.marks else part.marks)
  }

  claim if result is some(marks) { marks <= part.marks }

  match outcome {
    :correct => part.marks
    :followed_through => part.follow_through_marks()
    :partial_credit(listed) => listed
    :wrong | :blank => 0
    :unchecked(_) | :flagged(_) | :held(_) => none
  }
}

fn against_key(part: Part, answer: Str) -> Question {
  Question { expected: part.answer, given: [], answer, method: part.method }
}

fn Attempt.against_formula(self, part: Part, follow: FollowThrough, answer: Str) -> Question {
  Question { expected: follow.formula, given: @givens_for(follow), answer, method: part.method }
}

// What was found when this part's answer was compared with the key's.
fn Attempt.verdict_on(self, part: Part) -> Verdict? {
  @verdicts.get(against_key(part, try @answers.get(part.name)))
}

// Later parts may follow from a mistake, or from an own value that was accepted, such as 1.71.
fn Attempt.is_followed(self, part: Part) -> Bool {
  match @verdict_on(part) {
    some(:wrong) => true
    some(:right) => @has_own_value(part)
    none | some(:undecided(_)) => false
  }
}

fn Attempt.is_in_doubt(self, part: Part) -> Bool {
  @answers.has(part.name) and @verdict_on(part) is none | some(:undecided(_))
}

// An own value is an answer whose text isn't exactly the key's, whatever a checker makes of it. In
// a part with a method every answer is one, since the key's may itself be rounded.
fn Attempt.has_own_value(self, part: Part) -> Bool {
  @answers.get(part.name) is some(answer) and (part.method is not none or answer != part.answer)
}
