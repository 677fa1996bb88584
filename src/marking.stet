// The rules for marking one problem. No mark is ever stored. Each is worked out from the key, the
// student's answers and what has been found out so far, so a corrected key can't leave a stale one.
import json { Json }
import ./keys { FollowThrough, Marks, Name, Part, Problem }

// A student's answers to one problem, by the name of the part. A blank part has no entry.
pub type Answers = Map<Text, Text>

// What a checker is asked: is `answer` equal to `expected`, when the names in that have the `given`
// values? It doesn't say who answered, so students who write the same thing share one check.
pub data Question is Json { expected: Text, given: List<Given>, answer: Text, method: Text? }
pub data Given is Json { part: Text, value: Text }

// A question is undecided, and so flagged for a teacher, if its checker timed out or broke.
pub type Verdict is Json = right | wrong | undecided(reason: Text)
pub type Verdicts = Map<Question, Verdict>

pub type Outcome =
  | correct
  | followed_through
  | wrong
  | blank
  | unchecked(Question)  // A checker has yet to answer this.
  | flagged(Question)    // A teacher has to answer this.
  | held(behind: Name)   // It differs from the key, and that earlier part may or may not be wrong.

// One student's go at one problem.
pub data Attempt { problem: read Problem, answers: read Answers, verdicts: read Verdicts }

fn against_key(part: Part, answer: Str) -> Question {
  Question { expected: part.answer, given: [], answer, method: part.method }
}

// What was found when this part's answer was compared with the key's.
fn Attempt.verdict_on(self, part: Part) -> Verdict? {
  @verdicts.get(against_key(part, try @answers.get(part.name)))
}

fn Attempt.is_mistake(self, part: Part) -> Bool { @verdict_on(part) is some(:wrong) }

fn Attempt.is_in_doubt(self, part: Part) -> Bool {
  @answers.has(part.name) and @verdict_on(part) is none | some(:undecided(_))
}

// A student who left a part blank made no mistake in it, so the key's value stands in.
fn Attempt.own_values(self, follow: FollowThrough) -> List<Given> {
  @problem.parts
    .filter(part => follow.uses.has(part.name))
    .map(part => Given { part: part.name, value: @answers.get(part.name) else part.answer })
}

fn Attempt.against_own_values(self, part: Part, follow: FollowThrough, answer: Str) -> Question {
  Question { expected: follow.formula, given: @own_values(follow), answer, method: part.method }
}

pub fn Attempt.outcome(self, part: Part) -> Outcome {
  answer = @answers.get(part.name) else return :blank
  question = against_key(part, answer)
  match @verdicts.get(question) {
    none => :unchecked(question)
    some(:undecided(_)) => :flagged(question)
    some(:right) => :correct
    some(:wrong) => @second_look(part, answer)
  }
}

// An answer that differs from the key is checked again if it builds on a mistake.
fn Attempt.second_look(self, part: Part, answer: Str) -> Outcome {
  follow = part.follow_through else return :wrong
  if not @problem.parts.any(earlier => follow.uses.has(earlier.name) and @is_mistake(earlier)) {
    doubtful =
      @problem.parts.first_where(earlier => follow.uses.has(earlier.name) and @is_in_doubt(earlier))
    return if doubtful is some(earlier) { :held(earlier.name) } else { :wrong }
  }

  question = @against_own_values(part, follow, answer)
  match @verdicts.get(question) {
    none => :unchecked(question)
    some(:undecided(_)) => :flagged(question)
    some(:right) => :followed_through
    some(:wrong) => :wrong
  }
}

// Returns none for a part that can't be scored yet, which isn't the same as no marks.
pub fn marks_for(part: Part, outcome: Outcome) -> Marks? {
  match outcome {
    :correct => part.marks
    :followed_through => part.follow_through_marks()
    :wrong | :blank => 0
    :unchecked(_) | :flagged(_) | :held(_) => none
  }
}
