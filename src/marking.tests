import json
import ./keys { ListedAnswer }
import ./pretend_checker

// a is 12, b is 3a, c is b + 1, and d is a + b.
fn sample_problem() -> Problem {
  text = """
    \{"name": "1", "parts": [
      \{"name": "a", "marks": 2, "answer": "12"},
      \{"name": "b", "marks": 3, "answer": "36",
        "follow_through": \{"uses": ["a"], "formula": "3*a", "marks": 2}},
      \{"name": "c", "marks": 1, "answer": "37", "follow_through": \{"uses": ["b"], "formula": "b+1"}},
      \{"name": "d", "marks": 4, "answer": "48",
        "follow_through": \{"uses": ["b", "a"], "formula": "a+b"}}
    ]}
    """
  json.decode_strict<Problem>(text) catch e { panic("{e}") }
}

// Reads answers such as "12 36 - 48", where a dash is a blank part.
fn answers_to(problem: Problem, written: Str) -> Answers {
  var answers = Answers()
  for index, word in written.words().list() {
    if word != "-" { answers[problem.parts[index].name] = word }
  }

  answers
}

// Returns each part and its outcome, once no check is left to do. The checker times out on the
// questions that expect one of `too_hard`.
fn outcomes(problem: Problem, answers: Answers, too_hard: [Str] = []) -> List<(Part, Outcome)> {
  var verdicts = Verdicts()
  for part in problem.parts {
    while Attempt { problem, answers, verdicts }.outcome(part) is :unchecked(question) {
      expect question.method == part.method
      verdicts[question] = if too_hard.has(question.expected) {
        :undecided("timed out")
      } else {
        pretend_checker.verdict_on(question)
      }
    }
  }

  attempt = Attempt { problem, answers, verdicts }
  problem.parts.map(part => (part, attempt.outcome(part)))
}

fn mark(written: Str, too_hard: [Str] = [], problem: Problem = sample_problem()) -> Text {
  outcomes(problem, answers_to(problem, written), too_hard)
    .map(((part, outcome)) => describe(part, outcome))
    .join(" ")
}

fn describe(part: Part, outcome: Outcome) -> Text {
  if marks_for(part, outcome) is some(marks) { return "{marks}" }
  if outcome is :held(earlier) { "held:{earlier}" } else { "flagged" }
}

test "right answers earn full marks, and blank ones none" {
  expect mark("12 36 37 48") == "2 3 1 4"
  expect mark("- - - -") == "0 0 0 0"
}

test "a mistake that's carried correctly through every part costs only itself" {
  expect mark("10 30 31 40") == "0 2 1 4"
}

test "a second mistake costs its own part, and can be followed in turn" {
  expect mark("10 29 30 39") == "0 0 1 4"
}

test "the key's answer earns full marks even after a mistake" {
  expect mark("10 36 37 48") == "0 3 1 4"
}

test "there's no second look without a mistake or an own value to follow" {
  expect mark("12 30 37 48", too_hard: ["3*a"]) == "2 0 1 4"
  expect mark("- 30 37 48", too_hard: ["3*a"]) == "0 0 1 4"
}

test "any accepted answer that isn't the key's own text is followed, even past a flag" {
  expect mark("012 30 - -", too_hard: ["3*a"]) == "2 flagged 0 0"
  expect mark("12 036 - 47", too_hard: ["12"]) == "flagged 3 0 0"
  expect mark("012 36 - 47", too_hard: ["12"]) == "flagged 3 0 held:a"
}

test "a blank part doesn't stop another part's mistake from being followed" {
  expect mark("- 30 31 42") == "0 0 1 4"
}

test "a blank that builds on an own value is worked out, and still earns nothing" {
  expect mark("10 - 31 40") == "0 0 1 4"
  expect mark("10 - 30 46") == "0 0 0 0"
}

// What the last part's second look is given, as a checker reads it. The parts are a, b = a, c = b,
// d, and e = c + d + a.
fn given_for(written: Str, method: Text? = none) -> Text {
  uses = [[false; 4], [true; 4], [false, true, false, false], [false; 4], [true, false, true, true]]
  parts = problem_of(uses.map(used => Sum { uses: used, tolerance: 0 })).parts
  problem = Problem { name: "1", parts: parts.map(part => Part { ..part, method }) }
  answers = answers_to(problem, written)
  follow = problem.parts[4].follow_through else panic("e builds on other parts")
  json.encode(Attempt { problem, answers, verdicts: Verdicts() }.givens_for(follow))
}

test "each part that's needed is given once, in the key's order" {
  expect given_for("7 - - -")
    == `[{"part":"a","value":"7"},{"part":"b","formula":"a"},{"part":"c","formula":"b"},`
      + `{"part":"d","value":"10"}]`

  // c builds on a, though the part in between is the key's.
  expect given_for("7 10 - -")
    == `[{"part":"a","value":"7"},{"part":"b","value":"10"},{"part":"c","formula":"b"},`
      + `{"part":"d","value":"10"}]`
}

test "a blank that builds on no own value has the key's, and what it uses isn't given" {
  expect given_for(each("10 - - 7", "- 10 - 7", "- - - 7"))
    == `[{"part":"a","value":"10"},{"part":"c","value":"10"},{"part":"d","value":"7"}]`
}

test "with a method, the key's text is carried as any other is, and a blank isn't" {
  written = each("10 - - 7", "- 10 - 7", "10 10 - 7", "- - - 7")
  expect given_for(written, "within 1")
    == given_for(written.replace("10", "010")).replace("010", "10")
}

test "a timeout is flagged, on the first look or the second" {
  expect mark("12 36 37 48", too_hard: ["36"]) == "2 flagged 1 4"
  expect mark("10 30 31 40", too_hard: ["3*a"]) == "0 flagged 1 4"
}

test "a part that may follow from a flagged one is held, unless it builds on a known mistake too" {
  expect mark("10 30 31 40", too_hard: ["12"]) == "flagged held:a 1 4"
  expect mark("10 36 37 46", too_hard: ["12"]) == "flagged 3 1 held:a"
}

test "a part is held behind a flagged one that it only builds on through another" {
  expect mark("10 36 38 -", too_hard: ["12"]) == "flagged 3 held:a 0"
}

// The sample, with one answer listed for partial credit.
fn listing(name: Str, answer: ListedAnswer, marks: Marks) -> Problem {
  parts = sample_problem().parts.map(part => if part.name == name {
    Part { ..part, partial_credit: Map.of_pairs([(answer, marks)]) }
  } else {
    part
  })

  Problem { name: "1", parts }
}

test "only a listed answer's own text earns its marks, and it's still a mistake to follow" {
  expect mark("10 30 31 40", problem: listing("a", "10", 1)) == "1 2 1 4"
  expect mark("10 30 31 40", problem: listing("a", "10", 2)) == "2 2 1 4"
  expect mark("010 30 31 40", problem: listing("a", "10", 1)) == "0 2 1 4"
  expect mark("12 10 - -", problem: listing("a", "10", 1)) == "2 0 0 0"
}

test "an answer that matches the key earns full marks, even if it's listed" {
  answer = each("12", "012")
  expect mark("{answer} 36 37 48", problem: listing("a", answer, 1)) == "2 3 1 4"
}

test "a listed answer has no mark until it's found to differ from the key" {
  expect mark("10 - - -", too_hard: ["12"], problem: listing("a", "10", each(1, 2)))
    == "flagged 0 0 0"
}

test "a listed answer that follows from a mistake earns the larger of the two marks" {
  expect mark("10 30 - -", problem: listing("b", "30", each(1, 2))) == "0 2 0 0"
  expect mark("10 30 - -", problem: listing("b", "30", 3)) == "0 3 0 0"
  expect mark("{each("11", "-")} 30 - -", problem: listing("b", "30", 1)) == "0 1 0 0"
}

test "a listed answer only waits while following through could earn it more" {
  (fewer, as_many) = (listing("b", "30", 1), listing("b", "30", 2))
  expect mark("10 30 - -", too_hard: ["3*a"], problem: fewer) == "0 flagged 0 0"
  expect mark("10 30 - -", too_hard: ["12"], problem: fewer) == "flagged held:a 0 0"
  expect mark("10 30 - -", too_hard: ["3*a"], problem: as_many) == "0 2 0 0"
  expect mark("10 30 - -", too_hard: ["12"], problem: as_many) == "flagged 2 0 0"
}

type Small = Int where 0 <= it <= 3

// A part that's the sum of the earlier ones that it uses, or else is 10.
data Sum { uses: [Bool; 4], tolerance: Small }
const sum_names = ["a", "b", "c", "d", "e"]

fn Sum.used(self, position: Int) -> List<Int> {
  [0, 1, 2, 3].filter(earlier => earlier < position and @uses[earlier])
}

// Works through the parts, and adds each one's error to it.
fn work_out(sums: [Sum], errors: [Int]) -> List<Int> {
  var values = List<Int>()
  for position, sum in sums {
    used = sum.used(position)
    value = if used.is_empty() { 10 } else { used.sum(earlier => values[earlier]) }
    values.push(value + errors[position])
  }

  values
}

// Each of the key's answers is off by its `rounding`, which its later answers don't carry.
fn problem_of(sums: [Sum], rounding: [Int] = [0; 5]) -> Problem {
  var parts = List<Part>()
  for position, value in work_out(sums, [0; 5]) {
    used: List<Name> = sums[position].used(position).map(earlier => sum_names[earlier])
    parts.push(Part {
      name: sum_names[position],
      marks: 1,
      answer: "{value + rounding[position]}",
      method: "within {sums[position].tolerance}",
      follow_through: if used.is_empty() {
        none
      } else {
        FollowThrough { uses: used, formula: used.join("+") }
      },
    })
  }

  Problem { name: "1", parts }
}

// Returns each part's marks, for a student who makes these errors and carries on correctly from
// them.
fn marks_after(
  sums: [Sum],
  errors: [Int],
  blanks: [Bool],
  rounding: [Int] = [0; 5],
) -> List<Marks?> {
  var answers = Answers()
  for position, value in work_out(sums, errors) {
    if not blanks[position] { answers[sum_names[position]] = "{value}" }
  }

  outcomes(problem_of(sums, rounding), answers).map(((part, outcome)) => marks_for(part, outcome))
}

fn marks_after_mistake(sums: [Sum], mistaken: Int, blanks: [Bool]) -> List<Marks?> {
  var errors = [0; 5], left_out = copy blanks
  errors[mistaken] = sums[mistaken].tolerance + 1
  left_out[mistaken] = false
  marks_after(sums, errors, left_out)
}

test "however the parts build on each other, one mistake costs only its own part" (sums: [Sum; 5]) {
  for mistaken in 0..5 {
    for position, marks in marks_after_mistake(sums, mistaken, blanks: [false; 5]) {
      expect marks == if position == mistaken { 0 } else { 1 }
    }
  }
}

test "whichever steps are skipped, one mistake costs no other part that's answered" (
  sums: [Sum; 5],
  blanks: [Bool; 5],
) {
  for mistaken in 0..5 {
    for position, marks in marks_after_mistake(sums, mistaken, blanks) {
      expect marks == if position == mistaken or blanks[position] { 0 } else { 1 }
    }
  }
}

// An error that's within its part's tolerance is rounding, and none is a skipped step.
test "with any mix of rounding, mistakes and blanks, each step earns its mark on its own merits" (
  sums: [Sum; 5],
  errors: [Small?; 5],
) {
  blanks = errors.map(error => error is none)
  for position, marks in marks_after(sums, errors.map(error => Int(error else 0)), blanks) {
    is_sound = errors[position] is some(error) and error <= sums[position].tolerance
    expect marks == if is_sound { 1 } else { 0 }
  }
}

// The student rounds just as the key does wherever they don't build on anything.
test "however the key is rounded, carrying on from the same rounding earns every mark" (
  sums: [Sum; 5],
  offsets: [Small; 5],
  skips: [Bool; 5],
) {
  var rounding = [0; 5], errors = [0; 5], blanks = skips
  for position, sum in sums {
    rounding[position] = min(offsets[position], sum.tolerance)
    if sum.used(position).is_empty() {
      errors[position] = rounding[position]
      blanks[position] = false
    }
  }

  for position, marks in marks_after(sums, errors, blanks, rounding) {
    expect marks == if blanks[position] { 0 } else { 1 }
  }
}
