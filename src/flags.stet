// A teacher's part: the questions that no checker could decide.
import error
import printf
import ./department { Department }
import ./gradebook { Gradebook }
import ./marking { Given, Question, Verdict }
import ./records { Finding }

pub type Ruling = right | wrong

// `places` says whose marks are waiting for it, as in "ann: hw 1(b)".
data OpenFlag { number: Int, question: Question, reason: Text, places: List<Text> = [] }

// A flag on work that has been replaced, or under a key that has been corrected, isn't open.
fn open_flags(book: Gradebook) -> List<OpenFlag> {
  var found = Map<Question, OpenFlag>()
  for student in book.students().sorted() {
    for key in book.assignments_of(student) {
      for submission in book.counted_work(student, key) {
        for marked in book.mark(submission, key) {
          :flagged(question) = marked.outcome else continue
          number = book.flag_number(question)
          reason = book.flag_reason(question)
          edit flag = found.get_or_insert(question, OpenFlag { number, question, reason })
          flag.places.push("{student}: {key.assignment} {marked.label()}")
        }
      }
    }
  }

  found.values().sorted_by(flag => flag.number)
}

pub fn list(book: Gradebook) -> Text {
  flags = open_flags(book)
  if flags.is_empty() { "nothing is flagged\n" } else { flags.map(describe).join("\n") }
}

fn describe(flag: OpenFlag) -> Text {
  question = flag.question
  var lines: List<Text> = ["flag {flag.number}: {flag.reason}", "  expected  {question.expected}"]
  for given in question.given {
    lines.push("  given     {given.part} = {describe_given(given)}")
  }

  if question.method is some(method) { lines.push("  method    {method}") }
  lines.push("  answer    {question.answer}")
  for place in flag.places { lines.push("  from      {place}") }
  lines.map(line => "{printf.replace_control_chars(line)}\n").join("")
}

fn describe_given(given: Given) -> Text {
  if given.formula is some(formula) { return "{formula} (skipped)" }
  given.value else panic("a part that has no formula has a value")
}

// A flag that's already settled can be ruled on again, so that a mistake can be put right.
pub fn rule(folder: Path, number: Int, ruling: Ruling) -> Text {
  var department = Department.open(folder)
  book = department.read_gradebook()
  question = book.flagged_question(number) else fail error.other("there's no flag {number}")
  verdict: Verdict = match ruling {
    :right => :right
    :wrong => :wrong
  }

  department.decisions.append(:ruled(Finding { question, verdict }))
  "flag {number}: {question.answer} is {ruling.name} for {question.expected}"
}

// Sends the given flags back to the checkers, or else all the open ones.
pub fn retry(folder: Path, numbers: [Int]) -> Text {
  var department = Department.open(folder)
  open = open_flags(department.read_gradebook())
  for number in numbers {
    if not open.any(flag => flag.number == number) { fail error.other("flag {number} isn't open") }
  }

  chosen = open.filter(flag => numbers.is_empty() or numbers.has(flag.number))
  if not chosen.is_empty() {
    department.decisions.append(:retried(chosen.map(flag => flag.question)))
  }

  "{chosen.size.with_noun("flag", "flags")} sent back to the checkers"
}
