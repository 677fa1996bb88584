import ./keys { Part, Problem }
import ./marking { Answers, Question }
import ./records { Finding, Publication }

const due = Moment.epoch()

// Parts a and b are worth 2 and 3 marks. The answer y is right, n is wrong and ? is undecided.
fn sample_book(late_penalty: Percent, marks_for_b: u32 = 3) -> Gradebook {
  parts: List<Part> = [
    Part { name: "a", marks: 2, answer: "y" },
    Part { name: "b", marks: marks_for_b, answer: "y" },
  ]

  var book = Gradebook.new()
  key = AnswerKey { assignment: "hw", due, late_penalty, problems: [Problem { name: "1", parts }] }
  book.publish(Publication { published: due - 1h, key })
  for answer in ["y", "n"] {
    question = Question { expected: "y", given: [], answer, method: none }
    book.record(Finding { question, verdict: if answer == "y" { :right } else { :wrong } })
  }

  book
}

fn upload(student: Name, delay: Duration, written: Str) -> Submission {
  by_part = Answers.of_pairs([("a", written[..1]), ("b", written[1..])])
  answers = Map<Text, Answers>.of_pairs([("1", by_part)])
  Submission { student, assignment: "hw", arrived: due + delay, answers }
}

fn rows_of(book: Gradebook, roster: Str = "") -> Text {
  list(book, "hw", roster).trim_prefix("student,grade,out_of,status,penalty\n")
}

fn row_for(late_penalty: Percent, uploads: [(Duration, Str)]) -> Text {
  var book = sample_book(late_penalty)
  for (delay, written) in uploads { book.receive(upload("ann", delay, written)) }
  rows_of(book)
}

test "the grade is the best after the penalty, and the earliest on a tie" {
  expect row_for(10, [(0s, "ny"), (1h, "yy"), (25h, "yn")]) == "ann,4.50,5,late,10\n"
  expect row_for(40, [(1h, "yy"), (0s, "ny")]) == "ann,3.00,5,on time,0\n"
  expect row_for(20, [(73h, "yy"), (25h, "nn"), (49h, "yy"), (1h, "nn")]) == "ann,2.00,5,late,60\n"
  expect row_for(0, [(1h, "yy")]) == "ann,5.00,5,late,0\n"
  expect row_for(99, [(1h, "yy")]) == "ann,0.05,5,late,99\n"
}

test "undecided parts only hold up a grade that they could beat" {
  expect row_for(10, [(0s, "?y")]) == "ann,,5,waiting,\n"
  expect row_for(39, [(0s, "ny"), (1h, "??")]) == "ann,,5,waiting,\n"
  expect row_for(40, [(0s, "ny"), (1h, "??")]) == "ann,3.00,5,on time,0\n"
  expect row_for(40, [(0s, "n?"), (1h, "yy")]) == "ann,3.00,5,late,40\n"
  expect row_for(100, [(1h, "??")]) == "ann,0.00,5,late,100\n"
}

test "a grade is exact, however many marks there are" {
  var book = sample_book(33, marks_for_b: 4_294_967_295)
  book.receive(upload("ann", 1h, "yy"))
  expect rows_of(book) == "ann,2877628088.99,4294967297,late,33\n"
}

test "a name is quoted if it has a comma, a quotation mark or a line break" {
  var book = sample_book(0)
  for name in ["a, b", `c "d"`, "e\nf", "g\rh", "i j's", "=1+1"] {
    book.receive(upload(name, 0s, "yy"))
  }

  names = ["=1+1", `"a, b"`, `"c ""d"""`, "\"e\nf\"", "\"g\rh\"", "i j's"]
  expect rows_of(book) == names.map(name => "{name},5.00,5,on time,0\n").join("")
}

test "work for another assignment gives no row, or a missing one if the student is on the roster" {
  var book = sample_book(0)
  book.receive(Submission { ..upload("ann", 0s, "yy"), assignment: "quiz" })
  expect list(book, "hw") == "student,grade,out_of,status,penalty\n"
  expect rows_of(book, roster: "ann") == "ann,,5,missing,\n"
}

test "a roster may come from a spreadsheet" {
  var book = sample_book(0)
  book.receive(upload("ann", 0s, "yy"))
  expect rows_of(book, roster: "\u{feff}ann\u{a0}\r\n \t\r\n\tLee, Jo \r\nann")
    == "\"Lee, Jo\",,5,missing,\nann,5.00,5,on time,0\n"
}
