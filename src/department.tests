// Plays generated terms through the commands and their journals, with a worker that catches up late
// and checkers that say anything. After each step, all that a teacher can read has to match a plain
// model, which is written from README.md and NOTES.md and shares no code with the program.
import json
import system { FakeDisk, FakeLog }
import tasks
import ./coordinator { Coordinator }
import ./flags { Ruling }
import ./grades
import ./intake
import ./keys { AnswerKey, FollowThrough, ListedAnswer, Marks, Name, Part, Percent, Problem }
import ./marking { Question, Verdict }
import ./records { Finding }
import ./reports

with Fs, Disk, FileInfo, FileControl = FakeDisk.new(), Log = FakeLog.new()

type Student = ann | bo | cy
type Assignment = hw | quiz
type Value = x | y  // With so few, students and problems often share a question.
type Reply = right | wrong | timeout
type Basis = nothing | first | previous | all

// A part's key, or none if the problem has no such part.
data Scheme {
  answer: Value,
  basis: Basis,
  formula: Value,
  method: Value?,
  marks: (Few, Few),
  credit: [Few; 2]?,  // For x and for y, up to the part's worth. One that gets 0 isn't listed.
}

type Few = u8 where it <= 2

// Problem 1 has the parts a, b and c, and problem 2 has a and b. Only 1(a) is always there.
data Paper { first: Scheme, others: [Scheme?; 4], due_step: StepNumber, penalty: Penalty }

table Penalty | percent: Percent {
  free        | 0
  mild        | 15
  harsh       | 60
  total       | 100
}

const slots = [("1", "a"), ("1", "b"), ("1", "c"), ("2", "a"), ("2", "b")]

type Action =
  | publish(Assignment, Paper)
  | submit(Student, Assignment, [Value?; 5])
  | extend(Student, Assignment, due_step: StepNumber)
  | finish(choice: u8, Reply)
  | finish_many([Reply; 7])
  | rule(choice: u8, Ruling)
  | retry(choice: u8?)
  | restart

data Step { action: Action, is_worker_behind: Bool }

// A short term seldom gets as far as a ruling, so all of them are long.
const term_length = 40
type Steps = [Step; term_length]
const steps_in_a_day = 6
const step_length = 24h / steps_in_a_day
type StepNumber = u8 where it <= term_length

// The model.

data ModelPart { problem: Name, name: Name, scheme: Scheme, uses: List<Name> }
data Upload { student: Student, assignment: Assignment, answers: Map<Text, Text>, step: Int }
data Row { marks: Int?, status: Text, check: Text? = none }

type Model {
  papers: Map<Assignment, Paper> = Map(),
  uploads: List<Upload> = [],
  extensions: Map<(Student, Assignment), Int> = Map(),
  replies: Map<Text, Reply> = Map(),  // By the check, in the words that `flags` has for it.
  flagged: List<Text> = [],           // Flag 1 is the first.
}

fn ModelPart.label(self) -> Text { "{@problem}({@name})" }
fn ModelPart.worth(self) -> Int { @scheme.marks.0 + @scheme.marks.1 }

fn ModelPart.listed_marks(self, answer: Value) -> Int? {
  marks = min(Int((try @scheme.credit)[Int(answer)]), @worth())
  if marks == 0 { none } else { marks }
}

fn Paper.parts(self) -> List<ModelPart> {
  var parts = List<ModelPart>()
  for index, (problem, name) in slots {
    scheme = (if index == 0 { some(@first) } else { @others[index - 1] }) else continue
    earlier = parts.filter(part => part.problem == problem).map(part => part.name)
    uses = match scheme.basis {
      :nothing => earlier[..0]
      :first => earlier.first_items(1)
      :previous => earlier.last_items(1)
      :all => earlier[..]
    }

    parts.push(ModelPart { problem, name, scheme, uses })
  }

  parts
}

fn wording(expected: Str, given: [(Text, Text)], method: Text?, answer: Str) -> Text {
  givens = given.map(((name, value)) => "given {name} = {value} ").join("")
  "expected {expected} {givens}{method.map(name => "method {name} ") else ""}answer {answer}"
}

fn first_check(part: ModelPart, upload: Upload) -> Text? {
  method = part.scheme.method.map(value => "{value}")
  wording(part.scheme.answer.name, [], method, try upload.answers.get(part.label()))
}

fn Model.first_reply(self, part: ModelPart, upload: Upload) -> Reply? {
  @replies.get(try first_check(part, upload))
}

// Returns the row for a check that has no verdict, or else none.
fn Model.pending(self, check: Str) -> Row? {
  match @replies.get(check) {
    none => Row { marks: none, status: "waiting for a checker", check }
    some(:timeout) => {
      number = (@flagged.find(check) else panic("it has been flagged")) + 1
      Row { marks: none, status: "waiting for a teacher (flag {number})", check }
    }
    else => none
  }
}

fn ModelPart.builds_on(self, other: ModelPart, parts: [ModelPart]) -> Bool {
  parts.any(used => {
    used.problem == @problem
      and @uses.has(used.name)
      and (used.label() == other.label() or used.builds_on(other, parts))
  })
}

fn ModelPart.has_own_value(self, upload: Upload) -> Bool {
  if @scheme.method is not none { return upload.answers.has(@label()) }
  upload.answers.get(@label()) is some(answer) and answer != @scheme.answer.name
}

fn ModelPart.is_skipped(self, parts: [ModelPart], upload: Upload) -> Bool {
  not upload.answers.has(@label())
    and parts.any(other => @builds_on(other, parts) and other.has_own_value(upload))
}

fn ModelPart.is_given(self, other: ModelPart, parts: [ModelPart], upload: Upload) -> Bool {
  parts.any(used => {
    used.problem == @problem
      and @uses.has(used.name)
      and (used.label() == other.label()
        or (used.is_skipped(parts, upload) and used.is_given(other, parts, upload)))
  })
}

// A slip gets its listed marks, unless it has earned more without the list, or still might.
fn Model.row(self, part: ModelPart, parts: [ModelPart], upload: Upload) -> Row {
  row = @row_without_list(part, parts, upload)
  if @first_reply(part, upload) != :wrong { return row }
  answer = Value.from_name(upload.answers[part.label()]) else panic("every answer is a Value")
  listed = part.listed_marks(answer) else return row
  at_best = row.marks else Int(part.scheme.marks.0)
  if at_best > listed { row } else { Row { marks: listed, status: "partial credit" } }
}

fn Model.row_without_list(self, part: ModelPart, parts: [ModelPart], upload: Upload) -> Row {
  check = first_check(part, upload) else return Row { marks: 0, status: "blank" }
  if @pending(check) is some(row) { return row }
  if @replies[check] == :right { return Row { marks: part.worth(), status: "correct" } }

  sources = parts.filter(other => part.builds_on(other, parts))
  has_mistake = sources.any(other => @first_reply(other, upload) == :wrong)
  has_rounding =
    sources.any(other => @first_reply(other, upload) == :right and other.has_own_value(upload))
  if has_mistake or has_rounding {
    given = parts.filter(other => part.is_given(other, parts, upload)).map(other => {
      stand_in = if other.is_skipped(parts, upload) {
        "f{other.scheme.formula} (skipped)"
      } else {
        "{other.scheme.answer}"
      }

      ("{other.name}", upload.answers.get(other.label()) else stand_in)
    })

    method = part.scheme.method.map(value => "{value}")
    second = wording("f{part.scheme.formula}", given, method, upload.answers[part.label()])
    if @pending(second) is some(row) { return row }
    if @replies[second] == :right {
      return Row { marks: part.scheme.marks.0, status: "follow-through" }
    }
  } else {
    for other in sources {
      if upload.answers.has(other.label()) and @first_reply(other, upload) != :right {
        return Row { marks: none, status: "waiting for {other.label()}" }
      }
    }
  }

  Row { marks: 0, status: "wrong" }
}

fn Model.due_step(self, student: Student, assignment: Assignment) -> Int {
  max(Int(@papers[assignment].due_step), @extensions.get((student, assignment)) else 0)
}

// Returns none for work that was on time.
fn Model.penalty(self, upload: Upload) -> Int? {
  paper = @papers[upload.assignment]
  var lost: Int? = none
  for _ in @due_step(upload.student, upload.assignment)..upload.step by steps_in_a_day {
    lost = min((lost else 0) + paper.penalty.percent, 100)
  }

  lost
}

fn Model.counted(self, student: Student, assignment: Assignment) -> List<Upload> {
  own = @uploads.filter(upload => upload.student == student and upload.assignment == assignment)
  own.filter(upload => {
    not own.any(later => later.step > upload.step and @penalty(later) == @penalty(upload))
  })
}

// What `results` should print, without its spacing or how late the late work was.
fn Model.results(self, assignment: Assignment) -> List<Text> {
  paper = @papers[assignment]
  parts = paper.parts()
  var lines = List<Text>()
  for upload in Student.all.flat_map(student => @counted(student, assignment)) {
    var rows = List<Text>(), earned = 0, possible = 0, open: Int? = none
    for part in parts {
      row = @row(part, parts, upload)
      possible += part.worth()
      if row.marks is some(marks) { earned += marks } else { open = (open else 0) + part.worth() }
      shown = row.marks.map(marks => "{marks}") else "?"
      rows.push("{part.label()} {shown}/{part.worth()} {row.status}")
    }

    timing = if @penalty(upload) is none { "on time" } else { "late" }
    rest = open.map(marks => " so far, with {marks} still to be decided") else ""
    lines.push("{upload.student}, {timing}: {earned}/{possible}{rest}")
    lines.append(rows)
  }

  if lines.is_empty() { ["nothing has been handed in"] } else { lines }
}

// In hundredths. A part that has no mark yet gets full marks or none.
fn Model.points(self, upload: Upload, is_hopeful: Bool) -> Int {
  parts = @papers[upload.assignment].parts()
  marks = parts.sum(part => {
    @row(part, parts, upload).marks else if is_hopeful { part.worth() } else { 0 }
  })

  marks * 100 - marks * (@penalty(upload) else 0)
}

// What `grades` should print, after its header.
fn Model.grades(self, assignment: Assignment) -> List<Text> {
  out_of = @papers[assignment].parts().sum(part => part.worth())
  Student.all.filter_map(student => {
    counted = @counted(student, assignment)
    best = try counted.first_where(upload => {
      counted.all(other => @points(other, false) <= @points(upload, false))
    })

    points = @points(best, false)
    if counted.any(other => @points(other, true) > points) { return "{student},,{out_of},waiting," }
    timing = @penalty(best).map(lost => "late,{lost}") else "on time,0"
    "{student},{(F64(points) / 100.0).to_fixed(2)},{out_of},{timing}"
  })
}

// Returns each check that a counted part waits for, and where, as in "ann: hw 1(b)".
fn Model.awaited(self) -> List<(Text, Text)> {
  var found = List<(Text, Text)>()
  for student in Student.all {
    // A student's assignments are listed in the order that they first handed them in.
    own = @uploads.filter(upload => upload.student == student).map(upload => upload.assignment)
    for assignment in Set.of(own) {
      parts = @papers[assignment].parts()
      for upload in @counted(student, assignment) {
        for part in parts {
          check = @row(part, parts, upload).check else continue
          found.push((check, "{student}: {assignment} {part.label()}"))
        }
      }
    }
  }

  found
}

fn Model.unchecked(self) -> List<Text> {
  @awaited().map(((check, _)) => check).filter(check => not @replies.has(check))
}

fn Model.open_flags(self) -> List<Text> {
  awaited = @awaited().map(((check, _)) => check)
  @flagged.filter(check => @replies.get(check) == :timeout and awaited.has(check))
}

// What `flags` should print, on one line.
fn Model.flags(self) -> Text {
  var text = ""
  for check in @open_flags() {
    text.add(" flag {(@flagged.find(check) else panic("it's flagged")) + 1}: timed out {check}")
    for (awaited, place) in @awaited() {
      if awaited == check { text.add(" from {place}") }
    }
  }

  if text == "" { "nothing is flagged" } else { text.trim() }
}

// The program, beside the model.

const folder: Path = "marking"
const pool_size = 2

type Term {
  start: Moment,
  model: Model = Model {},
  department: Department,
  coordinator: Coordinator = Coordinator.new(pool_size),
  running: List<Question> = [],
  finished: List<Finding> = [],
}

fn check_of(question: Question) -> Text {
  given = question.given.map(each_given => {
    (each_given.part, each_given.value else "{each_given.formula else ""} (skipped)")
  })

  wording(question.expected, given, question.method, question.answer)
}

fn Term.deadline(self, due_step: Int) -> Moment { @start + step_length * due_step + 30s }

fn Term.publish(edit self, assignment: Assignment, paper: Paper) {
  var by_problem = Map<Text, List<Part>>()
  for part in paper.parts() {
    scheme = part.scheme
    var partial_credit = Map<ListedAnswer, Marks>()
    for value in Value.all {
      if part.listed_marks(value) is some(marks) { partial_credit[value.name] = u32(marks) }
    }

    by_problem.get_or_insert(part.problem, []).push(Part {
      name: part.name,
      marks: u32(part.worth()),
      answer: scheme.answer.name,
      method: scheme.method.map(value => "{value}"),
      follow_through: if part.uses.is_empty() {
        none
      } else {
        FollowThrough { uses: part.uses, formula: "f{scheme.formula}", marks: scheme.marks.0 }
      },
      partial_credit,
    })
  }

  due = @deadline(paper.due_step)
  problems = by_problem.map((name, parts) => Problem { name, parts })
  key = AnswerKey {
    assignment: assignment.name,
    due,
    late_penalty: paper.penalty.percent,
    problems,
  }

  kept = paper.parts().map(part => part.label())
  current = @model.papers.get(assignment)?.parts() else []
  lost = current.map(part => part.label()).filter(label => not kept.has(label))
  if not lost.is_empty() { expect_refusal(key, lost) }
  _ = intake.publish(folder, json.encode(key), may_drop_parts: not lost.is_empty())
  @model.papers[assignment] = paper
}

fn expect_refusal(key: AnswerKey, lost: [Text]) {
  saved = io.read("{folder}/keys.log")
  complaint = intake.publish(folder, json.encode(key), may_drop_parts: false) catch e { "{e}" }
  labels = slots.map(((problem, name)) => "{problem}({name})")
  expect labels.filter(label => complaint.contains(label)) == lost
  expect io.read("{folder}/keys.log") == saved
}

fn Term.submit(edit self, student: Student, assignment: Assignment, values: [Value?], step: Int) {
  var written = Map<Text, Map<Text, Text>>(), answers = Map<Text, Text>()
  for index, part in @model.papers[assignment].parts() {
    written.get_or_insert(part.problem, Map())[part.name] = " {values[index]?.name else ""} "
    if values[index] is some(value) { answers[part.label()] = value.name }
  }

  receipt = intake.submit(folder, student.name, assignment.name, json.encode(written))
  expect receipt.ends_with("on time") == (step <= @model.due_step(student, assignment))
  @model.uploads.push(Upload { student, assignment, answers, step })
}

fn Term.extend(edit self, student: Student, assignment: Assignment, due_step: Int) {
  receipt = intake.extend(folder, student.name, assignment.name, @deadline(due_step))
  @model.extensions[(student, assignment)] = due_step
  expect receipt
    == "{assignment} is due {@deadline(@model.due_step(student, assignment))} for {student}"
}

fn Term.finish(edit self, choice: Int, reply: Reply) {
  if @running.is_empty() { return }
  question = @running.remove(choice % @running.size)
  verdict: Verdict = match reply {
    :right => :right
    :wrong => :wrong
    :timeout => :undecided("timed out")
  }

  @department.decisions.append(:checked([Finding { question, verdict }]))
  @finished.push(Finding { question, verdict })

  check = check_of(question)
  if @model.replies.has(check) { return }  // A teacher got there first.
  @model.replies[check] = reply
  if reply == :timeout { _ = @model.flagged.push_unique(check) }
}

fn Term.rule(edit self, choice: Int, ruling: Ruling) {
  if @model.flagged.is_empty() { return }
  index = choice % @model.flagged.size
  _ = flags.rule(folder, index + 1, ruling)
  @model.replies[@model.flagged[index]] = if ruling == :right { :right } else { :wrong }
}

fn Term.retry(edit self, choice: u8?) {
  var chosen = @model.open_flags(), numbers = List<Int>()
  if choice is some(index) and not chosen.is_empty() {
    chosen = [chosen[index % chosen.size]]
    numbers = [(@model.flagged.find(chosen[0]) else panic("it's flagged")) + 1]
  }

  expect flags.retry(folder, numbers).starts_with("{chosen.size} flag")
  for check in chosen { _ = @model.replies.swap_remove(check) }
}

// One round of the worker's loop.
fn Term.catch_up(edit self) {
  @coordinator.catch_up(@department.read_new(), replace(edit @finished, []))
  unchecked = @model.unchecked()
  while @coordinator.start_next() is some(question) {
    expect unchecked.has(check_of(question)) and not @running.has(question)
    @running.push(question)
  }

  expect @running.size <= pool_size
  expect @coordinator.is_idle() == @running.is_empty()
  if @running.is_empty() { expect unchecked == [] }
}

fn Term.compare(self) {
  var afresh = Department.open(folder)
  book = afresh.read_gradebook()
  for assignment in Assignment.all {
    printed = reports.results(book, assignment.name, none)
    lines = printed.lines().filter(line => line != "").map(line => {
      (before, late) = line.cut_text(" by ")
      total = late?.cut(':').1.map(rest => ":{rest}") else ""
      "{before.words().list().join(" ")}{total}"
    })

    expect lines == @model.results(assignment)
    rows = grades.list(book, assignment.name).lines()[1..].map(line => copy line)
    expect rows == @model.grades(assignment)
  }

  expect flags.list(book).words().list().join(" ") == @model.flags()
}

fn Term.play(edit self, action: Action, step: Int) {
  match action {
    :publish(assignment, paper) => @publish(assignment, paper)
    :submit(student, assignment, values) => @submit(student, assignment, values, step)
    :extend(student, assignment, due_step) => @extend(student, assignment, due_step)
    :finish(choice, reply) => @finish(choice, reply)
    :finish_many(replies) => for reply in replies {
      @catch_up()
      @finish(0, reply)
    }
    :rule(choice, ruling) => @rule(choice, ruling)
    :retry(choice) => @retry(choice)
    :restart => self = Term { start: @start, model: @model, department: Department.open(folder) }
  }
}

fn play_term(papers: [Paper; 2], steps: [Step]) {
  io.make_folders(folder)
  var term = Term { start: Clock.now(), department: Department.open(folder) }
  for index, assignment in Assignment.all { term.publish(assignment, papers[index]) }
  for number, step in steps {
    term.play(step.action, number)
    if not step.is_worker_behind { term.catch_up() }
    term.compare()
    _ = tasks.sleep(step_length)
  }

  // With its flags sent back to checkers that now answer, every part gets a mark.
  term.retry(none)
  term.catch_up()
  while not term.running.is_empty() {
    term.finish(0, :wrong)
    term.retry(none)
    term.catch_up()
  }

  term.compare()
  for assignment in Assignment.all {
    expect not term.model.results(assignment).any(line => line.contains("?"))
  }
}

test "whatever happens, all that's shown is the model's" (papers: [Paper; 2], steps: Steps) {
  set_time_limit(120s)
  play_term(papers, steps)
}
