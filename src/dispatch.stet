// Decides which question a free checker gets next. It only remembers whose turn it is: what's left
// to do comes from the gradebook, so nothing here needs to be saved.
import ./gradebook { Gradebook }
import ./marking { Question }
import ./turns { Line }

pub type PoolSize = u16 where it >= 1

// New work and the remarking of old work each have a line of their own.
type Lane = new_work | remarking

data Turn { lane: Lane, student: Text }

const turns_between_remarks = 3

type Lanes { new_work: Line = Line.new(), remarking: Line = Line.new() }

fn Lanes.line(self, lane: Lane) -> edit Line {
  match lane {
    :new_work => @new_work
    :remarking => @remarking
  }
}

spec fn Lanes.is_served(self, turn: Turn) -> Bool { @line(turn.lane).is_served(turn.student) }

fn Lanes.enqueue(edit self, book: Gradebook, student: Str) {
  claim every turn: Turn { @is_served(turn) == (old self).is_served(turn) }

  for (lane, _) in unchecked(book, student) {
    invariant every turn: Turn { @is_served(turn) == (old self).is_served(turn) }

    @line(lane).join(student)
  }
}

fn Lanes.end_turn(edit self, book: Gradebook, turn: Turn) {
  proved require @is_served(turn)
  claim every other: Turn {
    @is_served(other) == (other != turn and (old self).is_served(other))
  }

  @line(turn.lane).end_turn(turn.student)
  @enqueue(book, turn.student)
}

pub type Dispatcher {
  pool_size: PoolSize,
  lanes: Lanes = Lanes {},
  turns_since_remark: Int = 0,
  // The questions that are with a checker, and whose turn each one is.
  running: Map<Question, List<Turn>> = Map(),
}
  claim @running.size <= @pool_size

  // Each checker is on somebody's turn. A student who is being served in a lane has exactly one
  // checker for it, so their turn ends when it does, and any other student has none.
  claim every _, turns in @running { not turns.is_empty() }
  claim every turn: Turn {
    @running.values().sum(turns => turns.count_of(turn))
      == if @lanes.is_served(turn) { 1 } else { 0 }
  }

pub fn Dispatcher.new(pool_size: PoolSize) -> Dispatcher { Dispatcher { pool_size } }

pub fn Dispatcher.is_idle(self) -> Bool { @running.is_empty() and @next_lane() is none }

// Call this whenever a student may have something new to check.
pub fn Dispatcher.enqueue(edit self, book: Gradebook, student: Str) {
  @lanes.enqueue(book, student)
}

// Remarking gets any checker that new work doesn't want. So that a long rush can't put it off for
// good, it also gets an occasional turn when it has no checker at all.
fn Dispatcher.next_lane(self) -> Lane? {
  claim (result is none)
    == (@lanes.new_work.waiting.is_empty() and @lanes.remarking.waiting.is_empty())
  claim if result is some(lane) { not @lanes.line(lane).waiting.is_empty() }

  if @lanes.remarking.waiting.is_empty() {
    return if @lanes.new_work.waiting.is_empty() { none } else { :new_work }
  }

  is_overdue = @turns_since_remark >= turns_between_remarks and not @lanes.remarking.is_serving()
  if is_overdue or @lanes.new_work.waiting.is_empty() { :remarking } else { :new_work }
}

// A turn is one question.
pub fn Dispatcher.start_next(edit self, book: Gradebook) -> Question? {
  // No checker is left idle while a student waits, and no question goes to two checkers.
  claim if result is none {
    @running.size == @pool_size
      or (@lanes.new_work.waiting.is_empty() and @lanes.remarking.waiting.is_empty())
  }

  claim if result is some(question) {
    @running.has(question) and @running.size == old @running.size + 1
  }

  while @running.size < @pool_size {
    if @take_turn(book, try @next_lane()) is some(question) { return question }
  }

  none
}

// Serves the first student in the lane. Returns none if they don't need a checker of their own.
fn Dispatcher.take_turn(edit self, book: Gradebook, lane: Lane) -> Question? {
  proved require @running.size < @pool_size and not @lanes.line(lane).waiting.is_empty()
  claim @pool_size == old @pool_size
  claim if result is some(question) {
    @running.has(question) and @running.size == old @running.size + 1
  } else {
    @running.size == old @running.size
  }

  student =
    @lanes.line(lane).start_turn() else panic("next_lane chooses a line that has someone in it")
  turn = Turn { lane, student }
  questions = unchecked(book, student)
    .filter_map(((its_lane, question)) => if its_lane == lane { question } else { none })
  if questions.first_where(question => not @running.has(question)) is some(question) {
    @running[question] = [turn]
    @turns_since_remark = if lane is :remarking { 0 } else { @turns_since_remark + 1 }
    return question
  }

  if questions.first() is some(question) {
    @running[question].push(turn)  // It's being checked for someone else, so they share that.
  } else {
    @lanes.end_turn(book, turn)  // While they waited, other checks answered all that they had here.
  }

  none
}

// `book` has to have the question's verdict by now.
pub fn Dispatcher.finish(edit self, book: Gradebook, question: Question) {
  // It frees that checker, and no other.
  claim every other: Question {
    @running.has(other) == (other != question and (old @running).has(other))
  }

  served = @running.swap_remove(question) else panic("only a running question can finish")
  for index, turn in served {
    invariant every other: Turn {
      @running.values().sum(turns => turns.count_of(other)) + served[index..].count_of(other)
        == if @lanes.is_served(other) { 1 } else { 0 }
    }

    @lanes.end_turn(book, turn)
  }
}

fn unchecked(book: Gradebook, student: Str) -> List<(Lane, Question)> {
  var questions = List<(Lane, Question)>()
  for key in book.assignments_of(student) {
    for submission in book.counted_work(student, key) {
      parts = book.mark(submission, key)
      if not parts.any(marked => marked.outcome is :unchecked(_)) { continue }
      lane: Lane = if book.is_old_work(submission) { :remarking } else { :new_work }
      for marked in parts {
        if marked.outcome is :unchecked(question) { questions.push((lane, question)) }
      }
    }
  }

  questions
}
