// Decides which question a free checker gets next. It only remembers whose turn it is: what's left
// to do comes from the gradebook, so nothing here needs to be saved.
import ./gradebook { Gradebook }
import ./keys { AnswerKey }
import ./marking { Question }
import ./records { Submission }
import ./turns { Line }

pub type PoolSize = u16 where it >= 1

// New work and the remarking of old work each have a line of their own.
type Lane = new_work | remarking

data Turn { lane: Lane, student: Text }

const turns_between_remarks = 3

type Lanes { new_work: Line = Line.new(), remarking: Line = Line.new() }

fn Lanes.line(self, lane: Lane) -> edit Line {
  match lane {
    :new_work => @new_work
    :remarking => @remarking
  }
}

spec fn Lanes.is_served(self, turn: Turn) -> Bool { @line(turn.lane).is_served(turn.student) }

spec fn Lanes.is_waiting(self, turn: Turn) -> Bool { @line(turn.lane).is_waiting(turn.student) }

spec fn Lanes.keeps_place(self, before: Lanes, turn: Turn) -> Bool {
  @line(turn.lane).keeps_place(before.line(turn.lane), turn.student)
}

spec fn Lanes.keeps_order(self, before: Lanes) -> Bool {
  every turn: Turn {
    if before.is_waiting(turn) { @keeps_place(before, turn) }
  }
}

spec fn Lanes.has_place(self, student: Str) -> Bool {
  @new_work.places.has(student) or @remarking.places.has(student)
}

// True if everyone who had a place in `before` still has one, or else has nothing left to check.
spec fn Lanes.drops_nobody(self, before: Lanes, book: Gradebook) -> Bool {
  every student: Text {
    if before.has_place(student) and book.has_unchecked(student) { @has_place(student) }
  }
}

fn Lanes.enqueue(edit self, book: Gradebook, student: Str) {
  claim if book.has_unchecked(student) { @has_place(student) }
  claim @drops_nobody(old self, book)
  claim @keeps_order(old self)
  claim every turn: Turn { @is_served(turn) == (old self).is_served(turn) }

  for index, (lane, _) in unchecked(book, student) {
    invariant @drops_nobody(old self, book) and (index == 0 or @has_place(student))

    @line(lane).join(student)
  }
}

fn Lanes.end_turn(edit self, book: Gradebook, turn: Turn) {
  proved require @is_served(turn)
  claim @drops_nobody(old self, book)
  claim @keeps_order(old self)
  claim every other: Turn {
    @is_served(other) == (other != turn and (old self).is_served(other))
  }

  @line(turn.lane).end_turn(turn.student)
  @enqueue(book, turn.student)
}

pub type Dispatcher {
  pool_size: PoolSize,
  lanes: Lanes = Lanes {},
  turns_since_remark: Int = 0,
  // The questions that are with a checker, and whose turn each one is.
  running: Map<Question, List<Turn>> = Map(),
}
  claim @running.size <= @pool_size

  // Each checker is on somebody's turn. A student who is being served in a lane has exactly one
  // checker for it, so their turn ends when it does, and any other student has none.
  claim every _, turns in @running { not turns.is_empty() }
  claim every turn: Turn {
    @running.values().sum(turns => turns.count_of(turn))
      == if @lanes.is_served(turn) { 1 } else { 0 }
  }

pub fn Dispatcher.new(pool_size: PoolSize) -> Dispatcher { Dispatcher { pool_size } }

pub spec fn Dispatcher.has_place(self, student: Str) -> Bool { @lanes.has_place(student) }

pub fn Dispatcher.is_idle(self) -> Bool {
  claim result
    == (@running.is_empty()
      and @lanes.new_work.waiting.is_empty()
      and @lanes.remarking.waiting.is_empty())
  claim if result {
    every student: Text { not @has_place(student) }
  } by {
    no_place_is_left_behind(self)
  }

  @running.is_empty() and @next_lane() is none
}

proof fn no_place_is_left_behind(dispatcher: Dispatcher) {
  spec lanes = dispatcher.lanes
  claim if dispatcher.running.is_empty()
      and lanes.new_work.waiting.is_empty()
      and lanes.remarking.waiting.is_empty() {
    every student: Text { not dispatcher.has_place(student) }
  }

  prove every student: Text {
    if dispatcher.running.is_empty() {
      not lanes.is_served(Turn { lane: :new_work, student })
        and not lanes.is_served(Turn { lane: :remarking, student })
    }
  }
}

// Call this whenever a student may have something new to check.
pub fn Dispatcher.enqueue(edit self, book: Gradebook, student: Str) {
  claim if book.has_unchecked(student) { @has_place(student) }
  claim @lanes.drops_nobody(old @lanes, book)

  // However much anyone hands in, they get ahead of nobody who was waiting.
  claim @lanes.keeps_order(old @lanes) and identical(@running, old @running)

  @lanes.enqueue(book, student)
}

// Remarking gets any checker that new work doesn't want. So that a long rush can't put it off for
// good, it also gets an occasional turn when it has no checker at all.
fn Dispatcher.next_lane(self) -> Lane? {
  claim (result is none)
    == (@lanes.new_work.waiting.is_empty() and @lanes.remarking.waiting.is_empty())
  claim if result is some(lane) { not @lanes.line(lane).waiting.is_empty() }

  if @lanes.remarking.waiting.is_empty() {
    return if @lanes.new_work.waiting.is_empty() { none } else { :new_work }
  }

  is_overdue = @turns_since_remark >= turns_between_remarks and not @lanes.remarking.is_serving()
  if is_overdue or @lanes.new_work.waiting.is_empty() { :remarking } else { :new_work }
}

// True if the student's counted work in that lane waits for the question, by the current key.
spec fn is_due(book: Gradebook, turn: Turn, question: Question) -> Bool {
  opaque
  any key: AnswerKey {
    identical(book.current_key(key.assignment), some(key)) and is_due_in(book, turn, key, question)
  }
}

spec fn is_due_in(book: Gradebook, turn: Turn, key: AnswerKey, question: Question) -> Bool {
  opaque

  claim if result { not book.uploads(turn.student, key.assignment).is_empty() }

  any work: Submission {
    work.student == turn.student
      and book.is_counted(work, key)
      and is_due_for(book, work, key, turn.lane, question)
  }
}

spec fn is_due_for(
  book: Gradebook,
  work: Submission,
  key: AnswerKey,
  lane: Lane,
  question: Question,
) -> Bool {
  book.awaits(work, key, question) and book.is_remarking_spec(work) == (lane is :remarking)
}

// True if the student is in that lane's line, with a question that no checker has yet.
spec fn Dispatcher.is_owed(self, book: Gradebook, turn: Turn) -> Bool {
  @lanes.is_waiting(turn)
    and any question: Question { is_due(book, turn, question) and not @running.has(question) }
}

// A turn is one question.
pub fn Dispatcher.start_next(edit self, book: Gradebook) -> Question? {
  // No checker is left idle while a student waits, and no question goes to two checkers.
  claim if result is none {
    @running.size == @pool_size
      or (@lanes.new_work.waiting.is_empty() and @lanes.remarking.waiting.is_empty())
  }

  claim if result is some(question) {
    not (old @running).has(question)
      and @running.has(question)
      and @running.size == old @running.size + 1
  }

  // The question is for one student's turn, and is one that their work waits for.
  claim if result is some(question) {
    @running.get(question) is some([turn]) and is_due(book, turn, question)
  }

  // Nobody who has something to check is passed over. Either it's their turn, or they keep their
  // place, and a turn in their lane has gone to someone who was ahead of them.
  claim every owed: Turn {
    if (old self).is_owed(book, owed) {
      if result is some(question)
          and @running.get(question) is some([turn])
          and turn.lane == owed.lane {
        turn == owed
          or (@lanes.keeps_place(old @lanes, owed)
            and (old @lanes).line(turn.lane).is_ahead(turn.student, owed.student))
      } else {
        @lanes.keeps_place(old @lanes, owed)
      }
    }
  }

  claim @lanes.drops_nobody(old @lanes, book)

  while @running.size < @pool_size {
    invariant every question: Question { @running.has(question) == (old @running).has(question) }

    // The turns that are skipped are those of students who needed no checker.
    invariant every owed: Turn {
      if (old self).is_owed(book, owed) { @lanes.keeps_place(old @lanes, owed) }
    }

    if @take_turn(book, try @next_lane()) is some(question) { return question }
  }

  none
}

// Serves the first student in the lane. Returns none if they don't need a checker of their own.
fn Dispatcher.take_turn(edit self, book: Gradebook, lane: Lane) -> Question? {
  proved require @running.size < @pool_size and not @lanes.line(lane).waiting.is_empty()
  spec first = Turn { lane, student: (old @lanes).line(lane).waiting[0] }
  claim @pool_size == old @pool_size and @lanes.drops_nobody(old @lanes, book)
  claim every question: Question {
    @running.has(question) == ((old @running).has(question) or result == question)
  }

  claim if result is some(question) {
    @running.get(question) is some([turn])
      and turn == first
      and is_due(book, first, question)
      and not (old @running).has(question)
  } else {
    not (old self).is_owed(book, first)
  }

  claim every other: Turn {
    if other != first and (old @lanes).is_waiting(other) {
      @lanes.keeps_place(old @lanes, other)
        and (other.lane != lane or (old @lanes).line(lane).is_ahead(first.student, other.student))
    }
  }

  claim if result is some(question) {
    @running.has(question) and @running.size == old @running.size + 1
  } else {
    @running.size == old @running.size
  }

  student =
    @lanes.line(lane).start_turn() else panic("next_lane chooses a line that has someone in it")
  turn = Turn { lane, student }
  questions = questions_for(book, turn)
  if questions.first_where(question => not @running.has(question)) is some(question) {
    @running[question] = [turn]
    @turns_since_remark = if lane is :remarking { 0 } else { @turns_since_remark + 1 }
    return question
  }

  if questions.first() is some(question) {
    @running[question].push(turn)  // It's being checked for someone else, so they share that.
  } else {
    @lanes.end_turn(book, turn)  // While they waited, other checks answered all that they had here.
  }

  none
}

// `book` has to have the question's verdict by now.
pub fn Dispatcher.finish(edit self, book: Gradebook, question: Question) {
  // It frees that checker, and no other.
  claim every other: Question {
    @running.has(other) == (other != question and (old @running).has(other))
  }

  claim @lanes.keeps_order(old @lanes) and @lanes.drops_nobody(old @lanes, book)

  served = @running.swap_remove(question) else panic("only a running question can finish")
  for index, turn in served {
    invariant every other: Turn {
      @running.values().sum(turns => turns.count_of(other)) + served[index..].count_of(other)
        == if @lanes.is_served(other) { 1 } else { 0 }
    }

    invariant @lanes.keeps_order(old @lanes) and @lanes.drops_nobody(old @lanes, book)

    @lanes.end_turn(book, turn)
  }
}

fn questions_for(book: Gradebook, turn: Turn) -> List<Question> {
  claim every question: Question { result.has(question) == is_due(book, turn, question) }

  unchecked(book, turn.student)
    .filter_map(((lane, question)) => if lane == turn.lane { question } else { none })
}

fn unchecked(book: Gradebook, student: Str) -> List<(Lane, Question)> {
  claim every lane: Lane {
    every question: Question {
      result.has((lane, question)) == is_due(book, Turn { lane, student }, question)
    }
  }

  claim if book.has_unchecked(student) { not result.is_empty() } by {
    unchecked_work_is_due(book, student)
  }

  var found = List<(Lane, Question)>()
  assigned = book.assignments_of(student)
  for index, key in assigned {
    invariant every lane: Lane {
      every question: Question {
        found.has((lane, question)) == any done in assigned[..index] {
          is_due_in(book, Turn { lane, student }, done, question)
        }
      }
    }

    found.append(unchecked_in_assignment(book, student, key))
  }

  found
}

fn unchecked_in_assignment(
  book: Gradebook,
  student: Str,
  key: AnswerKey,
) -> List<(Lane, Question)> {
  claim every lane: Lane {
    every question: Question {
      result.has((lane, question)) == is_due_in(book, Turn { lane, student }, key, question)
    }
  }

  var found = List<(Lane, Question)>()
  counted = book.counted_work(student, key)
  for index, work in counted {
    invariant every lane: Lane {
      every question: Question {
        found.has((lane, question))
          == any done in counted[..index] { is_due_for(book, done, key, lane, question) }
      }
    }

    found.append(unchecked_in_work(book, work, key))
  }

  found
}

fn unchecked_in_work(book: Gradebook, work: Submission, key: AnswerKey) -> List<(Lane, Question)> {
  claim every lane: Lane {
    every question: Question {
      result.has((lane, question)) == is_due_for(book, work, key, lane, question)
    }
  }

  parts = book.mark(work, key)
  if not parts.any(marked => marked.outcome is :unchecked(_)) { return [] }
  lane: Lane = if book.is_remarking(work) { :remarking } else { :new_work }
  parts.filter_map(marked => if marked.outcome is :unchecked(question) {
    (lane, question)
  } else {
    none
  })
}

proof fn unchecked_work_is_due(book: Gradebook, student: Str) {
  claim if book.has_unchecked(student) {
    any question: Question {
      is_due(book, Turn { lane: :new_work, student }, question)
        or is_due(book, Turn { lane: :remarking, student }, question)
    }
  }
}
