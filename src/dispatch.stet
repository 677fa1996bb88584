// Decides which question a free checker gets next. It only remembers whose turn it is: what's left
// to do comes from the gradebook, so nothing here needs to be saved.
import ./gradebook { Gradebook }
import ./marking { Question }
import ./turns { Line }

pub type PoolSize = u16 where it >= 1

pub type Dispatcher {
  pool_size: PoolSize,
  line: Line = Line.new(),
  // The questions that are with a checker, and the students whose turn each one is.
  running: Map<Question, List<Text>> = Map(),
}
  claim @running.size <= @pool_size

pub fn Dispatcher.new(pool_size: PoolSize) -> Dispatcher { Dispatcher { pool_size } }

pub fn Dispatcher.is_idle(self) -> Bool { @running.is_empty() and @line.waiting.is_empty() }

// Call this whenever a student may have something new to check.
pub fn Dispatcher.enqueue(edit self, book: Gradebook, student: Str) {
  if not unchecked(book, student).is_empty() { @line.join(student) }
}

// A turn is one question. Returns none if every checker is busy or nobody is waiting.
pub fn Dispatcher.start_next(edit self, book: Gradebook) -> Question? {
  while @running.size < @pool_size {
    student = try @line.start_turn()
    questions = unchecked(book, student)
    if questions.first_where(question => not @running.has(question)) is some(question) {
      @running[question] = [student]
      return question
    }

    if questions.first() is some(question) {
      @running[question].push(student)  // It's being checked for someone else, so they share that.
    } else {
      @line.end_turn(student)  // Other students' checks have answered all of theirs.
    }
  }

  none
}

// `book` has to have the question's verdict by now.
pub fn Dispatcher.finish(edit self, book: Gradebook, question: Question) {
  students = @running.swap_remove(question) else panic("only a running question can finish")
  for student in students {
    @line.end_turn(student)
    @enqueue(book, student)
  }
}

fn unchecked(book: Gradebook, student: Str) -> List<Question> {
  var questions = List<Question>()
  for key in book.assignments_of(student) {
    for submission in book.counted_work(student, key) {
      for marked in take book.mark(submission, key) {
        if take marked.outcome is :unchecked(question) { questions.push(question) }
      }
    }
  }

  questions
}
