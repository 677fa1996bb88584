// The worker's state: the gradebook and the turns, kept in step with each other.
import ./dispatch { Dispatcher, PoolSize }
import ./gradebook { Gradebook }
import ./marking { Question }
import ./records { Finding, News }

pub type Coordinator { pub readonly book: Gradebook = Gradebook.new(), dispatcher: Dispatcher }
  // Nobody is forgotten. A student whose counted work waits for a checker is in line or being
  // served.
  claim every student: Text {
    if @book.has_unchecked(student) { @dispatcher.has_place(student) }
  }

pub fn Coordinator.new(pool_size: PoolSize) -> Coordinator {
  Coordinator { dispatcher: Dispatcher.new(pool_size) }
}

// `finished` is the checks that have ended since the last call, and `news` has to include them.
pub fn Coordinator.catch_up(edit self, take news: News, finished: [Finding]) {
  students = @book.update(news)
  for index, student in students {
    invariant every other: Text {
      if @book.has_unchecked(other) { @dispatcher.has_place(other) or students[index..].has(other) }
    }

    @dispatcher.enqueue(@book, student)
  }

  for finding in finished { @dispatcher.finish(@book, finding.question) }
}

pub fn Coordinator.start_next(edit self) -> Question? { @dispatcher.start_next(@book) }

pub fn Coordinator.is_idle(self) -> Bool {
  // An idle worker has left no counted work unchecked.
  claim if result {
    every student: Text { not @book.has_unchecked(student) }
  }

  @dispatcher.is_idle()
}
