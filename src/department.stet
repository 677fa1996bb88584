// The department's folder. The commands and the worker share nothing but its journals.
import error
import io
import ./gradebook { Gradebook }
import ./journal { Journal }
import ./records { Decision, Publication, Submission }

// The journals are separate so that handing in, which has to be quick, reads only the keys.
pub data Department {
  publications: Journal<Publication>,
  submissions: Journal<Submission>,
  decisions: Journal<Decision>,
}

pub fn Department.open(folder: Path) -> Department {
  if not io.exists(folder) {
    fail error.other("there's no folder {folder.display()}: publish a key first, or give --folder")
  }

  Department {
    publications: Journal<Publication>.new("{folder}/keys.log"),
    submissions: Journal<Submission>.new("{folder}/submissions.log"),
    decisions: Journal<Decision>.new("{folder}/verdicts.log"),
  }
}

// Brings `book` up to date with what has been saved since the last call. Returns the students who
// may have something new to check, other than by a checker's finding.
pub fn Department.read_into(edit self, edit book: Gradebook) -> List<Text> {
  var students = List<Text>(), affects_everyone = false
  for publication in @publications.read_new() {
    book.publish(publication)
    affects_everyone = true
  }

  for submission in take @submissions.read_new() {
    students.push(submission.student)
    book.receive(submission)
  }

  for decision in @decisions.read_new() {
    if decision is not :checked(_) { affects_everyone = true }
    match decision {
      :checked(findings) => for finding in findings { book.record(finding) }
      :ruled(finding) => book.rule(finding)
      :retried(questions) => for question in questions { book.retry(question) }
    }
  }

  if affects_everyone { book.students() } else { students }
}

pub fn read_gradebook(folder: Path) -> Gradebook {
  var department = Department.open(folder), book = Gradebook.new()
  _ = department.read_into(edit book)
  book
}
