// The department's folder. The commands and the worker share nothing but its journals.
import error
import io
import ./gradebook { Gradebook }
import ./journal { Journal }
import ./records { Publication, Submission }

// The journals are separate so that handing in, which has to be quick, reads only the keys.
pub data Department { publications: Journal<Publication>, submissions: Journal<Submission> }

pub fn Department.open(folder: Path) -> Department {
  if not io.exists(folder) {
    fail error.other("there's no folder {folder.display()}: publish a key first, or give --folder")
  }

  Department {
    publications: Journal<Publication>.new("{folder}/keys.log"),
    submissions: Journal<Submission>.new("{folder}/submissions.log"),
  }
}

// Brings `book` up to date with what has been saved since the last call.
pub fn Department.read_into(edit self, edit book: Gradebook) {
  for publication in @publications.read_new() { book.publish(publication) }
  for submission in take @submissions.read_new() { book.receive(submission) }
}

pub fn read_gradebook(folder: Path) -> Gradebook {
  var department = Department.open(folder), book = Gradebook.new()
  department.read_into(edit book)
  book
}
