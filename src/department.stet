// The department's folder. The commands and the worker share nothing but its journals.
import error
import io
import ./journal { Journal }
import ./records { Publication, Submission }

// The journals are separate so that handing in, which has to be quick, reads only the keys.
pub data Department { publications: Journal<Publication>, submissions: Journal<Submission> }

pub fn Department.open(folder: Path) -> Department {
  if not io.exists(folder) {
    fail error.other("there's no folder {folder.display()}: publish a key first, or give --folder")
  }

  Department {
    publications: Journal<Publication>.new("{folder}/keys.log"),
    submissions: Journal<Submission>.new("{folder}/submissions.log"),
  }
}
