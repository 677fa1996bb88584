// The department's folder. The commands and the worker share nothing but its journals.
import error
import io
import ./gradebook { Gradebook }
import ./journal { Journal }
import ./records { Decision, Extension, News, Publication, Submission }

// The journals are separate so that handing in, which has to be quick, reads only the keys and
// the extensions.
pub data Department {
  publications: Journal<Publication>,
  submissions: Journal<Submission>,
  extensions: Journal<Extension>,
  decisions: Journal<Decision>,
}

pub fn Department.open(folder: Path) -> Department {
  if not io.exists(folder) {
    fail error.other("there's no folder {folder.display()}: publish a key first, or give --folder")
  }

  Department {
    publications: Journal<Publication>.new(folder, "keys.log"),
    submissions: Journal<Submission>.new(folder, "submissions.log"),
    extensions: Journal<Extension>.new(folder, "extensions.log"),
    decisions: Journal<Decision>.new(folder, "verdicts.log"),
  }
}

pub fn Department.read_new(edit self) -> News {
  News {
    publications: @publications.read_new(),
    submissions: @submissions.read_new(),
    extensions: @extensions.read_new(),  // No upload is seen without an extension saved before it.
    decisions: @decisions.read_new(),
  }
}

pub fn Department.read_gradebook(edit self) -> Gradebook {
  var book = Gradebook.new()
  _ = book.update(@read_new())
  book
}

// Call this after reading.
pub fn Department.warnings(self) -> List<LogLine> {
  @publications.warnings()
    + @submissions.warnings()
    + @extensions.warnings()
    + @decisions.warnings()
}
