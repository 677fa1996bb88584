// Takes in keys from teachers and work from students. Each function returns a receipt to print.
import error
import io
import json
import system
import ./department { Department }
import ./keys { AnswerKey, Name }
import ./marking { Answers }
import ./records { Publication, Submission }

pub fn publish(folder: Path, text: [u8]) -> Text {
  key = json.decode_strict<AnswerKey>(text) catch e { fail invalid("the key is invalid", e) }
  io.make_folders(folder)
  Department.open(folder).publications.append(Publication { published: Clock.now(), key })
  "published {key.assignment}, due {key.due}"
}

pub fn submit(folder: Path, student: Name, assignment: Name, text: [u8]) -> Text {
  // The time is read once all of the work is here, and before anything that could make it wait.
  arrived = Clock.now()
  written = json.decode_strict<Map<Text, Answers>>(text) catch e {
    fail invalid("the answers are invalid", e)
  }

  var department = Department.open(folder)
  publications = department.publications.read_new()
  key = publications.last_where(publication => publication.key.assignment == assignment)?.key
    else fail error.other("there's no assignment {assignment}")

  submission = Submission { student, assignment, arrived, answers: tidy(written, key) }
  department.submissions.append(submission)
  timing = records.describe_lateness(records.lateness(submission, key))
  "received {assignment} from {student} at {arrived}, {timing}"
}

// A json.Error's own text hides a map's keys, which here say what part is at fault.
fn invalid(complaint: LogLine, cause: json.Error) -> error.Error {
  error.other("{complaint}: {system.unquoted_line(cause.public_message())}")
}

// Drops the blank answers. An answer to a part that doesn't exist is refused, since it's probably a
// slip that would cost the student marks.
fn tidy(written: Map<Text, Answers>, key: AnswerKey) -> Map<Text, Answers> {
  var tidied = Map<Text, Answers>()
  for name, answers in written {
    problem = key.problems.first_where(problem => problem.name == name)
      else fail error.other("the assignment has no problem {name}")
    for part_name, answer in answers {
      if not problem.parts.any(part => part.name == part_name) {
        fail error.other("problem {name} has no part {part_name}")
      }

      if not answer.is_blank() {
        tidied.get_or_insert(name, Answers())[part_name] = answer.trim()
      }
    }
  }

  tidied
}
