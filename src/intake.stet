// Takes in keys and extensions from teachers and work from students. Each function returns a
// receipt to print.
import error
import io
import json
import system
import ./deadlines
import ./department { Department }
import ./journal { Journal }
import ./keys { AnswerKey, Name, Problem }
import ./marking { Answers }
import ./records { Extension, Publication, Submission }

// Every upload stays in memory for the whole term, in each command that needs marks.
pub const max_upload_bytes = 1_048_576

pub fn publish(folder: Path, text: [u8], may_drop_parts: Bool) -> Text {
  // Unless the teacher asks for it, a correction leaves no answer without its part.
  claim before Journal<Publication>.append(_, saved) {
    may_drop_parts
      or (last Journal<Publication>.read_new returned earlier
        and keeps_current_parts(saved.key, earlier))
  }

  key = json.decode_strict<AnswerKey>(text) catch e { fail invalid("the key is invalid", e) }
  io.make_folders(folder)
  var department = Department.open(folder)

  // No other key can be saved between the comparison and the save.
  _lock = io.lock("{folder}/")
  if not may_drop_parts {
    refuse_missing_parts(key, department.publications.read_new())
  }

  department.publications.append(Publication { published: Clock.now(), key })
  "published {key.assignment}, due {key.due}"
}

fn current_key(publications: [Publication], assignment: Str) -> read AnswerKey? {
  publications.last_where(publication => publication.key.assignment == assignment)?.key
}

fn refuse_missing_parts(key: AnswerKey, earlier: [Publication]) {
  claim succeeds == keeps_current_parts(key, earlier)

  current = current_key(earlier, key.assignment) else return
  missing = current.parts_missing_from(key)
  if missing.is_empty() { return }
  labels = system.unquoted_line(missing.map(((problem, part)) => "{problem}({part})").join(", "))
  fail error.other(
    "the key lacks {labels}, which the current key has: give --drop-parts to publish it anyway"
  )
}

spec fn keeps_current_parts(key: AnswerKey, earlier: [Publication]) -> Bool {
  current = earlier.last_where(each => each.key.assignment == key.assignment) else return true
  every problem in current.key.problems {
    every part in problem.parts { key.has_part(problem.name, part.name) }
  }
}

pub fn extend(folder: Path, student: Name, assignment: Name, due: Moment) -> Text {
  // It saves just the extension that was asked for, and says nothing until it has.
  claim if succeeds { Journal<Extension>.append returned _ }
  claim before Journal<Extension>.append(_, saved) {
    saved.student == student and saved.assignment == assignment and saved.due == due
  }

  var department = Department.open(folder)
  publications = department.publications.read_new()
  key = current_key(publications, assignment) else fail keys.no_such_assignment(assignment)

  department.extensions.append(Extension { student, assignment, granted: Clock.now(), due })
  "{assignment} is due {deadlines.terms_under(key, due).due} for {student}"
}

pub fn submit(folder: Path, student: Name, assignment: Name, text: [u8]) -> Text {
  proved require text.size <= max_upload_bytes

  // There's no receipt until the work has been saved, under the student's name.
  claim if succeeds { Journal<Submission>.append returned _ }
  claim before Journal<Submission>.append(_, saved) {
    saved.student == student
      and saved.assignment == assignment
      and last Clock.now returned now
      and saved.arrived == now
      and last tidy returned kept
      and identical(saved.answers, kept)
  }

  // Nothing that's amiss with the extensions can stop the work from being saved, or its receipt.
  claim before Journal<Extension>.read_new(_) { Journal<Submission>.append returned _ }
  claim if Journal<Submission>.append returned _ { succeeds }

  // No time that's spent waiting for the folder can make work late.
  claim before Clock.now() { Department.open never called }

  // The time is read once all of the work is here, and before anything that could make it wait.
  arrived = Clock.now()
  written = json.decode_strict<Map<Text, Answers>>(text) catch e {
    fail invalid("the answers are invalid", e)
  }

  var department = Department.open(folder)
  publications = department.publications.read_new()
  key = current_key(publications, assignment) else fail keys.no_such_assignment(assignment)

  submission = Submission { student, assignment, arrived, answers: tidy(written, key) }
  department.submissions.append(submission)

  receipt = "received {assignment} from {student} at {arrived}"
  timing = timing_of(submission, key, edit department.extensions) catch e {
    :in_doubt(["warning: {e}"])
  }

  match timing {
    :known(delay) => "{receipt}, {records.describe_lateness(delay)}"
    :in_doubt(warnings) => {
      for warning in warnings { Log.line(warning) }
      receipt
    }
  }
}

// Work that was on time has no delay.
type Timing = known(delay: Duration?) | in_doubt(warnings: List<LogLine>)

// Work that seems late is in doubt if the student's extension may have been lost.
fn timing_of(work: Submission, key: AnswerKey, edit extensions: Journal<Extension>) -> Timing {
  granted = extensions.read_new()
  extension =
    granted.last_where(each => each.student == work.student and each.assignment == work.assignment)
  delay = records.lateness(work, deadlines.terms_under(key, extension?.due).due)
  if delay is none { return :known(none) }
  warnings = extensions.warnings()
  if warnings.is_empty() { :known(delay) } else { :in_doubt(warnings) }
}

// A json.Error's own text hides a map's keys, which here say what part is at fault.
fn invalid(complaint: LogLine, cause: json.Error) -> error.Error {
  error.other("{complaint}: {system.unquoted_line(cause.public_message())}")
}

spec fn answer_in(answers: Map<Text, Answers>, problem: Str, part: Str) -> Str? {
  answers.get(problem)?.get(part)
}

spec fn trimmed(answer: Str?) -> Str? {
  if answer is some(text) and not text.is_blank() { text.trim() } else { none }
}

// Drops the blank answers. An answer to a part that doesn't exist is refused, since it's probably a
// typo that would cost the student marks.
fn tidy(written: Map<Text, Answers>, key: AnswerKey) -> Map<Text, Answers> {
  // Each answer that isn't blank is kept under its own part, and nothing is added.
  claim if succeeds {
    every problem: Text {
      every part: Text {
        answer_in(result, problem, part) == trimmed(answer_in(written, problem, part))
      }
    }
  }

  var tidied = Map<Text, Answers>()
  for name, answers in written {
    invariant every problem: Text {
      every part: Text {
        answer_in(tidied, problem, part)
          == if _rest.has(problem) { none } else { trimmed(answer_in(written, problem, part)) }
      }
    }

    problem = key.problems.first_where(problem => problem.name == name)
      else fail error.other("the assignment has no problem {name}")
    kept = tidy_problem(answers, problem)
    if not kept.is_empty() { tidied[name] = kept }
  }

  tidied
}

fn tidy_problem(written: Answers, problem: Problem) -> Answers {
  claim if succeeds {
    every part: Text { result.get(part) == trimmed(written.get(part)) }
  }

  var tidied = Answers()
  for name, answer in written {
    invariant every part: Text {
      tidied.get(part) == if _rest.has(part) { none } else { trimmed(written.get(part)) }
    }

    if not problem.parts.any(part => part.name == name) {
      fail error.other("problem {problem.name} has no part {name}")
    }

    if not answer.is_blank() { tidied[name] = answer.trim() }
  }

  tidied
}
