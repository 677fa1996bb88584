// What's saved in the department's journals.
import json { Json }
import ./keys { AnswerKey, Name }
import ./marking { Answers, Question, Verdict }

// A later publication of the same assignment is a correction, and replaces the key.
pub data Publication { published: Moment, key: AnswerKey }
pub Publication is Json { is_saved = true }

// `answers` is by the name of the problem.
pub data Submission {
  student: Name,
  assignment: Name,
  arrived: Moment,
  answers: Map<Text, Answers>,
}

pub Submission is Json { is_saved = true }

// A later one for the same student and assignment replaces it.
pub data Extension { student: Name, assignment: Name, granted: Moment, due: Moment }
pub Extension is Json { is_saved = true }

pub data Finding is Json { question: Question, verdict: Verdict }

pub type Decision =
  | checked(List<Finding>)   // Checks that finish together are saved together, to share one sync.
  | ruled(Finding)           // A teacher has settled a flag.
  | retried(List<Question>)  // A teacher has sent flags back to the checkers.

pub Decision is Json { is_saved = true }

// What has been added to the journals since they were last read.
pub data News {
  publications: List<Publication>,
  submissions: List<Submission>,
  extensions: List<Extension>,
  decisions: List<Decision>,
}

// Returns none for work that was on time.
pub fn lateness(submission: Submission, due: Moment) -> Duration? {
  claim (result is none) == (submission.arrived <= due)
  claim if result is some(delay) { delay == submission.arrived - due }

  if submission.arrived > due { submission.arrived - due } else { none }
}

// Rounds up to a whole second, so that nothing is "late by 0s".
pub fn describe_lateness(delay: Duration?) -> Text {
  var text = "late by", seconds = (delay else return "on time").micros().ceil_div(1_000_000)
  for (unit, length) in [("d", 86_400), ("h", 3600), ("m", 60), ("s", 1)] {
    if seconds >= length { text.add(" {seconds / length}{unit}") }
    seconds %= length
  }

  text
}

expect describe_lateness(none) == "on time"
expect describe_lateness(1us) == "late by 1s"
expect describe_lateness(49h + 5s) == "late by 2d 1h 5s"
