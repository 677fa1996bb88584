// Asks an outside checker one question. The program gets it as a line of JSON on its standard
// input, prints "right" or "wrong", and exits with 0.
import cli
import error
import exec
import json
import ./marking { Question, Verdict }

pub data Checker { program: cli.Setting, time_limit: Duration }

// How long a checker has to exit, between SIGTERM and SIGKILL.
pub const grace = 1s

const max_output_bytes = 1 << 20  // A runaway checker mustn't use up the worker's memory.
const max_quoted_bytes = 200

// Returns none if the worker is stopping. Fails if the program can't be started at all, since
// that's no reason to flag anyone's answer.
pub fn Checker.ask(self, question: Question) -> Verdict? {
  claim if succeeds and result is some(verdict) {
    last verdict_of returned read_out and read_out == verdict
  }

  options = exec.Start {
    input_permit: exec.any_input(),  // A checker has to treat a student's answer as data.
    group: :tree(0s),  // Whatever it starts ends with it, or the pool would have no real limit.
  }

  run = exec.run(
    "{@program.setting()}",
    options,
    timeout: @time_limit,
    max_output_bytes: max_output_bytes,
    input: "{json.encode(question)}\n",
    stop: exec.StopOptions { grace },
  ) catch e {
    e.result
  }

  match run.status {
    :canceled | :failed(:canceled) => none
    :not_runnable => fail error.other("can't run {@program.text()}: it isn't a program")
    :failed(reason) => fail error.other("can't run {@program.text()}: {reason}")
    else => verdict_of(run)
  }
}

fn verdict_of(run: exec.RunResult) -> Verdict {
  // Only a checker that ran to its end and said so can make an answer wrong, or right.
  spec is_clean = run.status is :exited(0) and run.complete
  claim (result is :wrong) == (is_clean and run.unchecked_output.trim() == "wrong".bytes)
  claim (result is :right) == (is_clean and run.unchecked_output.trim() == "right".bytes)

  reply = run.unchecked_output.trim()
  if run.status is :exited(0) and run.complete {
    if reply == "right".bytes { return :right }
    if reply == "wrong".bytes { return :wrong }
  }

  :undecided(match run.status {
    :timed_out => "the checker timed out"
    :too_large => "the checker printed too much"
    :killed(signal) => "the checker was killed by signal {signal}"
    :exited(0) if run.complete => "the checker said \"{excerpt(reply)}\""
    :exited(code) if code != 0 => "the checker exited with {code}{last_words(run.error)}"
    else => "the checker didn't finish"
  })
}

fn last_words(errors: [u8]) -> Text {
  line = errors.trim().split('\n').last() else return ""
  if line.is_empty() { "" } else { ": {excerpt(line)}" }
}

fn excerpt(output: [u8]) -> Text { output.utf8_lossy().first_bytes(max_quoted_bytes) }
