// marker [--folder FOLDER] COMMAND
//
// Reads the command line, runs one command and prints what it returns.
import cli
import error
import io
import printf
import sockets
import system
import tasks
import ./arguments { AnyName, Utf8Name }
import ./checker { Checker }
import ./department { Department }
import ./dispatch { PoolSize }
import ./flags { Ruling }
import ./gradebook { Gradebook }
import ./grades
import ./intake { max_upload_bytes }
import ./reports
import ./worker

// Marks multistep math homework through outside checkers.
data Marker {
  folder: cli.File?,  // where the department's records are (default: marking)
  command: Command,
}

type Command =
  | publish(key: cli.FileOrDash, Publish)  // publish an assignment's key, or correct it
  // hand in work, or redo it
  | submit(student: Utf8Name, assignment: Utf8Name, answers: cli.FileOrDash)
  // give one student a later deadline
  | extend(student: Utf8Name, assignment: Utf8Name, due: Moment)
  | work(Work)  // mark work as it arrives
  | results(assignment: AnyName, student: AnyName?)  // list the marks for every part
  | grades(assignment: AnyName, Grades)  // print each student's grade, as CSV
  | flags  // list the checks that need a teacher
  | rule(flag: Int, verdict: Ruling)  // settle a flag, as right or wrong
  | retry(flags: List<Int>)  // send these flags back to the checkers, or else all of them

data Publish {
  drop_parts: Bool,  // publish it even if it lacks parts that the current key has
}

data Work {
  checker: cli.Setting,    // the program that compares answers
  pool: PoolSize = 4,      // how many checkers may run at once
  timeout: Timeout = 30s,  // how long one check may take before it's flagged
  until_idle: Bool,        // exit once there's nothing left to check
}

data Grades {
  roster: cli.FileOrDash?,  // the class, one name to a line, to show who has handed in nothing
}

type Timeout = Duration where it > 0s, "has to be more than 0s"

Work is cli.Cli {
  checker as "--checker PROGRAM", timeout as "--timeout DURATION"
}

Grades is cli.Cli { roster as "--roster FILE" }
Marker is cli.Cli { folder as "--folder FOLDER", command as "COMMAND" }

fn read_key(file: cli.FileOrDash) -> List<u8> { io.reader_or_stdin(file.path()).read_all() }

fn read_upload(file: cli.FileOrDash) -> List<u8> {
  io.reader_or_stdin(file.path())
      .read_all(max_upload_bytes) catch io.Error { reason: :too_large, .. } {
    limit = system.unquoted_line(max_upload_bytes.with_commas())
    fail error.other("the answers are too large: the limit is {limit} bytes")
  }
}

fn read_roster(file: cli.FileOrDash) -> Text {
  io.reader_or_stdin(file.path()).read_all().into_text()
    else fail error.other("the roster isn't UTF-8 text")
}

fn print_line(line: Str) { io.write_stdout("{printf.replace_control_chars(line)}\n") }

// Whoever reads a report is told if a record may be missing from it.
fn print_report<E>(folder: Path, report: fn(Gradebook) -> Text fails E) {
  var department = Department.open(folder)
  book = department.read_gradebook()
  for warning in department.warnings() { Log.line(warning) }
  io.write_stdout(report(book))
}

fn run_worker(folder: Path, work: Work) {
  options = worker.Options {
    checker: Checker { program: work.checker, time_limit: work.timeout },
    pool_size: work.pool,
    stops_when_idle: work.until_idle,
  }

  // A signal cancels the work, which then needs long enough to stop its checkers.
  (_, received) = sockets.until_signal([:int, :term, :hup], checker.grace * 5, () => {
    // Canceling also makes file calls fail, which isn't worth reporting.
    worker.run(folder, options) catch e {
      if not tasks.is_canceled() { fail e }
    }
  })

  if received is some(signal) { Signals.exit_with_signal(signal) }
}

fn run(folder: Path, command: Command) {
  match command {
    :publish(key, options) =>
      print_line(intake.publish(folder, read_key(key), may_drop_parts: options.drop_parts))
    :submit(student, assignment, answers) => {
      upload = read_upload(answers)
      print_line(intake.submit(folder, student.typed, assignment.typed, upload))
    }
    :extend(student, assignment, due) =>
      print_line(intake.extend(folder, student.typed, assignment.typed, due))
    :work(work) => run_worker(folder, work)
    :results(assignment, student) =>
      print_report(folder, book => reports.results(book, assignment.typed, student?.typed))
    :grades(assignment, options) => {
      roster = if options.roster is some(file) { read_roster(file) } else { "" }
      print_report(folder, book => grades.list(book, assignment.typed, roster))
    }
    :flags => print_report(folder, flags.list)
    :rule(number, ruling) => print_line(flags.rule(folder, number, ruling))
    :retry(numbers) => print_line(flags.retry(folder, numbers))
  }
}

fn main() -> u8 {
  Marker { folder, command } = cli.read<Marker>("marker") catch e { return cli.report(e) }
  run(folder?.path() else "marking", command) catch e { return io.report(1, "marker: {e}") }
  0
}
