// marker [--folder FOLDER] COMMAND
//
// Reads the command line, runs one command and prints what it returns.
import cli
import io
import printf
import ./department
import ./intake
import ./keys { Name }
import ./reports

// Marks multistep math homework through outside checkers.
data Marker {
  folder: cli.File?,  // where the department's records are (default: marking)
  command: Command,
}

type Command =
  | publish(key: cli.FileOrDash)  // publish an assignment's key, or correct it
  | submit(student: Name, assignment: Name, answers: cli.FileOrDash)  // hand in work, or redo it
  | results(assignment: Name, student: Name?)  // list the marks for every part

Marker is cli.Cli { folder as "--folder FOLDER", command as "COMMAND" }

fn read_input(file: cli.FileOrDash) -> List<u8> { io.reader_or_stdin(file.path()).read_all() }

fn print_line(line: Str) { io.write_stdout("{printf.replace_control_chars(line)}\n") }

fn run(folder: Path, command: Command) {
  match command {
    :publish(key) => print_line(intake.publish(folder, read_input(key)))
    :submit(student, assignment, answers) =>
      print_line(intake.submit(folder, student, assignment, read_input(answers)))
    :results(assignment, student) =>
      io.write_stdout(reports.results(department.read_gradebook(folder), assignment, student))
  }
}

fn main() -> u8 {
  Marker { folder, command } = cli.read<Marker>("marker") catch e { return cli.report(e) }
  run(folder?.path() else "marking", command) catch e { return io.report(1, "marker: {e}") }
  0
}
