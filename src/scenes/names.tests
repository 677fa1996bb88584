// Names on the command line, and those that are refused.
import shlex
import system
import server/scenarios { CommandResult, read_file, run_command, wait }
import ../main {
  CheckerLog, Checkers, output_of, results, sevenths_key, with_department, with_saved_folder,
}
import ./handwritten { Folder, question, right, upload }

with scenarios
with Checkers = CheckerLog {}

// An argument that has just these bytes.
fn typed(name: [u8]) -> Text { shlex.join([system.decode_file_name(name)]) }

fn expect_not_utf8(arguments: Str) {
  outcome = run_command(arguments, input: "\{}")
  expect outcome.exit_code == 2 and outcome.stdout == "" and outcome.stderr.contains("isn't UTF-8")
  expect read_file("marking/submissions.log") is none
    and read_file("marking/extensions.log") is none
}

test "a name can't be empty, or begin or end with a space" {
  with_department(() => {
    name = each("''", "' ann'", "'ann '")
    command =
      each("submit {name} hw -", "extend {name} hw 2027-03-02T00:00:00Z", "results hw {name}")
    expect run_command(command) == CommandResult {
      exit_code: 2,
      stderr: "marker: STUDENT: can't be empty, or begin or end with a space (see --help)\n",
    }
  })
}

test "a name in Latin-1 is refused, and nothing is saved" {
  with_department(() => {
    name = typed([0x5a, 0x6f, 0xeb])
    expect_not_utf8(each("submit {name} hw -", "extend {name} hw 2027-03-02T00:00:00Z"))
  })
}

test "an assignment's name has to be UTF-8 too" {
  with_department(() => {
    name = typed([0x68, 0xe9])
    expect_not_utf8(each("submit ann {name} -", "extend ann {name} 2027-03-02T00:00:00Z"))
  })
}

test "a folder that already has a name in Latin-1 still opens" {
  folder = Folder {
    keys: [sevenths_key],
    uploads: [upload("Zo\u{10feeb}", "12 - -")],
    verdicts: [right(question("12", "12"))],
  }

  with_saved_folder(folder, () => {
    expect output_of("grades hw").lines()[1] == "Zo\u{10feeb},2.00,7,on time,0"
    expect results(typed([0x5a, 0x6f, 0xeb])).contains("on time: 2/7")
  })
}

// `private` is one of the characters that stand for bad bytes in an argument, but typed as itself.
type NamePiece = letter(Char) | high_byte(u8) | private(u8)

fn NamePiece.bytes(self) -> List<u8> {
  match self {
    :letter(letter) => concat(["{if letter < ' ' { ' ' } else { letter }}"])
    :high_byte(byte) => [byte | 0x80]
    :private(byte) => concat([system.decode_file_name([byte | 0x80])])
  }
}

test "any name is either graded exactly as it was typed, or refused as not UTF-8" (
  pieces: [NamePiece?; 3],
) {
  name = concat(["a", pieces.flat_map(piece => piece?.bytes() else []), "z"])
  submission = "submit {typed(name)} hw -"
  extension = "extend {typed(name)} hw 2027-03-02T00:00:00Z"
  with_department(() => {
    text = name.utf8() else {
      for command in [submission, extension] { expect_not_utf8(command) }
      return
    }

    wait(2h)
    expect run_command(submission, input: "\{}").exit_code == 0
    _ = output_of(extension)
    expect results(typed(name)).contains("on time: 0/6")

    // A name that differed from the roster's would have a row of its own.
    rows = run_command("grades hw --roster -", input: text).stdout.lines()[1..].map(row => copy row)
    expect rows.size == 1 and rows[0].ends_with(",0.00,6,on time,0")
  })
}
