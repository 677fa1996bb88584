import cli
import exec { FakeExec, FakeStreams, Script, Scripts }
import system { FakeEnv }
import tasks
import ./marking { Given }

with Exec, Scripts = FakeExec.new(),
  Net = FakeStreams.new(),
  Env = FakeEnv { vars: Map(), arguments: ["--checker", "check"] }

data Options is cli.Cli { checker: cli.Setting }

fn ask() -> Verdict? {
  program = cli.read<Options>("test").checker
  given = Given { part: "a", value: "10" }
  question = Question { expected: "3*a", given: [given], answer: "30", method: none }
  Checker { program, time_limit: 30s }.ask(question)
}

fn verdict_when(steps: [exec.ScriptStep], code: Int = 0) -> Verdict? {
  Exec.register("check", Script { steps: [:read_to_end] + steps, code })
  ask()
}

test "a checker reads the question and prints its verdict" {
  expect verdict_when([:stdout("right\n")]) == :right
  expect verdict_when([:sleep(29s), :stderr("hmm"), :stdout("wrong")]) == :wrong
  expect Exec.stdin_of(0)
    == `{"expected":"3*a","given":[{"part":"a","value":"10"}],"answer":"30"}` + "\n"
}

test "a timeout is undecided, even if the checker had printed a verdict" {
  expect verdict_when([:stdout("wrong\n"), :sleep(31s)]) == :undecided("the checker timed out")
}

test "a checker that breaks or babbles is undecided" {
  expect verdict_when([:stdout("wrong"), :stderr("trace\nno memory\n")], code: 1)
    == :undecided("the checker exited with 1: no memory")
  expect verdict_when([], code: 3) == :undecided("the checker exited with 3")
  expect verdict_when([]) == :undecided(`the checker said ""`)
  expect verdict_when([:stdout("wrong?")]) == :undecided(`the checker said "wrong?"`)
  expect verdict_when([:stdout("wrong" + " ".repeat(1 << 20))])
    == :undecided("the checker printed too much")
}

test "a check that's interrupted has no verdict" {
  expect tasks.cancel_when(() => verdict_when([:sleep(20s)]), () => { _ = tasks.sleep(1s) }) is none
}

test "a checker that can't be started is the operator's problem" {
  expect ask() fails _
  Exec.register("check", Script { runnable: false })
  expect ask() fails _
}
