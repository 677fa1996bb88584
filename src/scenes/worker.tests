// The worker: its pool, remarking, stopping, and running beside the other commands.
import exec
import tasks
import server/scenarios { read_file, run_command, start_command, wait, write_file }
import ../main {
  CheckerLog, Checkers, answers, corrected_key, output_of, publish, refusal, results, sample_key,
  submit, totals, with_department, work,
}
import ./handwritten { Key }

with scenarios
with Checkers = CheckerLog {}

test "a rush shares the pool, and work that's marked after the deadline is still on time" {
  with_department(() => {
    wait(59m + 55s)
    worker = start_command("work --checker slow --pool 3")
    _ = tasks.map_index(8, i => submit("s{i}", "{100 + i} {300 + 3 * i} {301 + 3 * i}"))
    wait(20s)
    expect totals() == List.filled_by(8, i => "s{i}, on time: 3/6")
    expect Checkers.peak() == 3
    expect refusal("work --checker slow").contains("another worker")
    worker.signal(:term)
    expect worker.wait_for_exit(5s) == 143
  })
}

test "a corrected key remarks old work, and only the parts that it changes" {
  with_department(() => {
    _ = submit("ann", "10 30 31")
    _ = submit("bo", "12 36 37")
    work()
    before = Checkers.answers()
    publish(corrected_key)
    expect results("bo").contains("1(c)  ?/1  waiting for a checker")
    work("--pool 1")
    expect Checkers.answers() == "{before} 31 37"
    expect results("ann").contains("1(c)  1/1  correct") and results("bo").contains("0/1  wrong")
  })
}

test "stopping the worker flags nothing, and the next run finishes the work" {
  with_department(() => {
    _ = submit("ann", "12 36? 37")
    worker = start_command("work --checker slow")
    wait(5s)
    worker.signal(each(:term, :int, :kill))
    expect worker.wait_for_exit(5s) is not none
    expect results().contains("1(b)  ?/3  waiting for a checker")
    expect run_command("work --checker quick --until-idle").exit_code == 0
    expect totals() == ["ann, on time: 6/6"] and Checkers.answers() == "12 36? 36? 37"
  })
}

test "a worker whose journal is put back from a backup stops, and the next run marks everyone" {
  with_department(() => {
    _ = submit("ann", "12 36 37")
    backup = read_file("marking/submissions.log") else panic("ann has handed in")
    _ = submit("bo", "10 30 31")
    worker = start_command("work --checker quick")
    wait(1m)

    // The journal is restored, and grows to its old size before the worker looks again.
    write_file("marking/submissions.log", backup)
    _ = submit("cy", "11 33 34")
    wait(1m)
    expect worker.exit_code() == 1 and worker.stderr().contains("submissions.log")
    work()
    expect totals() == ["ann, on time: 6/6", "cy, on time: 3/6"]
  })
}

test "a missing checker stops the worker, and flags nothing" {
  with_department(() => {
    _ = submit("ann", "12 36 37")
    Exec.only_scripts = true
    expect refusal("work --checker absent").contains("can't run absent")
    expect output_of("flags") == "nothing is flagged\n"
  })
}

test "handing in, correcting, marking and reading can all happen at once" {
  set_time_limit(120s)
  with_department(() => {
    worker = start_command("work --checker quick --pool 2")
    simulate(only: [], () => {
      _ = tasks.all(
        () => submit("ann", "10 30 31"),
        () => submit("bo", "12 36 37"),
        () => publish(corrected_key),
        () => results(),
      )
    })

    wait(1m)
    expect totals() == ["ann, on time: 3/6", "bo, on time: 5/6"] and worker.exit_code() is none
  })
}

test "a running worker marks an assignment that's published and handed in at the same time" {
  set_time_limit(120s)
  with_department(() => {
    _worker = start_command("work --checker quick")
    simulate(only: [], () => {
      _ = tasks.all(
        () => submit("ann", "12 36 37"),
        () => {
          publish(Key { ..sample_key, assignment: "quiz" })
          expect run_command("submit ann quiz -", input: answers("10 30 31")).exit_code == 0
        },
      )
    })

    wait(1m)
    expect totals() == ["ann, on time: 6/6"]
    expect output_of("results quiz").starts_with("ann, on time: 3/6\n")
  })
}
