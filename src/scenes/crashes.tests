// Commands that are killed, lose power or meet a failing disk.
import tasks
import server/scenarios { check_all_or_nothing, power_loss, run_command, wait, write_file }
import ../main {
  CheckerLog, Checkers, answers, corrected_key, output_of, results, submit, totals, with_department,
  work,
}

with scenarios
with Checkers = CheckerLog {}

test "whatever fails, work that got a receipt is kept and marked" {
  set_time_limit(120s)
  with_department(() => {
    receipts = simulate(() => tasks.map_index(2, i => {
      run_command("submit s{i} hw -", input: answers("10 30 31"))
    }))

    _ = submit("zoe", "12 36 37")
    power_loss()
    work()
    expect totals().last() == "zoe, on time: 6/6"
    for i, receipt in receipts {
      if receipt.stdout != "" { expect totals().has("s{i}, on time: 3/6") }
    }
  })
}

test "whatever fails while marking, no mark is wrong, and a retry finishes the work" {
  set_time_limit(120s)
  with_department(() => {
    _ = submit("ann", "10 30 -")
    _ = submit("bo", "12 - -")
    _ = simulate(() => run_command("work --checker quick --until-idle --pool 2"))
    expect not results("bo").contains("wrong") and not results("ann").contains("0/3")
    _ = output_of("retry")
    work()
    expect totals() == ["ann, on time: 2/6", "bo, on time: 2/6"]
  })
}

test "whatever fails, a correction, an extension or a ruling happens in full or not at all" {
  set_time_limit(120s)
  with_department(() => {
    wait(2h)
    _ = submit("ann", "12? 36 37")
    work()
    write_file("corrected.json", corrected_key.json())
    command = each("publish corrected.json", "extend ann hw 2027-03-02T00:00:00Z", "rule 1 right")
    check_all_or_nothing(command, reads: ["results hw"], ignored_files: [
      "marking/keys.log", "marking/extensions.log", "marking/verdicts.log",
    ])
  })
}
