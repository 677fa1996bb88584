# marker
Marks multistep math homework through a limited pool of outside checkers. After a wrong part, it checks the later parts again with the student's own value, and gives follow-through marks. Students take turns, a corrected key remarks old work in the background, and a check that times out goes to a teacher.

## Try it
Build it with `stet release -o out/marker`. The sample checker needs Python 3.9 or later.

    out/marker publish examples/key.json
    out/marker submit ann week3 examples/ann.json
    out/marker submit bo week3 examples/bo.json
    out/marker work --checker examples/checker.py --timeout 2s --until-idle
    out/marker results week3

That prints:

    ann, on time: 4/7
      1(a)  0/2  wrong
      1(b)  2/3  follow-through
      1(c)  2/2  follow-through

    bo, on time: 3/7 so far, with 2 still to be decided
      1(a)  ?/2  waiting for a teacher (flag 1)
      1(b)  3/3  correct
      1(c)  0/2  wrong

Bo's `9^9^9` was too much for the checker, so a teacher decides:

    out/marker flags
    out/marker rule 1 wrong

## Commands
| Command | What it does |
|-|-|
| `publish KEY` | Publishes an assignment's key. Publish it again to correct it, or to move the deadline |
| `submit STUDENT ASSIGNMENT ANSWERS` | Hands in or resubmits work, and prints a receipt. The worker needn't be running |
| `work --checker PROGRAM` | Marks work as it arrives, until it's stopped. Takes `--pool N` (4), `--timeout DURATION` (30s) and `--until-idle` |
| `results ASSIGNMENT [STUDENT]` | Lists the marks for every part |
| `flags` | Lists the checks that need a teacher, and whose marks wait for each |
| `rule FLAG right` or `rule FLAG wrong` | Says whether the flag's answer equals what it expected |
| `retry [FLAG...]` | Sends those flags back to the checkers, or else all of them |

They can all run at once, but a folder has only one worker. Records go in ./marking, or in `--folder FOLDER`. A file named `-` is standard input. The exit code is 1 for a failure, and 2 for a wrong command line.

## Keys, answers and checkers
A **key** is like examples/key.json. Each part has a `name`, its `marks` and its `answer`. One that builds on earlier parts of its problem has a `follow_through`, with the parts that it `uses`, a `formula` in their names, and optionally fewer `marks`. A part's optional `method` is passed to the checker as it is.

**Answers** are strings, by problem and then part: `{"1": {"a": "10", "b": "30"}}`.

A **checker** is started for each question, and reads it as one line on standard input:

    {"expected":"b/7","given":[{"part":"b","value":"30"}],"answer":"4.29","method":"within 0.01"}

`given` is empty when the answer is compared with the key's. The checker prints `right` or `wrong` and exits with 0. Anything else is flagged. It runs with the worker's rights, and `answer` and `value` are a student's text, so it must never run them as code.

## What's proved
- A part is follow-through, and worth the key's follow-through marks, exactly when it differs from the key, builds on a part that was found wrong, and was found right with the student's own values.
- A part whose check is undecided is flagged, and has no mark. A part that does have a mark would have the same one however the undecided checks had come out.
- A checker's run counts as "wrong" or "right" only if it printed that and exited with 0. One that timed out is undecided.
- Work is late exactly when its recorded arrival is after the due time. The submissions chosen to count are the last on time and the last late.
- In a line of students, nobody has two places, a newcomer goes to the back, and the turn goes to whoever has waited longest.
- The dispatcher never has more questions out than the pool's size, and only stops handing them out when the pool is full or nobody is in line.

## What's only tested
Everything that joins those up: stamping the arrival time, putting students in line, sharing the pool with remarking, using the current key, flags and rulings, running real checkers, and printing results. Generated evenings are compared with a plain model, and a simulation tries kills, power failures and a failing disk, to see that work with a receipt is kept. Keys and saved records are checked as they're read.

test/rush.sh plays a deadline with real processes. With 5,000 students who each hand in twice, a killed worker and a corrected key, it takes about 25 s on four cores. Commands that need marks read the whole folder, which for twelve such assignments takes a second and 500 MB, so start a new folder each term.
