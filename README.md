# marker
This program marks a mathematics class's homework, in which each problem has parts that build on earlier answers. Teachers publish an answer key, students hand in their work, and a worker sends the answers to a limited pool of *checkers*, which are outside programs that say whether two values are equal.

A student who makes a mistake and carries on correctly still earns *follow-through* marks for the later parts. A check that times out is *flagged* for a teacher, and is never scored as wrong. Students take turns, and a corrected key has old work remarked in the background. In the end each student gets one grade, after late penalties and extensions.

## Try it
Build the program with `stet release -o out/marker`, and run these commands from this folder. The sample checker needs Python 3.9 or later. Only the times on your receipts will differ.

First a teacher publishes a key, two students hand in, and the worker marks their answers:

    $ out/marker publish examples/key.json
    published week3, due 2099-01-16T04:59:00.000Z
    $ out/marker submit ann week3 examples/ann.json
    received week3 from ann at 2027-01-07T18:30:02.114207Z, on time
    $ out/marker submit bo week3 examples/bo.json
    received week3 from bo at 2027-01-07T18:30:05.630918Z, on time
    $ out/marker work --checker examples/checker.py --timeout 5s --until-idle
    flagged for a teacher: "the checker timed out"
    $ out/marker results week3
    ann, on time: 4/7
      1(a)  0/2  wrong
      1(b)  2/3  follow-through
      1(c)  2/2  follow-through

    bo, on time: 3/7 so far, with 4 still to be decided
      1(a)  ?/2  waiting for a teacher (flag 1)
      1(b)  3/3  correct
      1(c)  ?/2  waiting for 1(a)

Ann got 1(a) wrong, and carried on correctly. Bo's `9^9^9` was too much for the checker, so a teacher decides. The worker's next run then finishes Bo's 1(c), and both students have a grade:

    $ out/marker flags
    flag 1: the checker timed out
      expected  12
      answer    9^9^9
      from      bo: week3 1(a)
    $ out/marker rule 1 wrong
    flag 1: 9^9^9 is wrong for 12
    $ out/marker work --checker examples/checker.py --until-idle
    $ out/marker grades week3
    student,grade,out_of,status,penalty
    ann,4.00,7,on time,0
    bo,3.00,7,on time,0

The records are now in the folder ./marking. Remove it to start again.

## Commands
| Command | What it does |
|-|-|
| `publish KEY` | Publishes an assignment's key, or corrects it. Takes `--drop-parts` |
| `submit STUDENT ASSIGNMENT ANSWERS` | Hands in or resubmits work, and prints a receipt. The worker needn't be running |
| `extend STUDENT ASSIGNMENT DUE` | Gives one student a later deadline, written as in a key, and prints the one that's then in force |
| `work --checker PROGRAM` | Marks work as it arrives, until it's stopped. Takes `--pool N` (4), `--timeout DURATION` (30s) and `--until-idle` |
| `results ASSIGNMENT [STUDENT]` | Lists the marks for every part of each upload that counts, before any penalty |
| `grades ASSIGNMENT` | Prints each student's grade, as CSV. Takes `--roster FILE`, with one name to a line |
| `flags` | Lists the checks that need a teacher, and whose marks wait for each |
| `rule FLAG right` or `rule FLAG wrong` | Says whether the flag's answer equals what it expected |
| `retry [FLAG...]` | Sends those flags back to the checkers, or else all of them |

The commands can all run at once, but a folder has only one worker. Records go in ./marking, or in `--folder FOLDER`. A file named `-` is standard input. Names have to be UTF-8. The exit code is 1 for a failure, and 2 for a wrong command line.

## Keys
A key names its `assignment`, says when it's `due`, and lists the `problems` and their `parts`:

    {"assignment": "week3", "due": "2099-01-15T23:59:00-05:00", "late_penalty": 10, "problems": [
      {"name": "1", "parts": [
        {"name": "a", "marks": 2, "answer": "12", "partial_credit": {"-12": 1}},
        {"name": "b", "marks": 3, "answer": "12/7", "method": "within 0.01",
          "follow_through": {"uses": ["a"], "formula": "a/7", "marks": 2}}
      ]}
    ]}

Each part has a `name`, its `marks` and its `answer`. These fields are optional:
- The key's `late_penalty` is a whole number from 0 to 100, and is 0 if it's left out.
- A part's `follow_through` says how it builds on earlier parts of its problem. It has the parts that it `uses` and a `formula` in their names. Following through earns the part's full marks, unless it gives fewer `marks`.
- A part's `method` is passed to the checker as it is. Any answer to such a part is the student's own value for later parts to follow, even one with the key's text, since the key's may be rounded.
- A part's `partial_credit` lists known slips, and the marks for each.

### Partial credit
Once a checker or a teacher has found that `-12` differs from the key's answer, `results` shows `1(a)  1/2  partial credit`. The mark counts like any other, before the late penalty.
- **Only the text is compared,** so `-12.0` needs an entry of its own.
- Listed marks are a whole number from 1 to the part's marks. A listed answer can't be blank, be listed twice, or begin or end with a space. An empty list, `{}`, is the same as none.
- An answer that matches the key earns full marks, even if it's listed. One that follows correctly from an earlier mistake earns the larger of its listed marks and its follow-through marks, and has no mark while following through could still earn it more.

### Correcting a key
Publish the key again to correct it. The correction replaces the whole key, and applies to work that's already handed in.
- **A correction that leaves out `late_penalty` or a `partial_credit` list removes it.**
- **Moving `due` later can lower a grade,** just as an extension can (see Grades).
- A correction that removes or renames a part is refused, unless you give `--drop-parts`.
- Adding, changing or removing a list keeps every verdict, ruling and flag number, since checkers aren't sent the list.
- **If a faulty checker has said "wrong", change that part's `method`,** and it's checked afresh. Verdicts outlast a change of checker, and `rule` and `retry` only reach checks that were flagged.

## Answers
A student's answers are strings, by problem and then by part: `{"1": {"a": "10", "b": "30"}}`. An upload may have up to 1,048,576 bytes.

## Grades
    student,grade,out_of,status,penalty
    ann,6.30,7,late,10
    bo,5.00,7,on time,0
    di,,7,waiting,
    fay,,7,missing,

Late work loses the key's `late_penalty`, as a percentage of what it earned, for each 24 hours or part of 24 hours after the student's deadline, up to 100 percent. The last on-time upload counts, and so does the last late one at each penalty. The grade is the best of those after its penalty, and the earliest on a tie. A row is `waiting` while parts that are still to be decided could beat that grade, and `missing` for someone on the roster who has handed in nothing.

A student's deadline is the later of the key's `due` and their last extension, so extending to an early time takes an extension back. The deadline applies as if it had always been theirs.

**So an extension, or a later `due`, can lower a grade.** An upload that's now on time replaces an earlier one, even a better one. Two late uploads may also come to have the same penalty, as they may if `late_penalty` changes, and then only the last counts. No command warns of this, and putting the deadline back restores the grade.

## Checkers
A checker is started for each question, and reads it as one line on standard input:

    {"expected":"b/7","given":[{"part":"b","value":"30"}],"answer":"4.29","method":"within 0.01"}

It prints `right` or `wrong` and exits with 0. Anything else is flagged. **A checker that leaves a process running when it exits is flagged as "didn't finish",** whatever it printed. A checker runs with the worker's rights, and `answer` and `value` are a student's text, so it must never run them as code.

`given` is empty when the answer is compared with the key's. On a *second look*, after a mistake or after rounding that was accepted, it has the student's own values. If the student skipped a part that builds on one of those, that part has the key's `formula` in place of a `value`, and **the checker has to work it out**:

    {"expected":"100*b","given":[{"part":"a","value":"14"},{"part":"b","formula":"a/7"}],"answer":"200"}

`given` lists the parts that `expected` uses, and those that the skipped ones use in turn, once each and in the key's order. So a formula's parts always come before it, and may have formulas too. `flags` shows such a part as `b = a/7 (skipped)`.

### The sample checker
Copy examples/checker.py to start a checker of your own. It knows `+ - * / ^` and brackets, and the method `within X`. Its arithmetic is exact, except that a root that doesn't come out exactly is taken to 200 digits, and it keeps track of how far out that could leave each value.
- It says `wrong` only if the values are sure to differ, by more than any `within`.
- **It takes two values as equal if it can't tell them apart, and they're sure to be within 10^-100 of each other,** beyond any `within`. If either is known to be nonzero and is smaller than 1, the limit is 10^-100 times its size. So `8^(1/2)` is right for `2*2^(1/2)`, but so is `2^(1/2)+10^-210` for `2^(1/2)`.
- It flags the rest. That includes dividing by something that it can't tell from zero, or taking its root, as in `(a^2-2)^(1/2)` with a = `2^(1/2)`.

## The folder
The records are in four *journals*, which are files that only grow: keys.log, submissions.log, extensions.log and verdicts.log.

**Under the usual umask, other accounts on the machine can read the answer keys in the folder,** so keep it where students can't reach it. Anyone who can write its files may do everything. Students are expected to hand in through an upload page or a script that knows who they are.

Start a new folder each term, because the commands that need marks read all of it. Twelve assignments of 5,000 students take a second and 500 MB. Listing 100,000 answers for each of twenty parts adds about a second to each command that reads the keys.

### If a journal is damaged
A last line that's damaged or incomplete is passed over, and `results`, `flags` and `grades` warn of it on standard error. An upload, a correction, an extension or a verdict is then missing from what they show, unless a crash cut the line short before it was confirmed. The next command that writes to that journal moves the line to a file beside it, such as marking/submissions.log.dropped. They then warn of that file for as long as it exists, so read it to see what has to be done again, and remove it. Work that's handed in again gets a new time, and may be late.

While there's such a warning about extensions.log, no receipt says "late". `results` and `grades` go by the extensions that they can read, so they may show a student as late until the extension is given again.

A damaged line that isn't the last stops the commands that read its journal, until it's mended, and they name the line. The exception is `submit`, with such a line in extensions.log. It saves the work with the time that it arrived, and names the line on standard error. Its receipt then says neither "on time" nor "late".

## What's proved
The numbers in brackets are those of the rules in NOTES.md. The proofs are about calls that return, and about records as they were read from the folder. All of them rely on the jobs that are listed under "What's only tested".

### Marks
- **Follow-through (1).** A part earns its follow-through marks exactly when all of these hold:
  - It was found to differ from the key.
  - It builds, directly or through other parts, on an answer that was found wrong, or on one that was accepted and either isn't the key's exact text or is in a part with a `method`.
  - A second look found it right with the student's own values. That check is given just the parts that it needs, in the key's order, with the formula for each skipped one.
  - It isn't listed for partial credit at that many marks or more.

  A later part's mark is the same whether such an answer was accepted or refused.
- **Partial credit (11).** An answer that was found to match the key earns the part's full marks, whatever is listed. A part that would have a mark without its list has one with it, and no lower. It gets the listed marks exactly when its very text is listed, it was found to differ from the key, and either it would otherwise be wrong or following through is worth no more.
- **No part earns more than it's worth (12).** That rests on the key's rules, which are checked as it's read.
- **Results (6).** The results are of all the counted work of the students asked for, and no other. A sheet is marked by the key that was saved last, and has each of its parts once, in order, with the marks earned. The total is the sum of those, and parts that have no mark yet are counted apart.
- **Corrections.** Without `--drop-parts`, `publish` only saves a key that has every part of the assignment's current key. That no other key is saved between that comparison and the save is only tested.

### Checks that are undecided
- **Timeouts (2).** A check counts as "right" or "wrong" only if the checker printed that and exited with 0, and a timeout that's read back never turns into "wrong". A part whose check is undecided has no mark, and is flagged with that very question.
- **Flags (2).** No two flags share a number. A teacher's last ruling stands, whatever checks and retries follow, and a retry clears only the undecided questions that it names. That a flag keeps its number from one command to the next is only tested, as are the commands `flags`, `rule` and `retry`.
- **Waiting (4).** A part waits for a checker exactly when one of its checks is still to be made, and only waits for a part that it builds on and that's undecided. Once nothing in a problem is with a checker or a teacher, every part has a mark.
- **What's shown is final (8).** A mark or a grade that's given would be the same number however the undecided checks had come out. A grade's status and penalty may become those of an earlier upload that ties.

### Deadlines and grades
- **Lateness (3).** `submit` reads the clock before it opens the folder, and saves that time. On a mark sheet or in a grade, work is late exactly when that time is after the student's deadline, which is the later of the key's and their last extension. The uploads that count are the last to arrive on time and the last to arrive at each penalty, in whatever order they were saved. That the clock is read as soon as the input ends is only tested.
- **Grades (8).** A student's grade is their best counted upload's marks so far, less its penalty, and is the earliest's on a tie. It's withheld exactly when a counted upload would beat it with full marks for its undecided parts. That `grades` uses the current key, and gives a row to the right students, is only tested.
- **Late work (9).** Handing in late never lowers a grade that had been earned on time or at a smaller penalty. The row may be `waiting` until that upload is marked.
- **Extensions (10).** `extend` only succeeds once it has saved the student, the assignment and the time that it was given. An extension changes only that student's deadline for that assignment, and no key, upload or verdict. Corrections leave it in place.

### Handing in and taking turns
- **Receipts (4).** There's no receipt until the work has been added to its journal and synced, with each answer that isn't blank under its own part. Each upload that's read back is filed under its student and assignment. `submit` never takes an upload of more than 1,048,576 bytes. That it takes one of just that size is only tested.
- **Nobody is forgotten (4, 10).** A student whose counted work needs a checker is always in line or being served, even if an extension has just made it count. So an idle worker has checked all the counted work that it has read.
- **Turns (5).** New work and remarking each have a line. In each, nobody has two places or two checkers, and handing in gets nobody ahead of a student who is waiting. A checker gets a question from the first student in that line who needs one. No more questions are out than the pool's size, none is out twice, and more are handed out until the pool is full or nobody is in line. How the two lines share the pool is only tested, and so is that work brought back by an extension or a changed penalty is remarking.

### Damage
- **A bad last line is kept (4).** Nothing is cut off a journal until those very bytes have been saved. That they go in the file beside it is only tested.
- **Damaged extensions don't stop handing in (14).** `submit` saves the work before it reads the extensions, and can't then fail to make a receipt. What that receipt says is only tested.

## What's only tested
- **Saving and reading back.** Tests show that `publish` saves the key as it was written, and that a journal keeps its lines and gives back what was written. A key's rules and a journal's checksums are checked at run time, as they're read.
- **Old folders (7).** Tests open folders that are written out by hand in the earlier formats.
- **Warnings of damage (13, 14).** Tests show that a last line is never passed over in silence, and that no receipt says "late" while an extension may have been lost.
- **The worker's loop.** Tests show that it keeps reading the folder, starts one checker for each question, and saves the verdict. Whether a checker is right is its own affair.
- **The command line and printing.** That covers receipts, refusals, mark sheets and the CSV, including the words beside each mark, such as "follow-through".

Run `stet prove` for the proofs, and `stet test --scripts` for the tests. These are the main ones:
- src/scenes/ has a file for each subject, and runs the whole program on a simulated machine, with races, kills, power failures and a failing disk. The scenes' helpers are in src/main.tests.
- src/department.tests plays generated terms through the commands' code and their journals, and compares the results, grades and flags with a plain model after each step. They have two assignments, extensions, rulings, retries, restarts, a worker that lags, and corrections to answers, formulas, methods, marks, partial credit, deadlines, penalties and the list of parts.
- src/marking.tests carries mistakes and rounding through generated problems by arithmetic, with any steps skipped, to see that a mistake costs only its own part, and that the key's own rounding costs nothing.
- src/coordinator.tests compares generated evenings' marks with marks worked out by arithmetic.
- src/gradebook.tests generates uploads, extensions and corrections, to see which work is brought back for remarking.
- src/journal.tests and src/intake.tests damage journals in generated ways.
- test/run.sh tries real checkers and signals, and test/readme.py runs the example at the top of this page.
- test/rush.sh plays a deadline with real processes. With 5,000 students who each hand in twice, a killed worker and a corrected key, it takes about 25 s on four cores.
- test/sample_checker.py tries the sample checker on near misses, skipped parts, and drawn values of many sizes that are rewritten with roots, to see that each gets its true verdict or a flag.
