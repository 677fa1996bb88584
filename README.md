# marker
Marks multistep math homework through a limited pool of outside checkers. After a wrong part, or rounding that was accepted, it checks the later parts again with the student's own values, even across a skipped step, and gives follow-through marks. A key can give partial credit for a known slip. Students take turns, a corrected key remarks old work in the background, and a check that times out goes to a teacher. Each student gets one grade, after late penalties and extensions.

## Try it
Build it with `stet release -o out/marker`. The sample checker needs Python 3.9 or later.

    out/marker publish examples/key.json
    out/marker submit ann week3 examples/ann.json
    out/marker submit bo week3 examples/bo.json
    out/marker work --checker examples/checker.py --timeout 2s --until-idle
    out/marker results week3

That prints:

    ann, on time: 4/7
      1(a)  0/2  wrong
      1(b)  2/3  follow-through
      1(c)  2/2  follow-through

    bo, on time: 3/7 so far, with 4 still to be decided
      1(a)  ?/2  waiting for a teacher (flag 1)
      1(b)  3/3  correct
      1(c)  ?/2  waiting for 1(a)

Bo's `9^9^9` was too much for the checker, so a teacher decides. Either way it isn't the key's 12, so the worker's next run looks at 1(c) again:

    out/marker flags
    out/marker rule 1 wrong

## Commands
| Command | What it does |
|-|-|
| `publish KEY` | Publishes an assignment's key. Publish it again to correct it, or to move the deadline. A correction that removes or renames a part is refused, unless you give `--drop-parts` |
| `submit STUDENT ASSIGNMENT ANSWERS` | Hands in or resubmits work, and prints a receipt. The worker needn't be running |
| `extend STUDENT ASSIGNMENT DUE` | Gives one student a later deadline, written as in a key, and prints the one that's then in force. That's the later of the key's and their last extension, so an early time takes an extension back |
| `work --checker PROGRAM` | Marks work as it arrives, until it's stopped. Takes `--pool N` (4), `--timeout DURATION` (30s) and `--until-idle` |
| `results ASSIGNMENT [STUDENT]` | Lists the marks for every part of each upload that counts, before any penalty |
| `grades ASSIGNMENT` | Prints each student's grade, as CSV. Takes `--roster FILE`, with one name to a line |
| `flags` | Lists the checks that need a teacher, and whose marks wait for each |
| `rule FLAG right` or `rule FLAG wrong` | Says whether the flag's answer equals what it expected |
| `retry [FLAG...]` | Sends those flags back to the checkers, or else all of them |

They can all run at once, but a folder has only one worker. Records go in ./marking, or in `--folder FOLDER`. A file named `-` is standard input. Names have to be UTF-8. The exit code is 1 for a failure, and 2 for a wrong command line.

If `results`, `flags` or `grades` warns that a journal's last line is damaged or incomplete, an upload, a correction, an extension or a verdict is missing from what it shows, unless a crash cut the line short before it was confirmed. The next command that writes to that journal moves the line to a file beside it, such as marking/submissions.log.dropped. They then warn of that file for as long as it exists, so read it to see what has to be done again, and remove it. Work that's handed in again gets a new time, and may be late.

A damaged line that isn't the last stops the commands that read its journal, until it's mended. The exception is `submit`, with such a line in extensions.log. It saves the work with the time that it arrived, and names the line on standard error. Its receipt then says neither "on time" nor "late". Nor does a receipt say "late" while there's a warning about extensions.log's last line or its dropped lines.

## Grades
    student,grade,out_of,status,penalty
    ann,6.30,7,late,10
    bo,5.00,7,on time,0
    di,,7,waiting,
    fay,,7,missing,

Late work loses the key's `late_penalty`, as a percentage of what it earned, for each 24 hours or part of 24 hours after the student's deadline, up to 100 percent. The last on-time upload counts, and so does the last late one at each penalty. The grade is the best of those after its penalty, and the earliest on a tie. A row is `waiting` while parts that are still to be decided could beat that grade, and `missing` for someone on the roster who has handed in nothing.

An extension applies as if it had always been the deadline. So an upload that's now on time replaces an earlier one, even a better one.

## Keys, answers and checkers
A **key** is like examples/key.json. Each part has a `name`, its `marks` and its `answer`. One that builds on earlier parts of its problem has a `follow_through`, with the parts that it `uses`, a `formula` in their names, and optionally fewer `marks`. A part's optional `method` is passed to the checker as it is, and makes any answer to that part the student's own value for later parts to follow, even one with the key's text. The key's optional `late_penalty` is a whole number from 0 to 100, and is 0 if it's left out.

A part's optional **`partial_credit`** lists known slips, and the marks for each:

    {"name": "a", "marks": 2, "answer": "12", "partial_credit": {"-12": 1}}

Once a checker or a teacher has found that `-12` differs from the key's answer, `results` shows `1(a)  1/2  partial credit`. The mark counts like any other, before the late penalty.
- **Only the text is compared,** so `-12.0` needs an entry of its own.
- Listed marks are a whole number from 1 to the part's marks, and a listed answer can't be blank, or begin or end with a space. An empty list, `{}`, is the same as none.
- An answer that matches the key earns full marks, even if it's listed. One that follows correctly from an earlier mistake earns the larger of its listed marks and its follow-through marks, and has no mark while following through could still earn it more.
- Publish the key again to add, change or remove a list. That applies to work that's already handed in, and keeps every verdict, ruling and flag number. Checkers aren't sent the list.

**Answers** are strings, by problem and then part: `{"1": {"a": "10", "b": "30"}}`. An upload may have up to 1,048,576 bytes.

A **checker** is started for each question, and reads it as one line on standard input:

    {"expected":"b/7","given":[{"part":"b","value":"30"}],"answer":"4.29","method":"within 0.01"}

`given` is empty when the answer is compared with the key's. If the student skipped a part that builds on a value of their own, that part has the key's `formula` in place of a `value`, and **the checker has to work it out**:

    {"expected":"100*b","given":[{"part":"a","value":"14"},{"part":"b","formula":"a/7"}],"answer":"200"}

`given` lists the parts that `expected` uses, and those that the skipped ones use in turn, once each and in the key's order. So a formula's parts always come before it, and may have formulas too. `flags` shows such a part as `b = a/7 (skipped)`.

The checker prints `right` or `wrong` and exits with 0. Anything else is flagged. It runs with the worker's rights, and `answer` and `value` are a student's text, so it must never run them as code.

The **sample checker**, examples/checker.py, knows `+ - * / ^` and brackets, and the method `within X`. Its arithmetic is exact, except that a root that doesn't come out exactly is taken to 200 digits, and it keeps track of how far out that could leave each value.
- It says `wrong` only if the values are sure to differ, by more than any `within`.
- **It takes two values as equal if it can't tell them apart, and they're sure to be within 10^-100 of each other,** beyond any `within`. If either is known to be nonzero and is smaller than 1, the limit is 10^-100 times its size. So `8^(1/2)` is right for `2*2^(1/2)`, but so is `2^(1/2)+10^-210` for `2^(1/2)`.
- It flags the rest. That includes dividing by something that it can't tell from zero, or taking its root, as in `(a^2-2)^(1/2)` with a = `2^(1/2)`.

## What's proved
The numbers are those of the rules in NOTES.md. The proofs are about calls that return, and about records as they were read from the folder. Three jobs that all the rules rely on are only tested:
- **Saving and reading back:** that `publish` saves the key as it was written, and that a journal keeps its lines, gives back what was written and warns of damage.
- **The worker's loop:** that it keeps reading the folder, starts one checker for each question, and saves the verdict. Whether a checker is right is its own affair.
- **Printing:** receipts, refusals, mark sheets and the CSV, including the words beside each mark, such as "follow-through".

1. **Follow-through.** A part earns its follow-through marks exactly when all of these hold:
   - It was found to differ from the key.
   - It builds, directly or through other parts, on an answer that was found wrong, or on one that was accepted and either isn't the key's exact text or is in a part with a `method`.
   - A second check found it right with the student's own values. That check is given just the parts that it needs, in the key's order, with the formula for each skipped one.
   - It isn't listed for partial credit at that many marks or more.

   A later part's mark is the same whether such an answer was accepted or refused. A part waits for a checker exactly when one of its checks is still to be made, and only waits for a part that it builds on and that's undecided. Once nothing in a problem is with a checker or a teacher, every part has a mark.
2. **Timeouts.** A check counts as "right" or "wrong" only if the checker printed that and exited with 0, and a timeout that's read back never turns into "wrong". A part whose check is undecided has no mark, and is flagged with that very question. A mark that's given would be the same however the undecided checks had come out. No two flags share a number. A teacher's last ruling stands, whatever checks and retries follow, and a retry clears only the undecided questions that it names. That a flag keeps its number from one command to the next is only tested, as are the commands `flags`, `rule` and `retry`.
3. **Lateness.** `submit` reads the clock before it opens the folder, and saves that time. On a mark sheet or in a grade, work is late exactly when that time is after the student's deadline, which is the later of the key's and their last extension. The uploads that count are the last to arrive on time and the last to arrive at each penalty, in whatever order they were saved. That the clock is read as soon as the input ends is only tested.
4. **Nothing is lost.** There's no receipt until the work has been added to its journal and synced, with each answer that isn't blank under its own part. Each upload that's read back is filed under its student and assignment. A student whose counted work needs a checker is always in line or being served, so an idle worker has checked all the counted work that it has read. Nothing is cut off a journal until those very bytes have been saved. That they go in the file beside it is only tested.
5. **Turns.** New work and remarking each have a line. In each, nobody has two places or two checkers, and handing in gets nobody ahead of a student who is waiting. A checker gets a question from the first student in that line who needs one. No more questions are out than the pool's size, none is out twice, and more are handed out until the pool is full or nobody is in line. How the two lines share the pool is only tested, and so is that work brought back by an extension or a changed penalty is remarking.
6. **Results.** The results are of all the counted work of the students asked for, and no other. A sheet is marked by the key that was saved last, and has each of its parts once, in order, with the marks earned. The total is the sum of those, and parts that have no mark yet are counted apart.

Rule 7, that old folders still open, is only tested, and so is rule 13, that a last line is never passed over in silence. The next three are about grades, and the last two about partial credit:

8. **A grade is final.** A student's grade is their best counted upload's marks so far, less its penalty, and is the earliest's on a tie. It's withheld exactly when a counted upload would beat it with full marks for its undecided parts. One that's given would be the same number however the undecided checks had come out, though its status and penalty may become those of an earlier upload that ties. That `grades` uses the current key, and gives a row to the right students, is only tested.
9. **Late work.** Handing in late never lowers a grade that had been earned on time or at a smaller penalty. The row may be `waiting` until that upload is marked.
10. **Extensions.** `extend` only succeeds once it has saved the student, the assignment and the time that it was given. An extension changes only that student's deadline for that assignment, and no key, upload or verdict. Corrections leave it in place. The work that then counts is in line or being served, as under 4.
11. **A list costs nothing.** An answer that was found to match the key earns the part's full marks, whatever is listed. A part that would have a mark without its list has one with it, and no lower. It gets the listed marks as partial credit exactly when its very text is listed, it was found to differ from the key, and either it would otherwise be wrong or following through is worth no more.
12. **No part earns more than it's worth.** That rests on the key's rules, which are checked as it's read.

For rule 14, `submit` saves the work before it reads the extensions, and can't then fail to make a receipt. What that receipt says is only tested. An extension that's passed over isn't in force, so `results` and `grades` may show that student as late, with their warning, until it's given again.

Without `--drop-parts`, `publish` only saves a key that has every part of the assignment's current key. That no other key is saved between that comparison and the save is only tested. `submit` never takes an upload of more than 1,048,576 bytes. That it takes one of just that size is only tested.

## What's only tested
Besides the jobs named above, that's the command line and running real checkers.
- src/department.tests plays generated terms through the commands' code and their journals, and compares the results, grades and flags with a plain model after each step. They have two assignments, extensions, rulings, retries, restarts, a worker that lags, and corrections to answers, formulas, methods, marks, partial credit, deadlines, penalties and the list of parts.
- src/gradebook.tests generates uploads, extensions and corrections, to see which work is brought back for remarking.
- src/marking.tests carries mistakes and rounding through generated problems by arithmetic, with any steps skipped, to see that a slip costs only its own part, and that the key's own rounding costs nothing.
- src/intake.tests damages the extensions in generated ways, to see that work is still saved, and that no receipt wrongly calls it late.
- src/worker.tests compares generated evenings' marks with marks worked out by arithmetic.
- src/main.tests runs the whole program on a simulated machine, with races, kills, power failures and a failing disk, to see that work with a receipt is kept and marked. It also opens folders that are written out by hand in the earlier format (rule 7).
- test/sample_checker.py tries the sample checker on near misses, skipped parts, and drawn values of many sizes that are rewritten with roots, to see that each gets its true verdict or a flag.

A key's rules and a journal's checksums are checked at run time, as they're read.

test/rush.sh plays a deadline with real processes. With 5,000 students who each hand in twice, a killed worker and a corrected key, it takes about 25 s on four cores. Commands that need marks read the whole folder, which for twelve such assignments takes a second and 500 MB, so start a new folder each term. Listing 100,000 answers for each of twenty parts adds about a second to each command that reads the keys.
