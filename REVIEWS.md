# Reviews

## 2027-01-07, at 46f5c1a
Two small bugs, and none in marking, grades, turns or lateness.

### What was tried, on the built program
- 60 random terms with skipped steps, partial credit, flags, corrections, extensions and uploads within a microsecond of each penalty's edge. All 1,053 grades, and every part's mark, matched a model written from NOTES.md, and no question was asked twice.
- Dates from year 0 to 10000; 18 lists for partial credit, good and bad; answers, names and rosters with odd text; about 30 notations in the sample checker.
- Checkers that hang, lie after a timeout, flood, crash or leave children; a worker that's killed, stopped, suspended or started twice; a correction and a restored journal while it runs; a failing write; journals cut short; a folder and a journal behind links.
- test/rush.sh with 5,000 students (23 s), 50,000 flags, 50,000 uploads by one student, a chain of 400 parts (5 s), and a 1 MB answer that 39 parts use (2 s, and 42 MB of verdicts).

### Bugs, worst first
1. **The sample checker gives wrong verdicts when a root meets a very large or very small number.** With examples/checker.py and no `method`:

   | Key's answer | Student's answer | Right | `results` shows |
   |-|-|-|-|
   | `2^200` | `(2^(1/2))^400` | 2/2, as they're equal | `0/2  wrong` |
   | `(4*10^-120)^(1/2)` | `0` | 0/2, as the key's is 2*10^-60 | `2/2  correct` |

   A flag would also do, since the checker promises one for anything it can't work out, and its test says that rounding never decides a verdict. Nothing is flagged, so a teacher isn't told and can't overrule either mark.
2. **A name that isn't UTF-8 is accepted, and `grades` prints other bytes.** After `submit $'Zo\xeb' week3 examples/ann.json` (Zoë in Latin-1), the row begins `5a 6f f4 8f bb ab`. NOTES.md says that `grades` prints names exactly, so it should begin `5a 6f eb`, or `submit` should refuse the name. The name that's printed matches neither spelling of Zoë in a gradebook.

### For the owner to decide
Each was seen, and most are as NOTES.md says, but each could hurt someone.
1. **A journal that's cut short gives wrong grades with no warning.** Removing just the last line break of submissions.log turned a student who had a receipt into `missing`. Cutting five bytes off keys.log undid a correction, and a right answer got 0. The warning only starts after the next write to that journal. Should readers warn of an incomplete last line too?
2. **A flag's number can pass to another question.** After verdicts.log lost its last line, flag 1 went from Ann's `1/0` to Bo's `2/0`, and `rule 1 right` gave Bo the marks. `rule` doesn't warn of dropped lines, though it prints what it ruled on.
3. **A faulty checker's "wrong" can't be overruled.** After one run of a checker that always said so, `12` for the key's `12` stayed wrong under a good checker, even for a student who handed in later. `retry` and `rule` can't reach it. The only way out, changing each part's `method`, is in NOTES.md but not README.md.
4. **Using the key's own rounding can cost marks.** The key has a = `1.71` and b = `171.43`, both within 0.01, and b's formula is `100*a`. A student who writes `1.71` and `171` gets 2/4, and one who writes `1.710` and `171` gets 4/4. Should a part with a `method` always be followed?
5. **A correction that leaves out `late_penalty` or `partial_credit` changes grades without a word.** Two grades went from 1.60 to 2.00 and from 0.80 to 0.00, and `publish` printed its usual line.
6. **A ruling reaches later assignments unseen.** `24÷2` was ruled wrong for `12` in week3, and another student's in week4 was then wrong with no flag. That matters if the ruling was about the form that one question asked for.
7. **Slips that succeed.** `extend Ann …` reports a new deadline while ann stays late. A resubmission of `{}` gets an ordinary receipt, and takes a grade of 4 to 0.
8. **Two rosters joined by `cat`,** each with a spreadsheet's byte-order mark, give the second one's first student an extra row, `missing`, under a name that looks the same. A roster whose lines end in CR alone is read as one name.
9. **The worker's lock.** If worker.lock is removed, a second worker starts beside the first. The file is made with mode 0600, so a second teacher's account probably can't start the worker later. That wasn't tried.

## 2027-01-07, a second look, at 9ecdfb4
The code is the same as above, so those findings stand. This review found two more small bugs. The first is akin to bug 1 above, but needs only ordinary numbers.

### What was tried, on the built program
- 3,000 `submit` commands in four seconds, among corrections, extensions and `grades`, with the worker running. Every upload got a receipt and was marked.
- A term of twelve assignments, 5,000 students and 50 parts each (under 2 s a command). Publishing again and again during marking caused no false timeout, even on one core.
- Every Unicode character in an answer, through the journal to the checker; 13 odd or broken uploads; names that look like options; odd folder names; input from pipes, links and devices; closed or full output; `--pool 65535`, and too few file descriptors.
- The checker's environment and path, checkers with helper processes or a missing interpreter, `nohup`, and six ways to stop a busy worker, none of which left a checker running.

### Bugs, worst first
1. **The sample checker marks right answers wrong when a root is taken of something that comes to zero,** as with a quadratic's double root. With examples/checker.py and no `method`:

   | Key | Student | Right | `results` shows |
   |-|-|-|-|
   | a = `3`; b = `7^(1/2)`, with the formula `(a^2-2)^(1/2)` | a = `2^(1/2)`, b = `0` | b earns 3/3 by rule 1, as a^2-2 is 0 | `1(b)  0/3  wrong` |
   | a = `2^(1/2)` | `(2*2^(1/2)+((2*2^(1/2))^2-8)^(1/2))/2` | 2/2, as they're equal | `2(a)  0/2  wrong` |

   Neither is flagged, so a teacher isn't told and can't overrule it. The first row was tried on the checker alone with eleven numbers in place of 2: eight were "wrong", three were flagged, and none was "right". Likewise, the formula `1/(a^2-2)` with a = `2^(1/2)` gives `wrong`, though it divides by zero, and `1/0` is flagged.
2. **Stopping the worker together with its checkers sometimes flags work.** Have four students' checks under way, with a checker that runs `exec sleep 8`. Send SIGTERM to the worker and then at once to each process under it, as a service manager or a shutdown does. NOTES.md says that stopping the worker flags nothing, and that the next run makes those checks again. In 18 of 100 tries, `flags` showed `the checker was killed by signal 15`, and the next run left that student's grade `waiting`. No mark is lost, and it takes a `retry`. It never happened in 100 tries each with the sample checker, with a signal to the worker alone, or with Ctrl-C's signal to its group.

### For the owner to decide
Each was seen, and none breaks a written rule.
1. **Giving the whole class more time can lower grades.** Ann had 7.00 on time, and a worse upload that was late. Publishing the key with a later `due` made it 2.00, without a word. README.md and NOTES.md warn of this for an extension, but not for a moved deadline.
2. **One damaged line in extensions.log stops every `submit`,** unless it's the last line. With a letter changed in another student's extension, Bo's upload was refused, and nothing kept the time that he tried. Damage in submissions.log does the opposite: `submit` goes on giving receipts while the worker can't start.
3. **As many hanging students as checkers slow everyone else to about one question per timeout.** With `--pool 4 --timeout 1s`, a student's 20 quick parts took 0.05 s beside three students whose answers all hang, and 20 s beside four. At the default timeout that would be ten minutes.
4. **Answer keys are saved for anyone on the machine to read.** Under the usual umask, a key file with mode 0600 became a keys.log with 0644, in a folder with 0755. NOTES.md speaks only of those who can write there.
5. **A missing journal or a wrong folder looks like an empty one.** With submissions.log removed, a student who had a receipt was `missing`, with no warning. Given the folder above the records, `flags` says "nothing is flagged", and `work` runs and marks nothing.
6. **Ordinary checkers are flagged as "the checker didn't finish".** That happened to a Python one that uses `multiprocessing` with `spawn`, and a bash one with `exec 2> >(tee -a log >&2)`. Each printed `right` and exited with 0. NOTES.md has the rule about leftover processes, but the flag doesn't name it, and README.md's account of checkers leaves it out.
7. **The sample checker takes some slips without a flag.** `12 # or 13` is right for `12`, and `0^0` for `1`. A `method` of `within -0.01` makes even the key's own answer wrong.
