# Notes

## Open questions
- **Should the warning about a damaged line outlast the line?** It ends when the next writer moves the line to JOURNAL.dropped. In a rush that may be before any teacher has run `results`, and then only that writer's standard error and the file itself show that an upload with a receipt is missing. The alternative is to warn for as long as the file exists, which would include lines that a crash cut short.

## Rules that always hold
1. If I carry on correctly from my own mistake or my own accepted rounding, I get the follow-through marks, even if I skipped a step.
2. I never lose a mark because a checker timed out or broke. A teacher is asked instead, and a mark that's shown would be the same however the undecided checks had come out.
3. Whether my work is late depends on when I handed it in, and never on how long it waited.
4. Once I have a receipt, my work is never lost, and it gets marked.
5. Nobody gets ahead of me by handing in more, and no more checkers run than the pool allows.
6. My results list every part, and its marks are by the current key, never by one that has been corrected.
7. Folders that an earlier version wrote still open, and a question with no skipped part keeps its verdict, its ruling and its flag's number.

## Other rules
- Anyone who can write the files in the department's folder may do everything. Students are expected to hand in through an upload page or a script that knows who they are.
- Work arrives when `submit` has read all of it. Work that arrives exactly at the due time is on time.
- Lateness costs nothing here. Late work is marked in full and labeled with how late it was, and any penalty is the teacher's.
- The last upload that was on time counts. If a student also hands in late, the last late one is marked and listed beside it, and the teacher chooses.
- Of a student's uploads, the last is the one with the latest time on its receipt, whichever was saved last, and even if the clock was set back between them. Of two with the same time, the one saved later is the last.
- Corrections go by the order in which they're saved, so of two `publish` commands that overlap, the one that began first may win. Each is compared with the key that was saved just before it.
- An upload of more than 1,048,576 bytes is refused, and the earlier one stands. Larger ones that are already saved still count.
- A resubmission replaces the whole of the earlier one, so a part that it leaves out is blank.
- Names are compared exactly, so Ann and ann are two students.
- Work that answers a problem or part that the key doesn't have is refused whole.
- A correction that lacks any part of the assignment's current key is refused, whether or not anyone has answered that part. With `--drop-parts` it's published, and answers to the old names are ignored until those names are published again.
- An answer that matches the key earns full marks, even after a mistake.
- Follow-through is worth the part's full marks, unless the key gives it fewer.
- A part builds on the parts that it `uses`, and on all that those build on.
- An answer is the student's *own value* if its text isn't exactly the key's answer, so 12.0 is one where the key has 12.
- A blank part earns nothing and isn't a mistake to follow. On a second look, a blank that builds on an own value is *skipped*, and is worked out by its formula, through any number of blanks. Any other blank has the key's value.
- A part that differs from the key gets a second look if it builds on a known mistake, or on an own value that was found right. If that look finds it right, it earns the follow-through marks.
- A part that differs from the key, and builds on neither of those, has no mark while a part that it builds on is undecided. Otherwise it's wrong.
- The same question is only checked once, whoever asks it. So students who write the same thing get the same verdict and share a flag, and one ruling settles it for all of them, in any assignment, and even in work that's handed in later.
- Verdicts outlast a change of checker, even a faulty checker's "wrong". To have a part checked afresh, change its `method` in the key.
- A teacher can rule on any flag again, and the last ruling stands. A check that was never flagged can't be overruled.
- After a correction, a part that it changes shows as waiting until it has been remarked, and not with its old mark.
- A turn is one question. A student has at most one checker for new work, and one for remarking.
- Remarking gets the checkers that new work leaves free. While new work waits, it gets a turn only if it has no checker and three others have gone since its last.
- A checker that prints more than 1 MiB, or leaves a process running when it exits, is flagged. One that can't be started stops the worker, and flags nothing.
- Stopping the worker flags nothing. The checks that were under way are made again by the next run.
- A journal's last line is passed over if it's incomplete or fails its checksum, as after a crash. If it ends in a line break, `results` and `flags` warn on standard error and name the journal, for as long as the line is there. Any other bad line stops the commands that read that journal, and they name the line.
- Before the next writer cuts off a bad last line, it adds it to a file beside the journal, such as submissions.log.dropped. If it can't, it fails and leaves the journal as it is. Nothing reads that file, and a crash may leave a line in it twice.
- If a journal is restored or replaced so that the last line that a running worker read is no longer in its place, the worker stops and names the file. The next run reads it afresh.
