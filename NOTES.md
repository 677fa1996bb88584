# Notes

## Open questions
None.

## Rules that always hold
1. If I carry on correctly from my own mistake or my own accepted rounding, I get the follow-through marks, even if I skipped a step or my rounding is the key's. Partial credit may give me more, but never less.
2. I never lose a mark because a checker timed out or broke. A teacher is asked instead, and a mark that's shown would be the same however the undecided checks had come out.
3. Whether my work is late depends on when I handed it in, and never on how long it waited.
4. Once I have a receipt, my work is never lost, and it gets marked.
5. Nobody gets ahead of me by handing in more, and no more checkers run than the pool allows.
6. My results list every part, and its marks are by the current key, never by one that has been corrected.
7. Folders that an earlier version wrote still open, and a question with no skipped part keeps its verdict, its ruling and its flag's number.
8. A grade that's shown would be the same however the undecided checks had come out.
9. Handing in late never lowers the grade that I'd earned on time, or at a smaller penalty.
10. An extension changes only that student's deadline for that assignment, and the work that then counts gets marked.
11. An answer that matches the key earns full marks, even after a mistake, and whatever the part's `partial_credit` lists.
12. No part earns more than it's worth.
13. If a journal's last line is passed over, the teacher who reads the grades is told.
14. Damage to the extensions never stops me handing in, and while an extension may have been lost, no receipt says "late". `results` and `grades` go by the extensions that they can read, with their warning, until it's given again.

## Other rules
- Anyone who can write the files in the department's folder may do everything. Students are expected to hand in through an upload page or a script that knows who they are.
- Work arrives when `submit` has read all of it. Work that arrives exactly at the student's deadline is on time.
- A student's deadline is the later of the current key's and their last saved extension. Receipts, results, flags and grades go by it as if it had always been theirs. Extensions outlast corrections, and one that's earlier than the key's deadline takes effect if a correction moves that before it.
- Late work loses the current key's `late_penalty`, as a percentage of the marks that it earned, for each 24 hours or part of 24 hours after the student's deadline, up to 100 percent. Work that's exactly 24 hours late loses it once. A correction that leaves the field out sets it to 0.
- The last upload that was on time counts, and so does the last late one at each penalty, even at 0 or 100 percent. All of them are marked, and `results` lists them in order of arrival, with marks before the penalty.
- A grade is the best of the counted uploads, by marks so far after the penalty, and the earliest on a tie. It's `waiting` if any of them would beat that with full marks for its undecided parts, even a part that could only earn follow-through marks.
- A row doesn't wait when only its status is in doubt. If an earlier upload could at best tie with the grade, the row is shown, and its `status` and `penalty` become the earlier upload's if it does tie.
- An extension may lower a grade. Work that's now on time replaces the earlier on-time upload even if it's worse, and two late uploads may come to have the same penalty, so that only the last counts. A changed penalty can do the latter too. `extend` doesn't warn of it, and taking the extension back restores the grade.
- `grades` prints names exactly, so that a gradebook can match them, even one such as `=1+1` that a spreadsheet may run, or one with control characters.
- Anyone on a roster who has handed in nothing for the assignment is `missing`, even if they have an extension. A roster has to be UTF-8, and any kind of space around a name is ignored.
- Of a student's uploads, the last is the one with the latest time on its receipt, whichever was saved last, and even if the clock was set back between them. Of two with the same time, the one saved later is the last.
- Corrections go by the order in which they're saved, so of two `publish` commands that overlap, the one that began first may win. Each is compared with the key that was saved just before it.
- An upload of more than 1,048,576 bytes is refused, and the earlier one stands. Larger ones that are already saved still count.
- A resubmission replaces the whole of the earlier one, so a part that it leaves out is blank.
- Names are compared exactly, so Ann and ann are two students.
- `submit` and `extend` refuse a student's or an assignment's name that isn't UTF-8, as a wrong command line, and save nothing. One that an earlier version saved is still listed, with a private-use character for each bad byte, and `results` finds it as it was typed.
- Work that answers a problem or part that the key doesn't have is refused whole.
- A correction that lacks any part of the assignment's current key is refused, whether or not anyone has answered that part. With `--drop-parts` it's published, and answers to the old names are ignored until those names are published again.
- Follow-through is worth the part's full marks, unless the key gives it fewer.
- A part builds on the parts that it `uses`, and on all that those build on.
- An answer is the student's *own value* if its text isn't exactly the key's answer, so 12.0 is one where the key has 12. In a part that has a `method`, every answer is one, even with the key's text. That goes for work that's already handed in, which may then wait for a second look.
- A blank part earns nothing and isn't a mistake to follow. On a second look, a blank that builds on an own value is *skipped*, and is worked out by its formula, through any number of blanks. Any other blank has the key's value.
- A part that differs from the key gets a second look if it builds on a known mistake, or on an own value that was found right. If that look finds it right, it earns the follow-through marks.
- A part that differs from the key, and builds on neither of those, has no mark while a part that it builds on is undecided. Otherwise it's wrong.
- An answer that a checker or a teacher has found to differ from the key's, and whose text is exactly one in the part's `partial_credit`, earns the listed marks where it would otherwise be wrong. It's still a mistake for later parts to follow, even if it's listed at full marks.
- A listed answer that also follows through earns the larger of the two marks. While following through could still earn it more, it has no mark, and its grade may wait.
- If the listed marks are at least the part's follow-through marks, they're given as partial credit at once, with no second look and no wait for an earlier part. A flag on that second look is then no longer open for this part, and has the same number if a correction opens it again.
- Listed marks are a whole number from 1 to the part's marks. A listed answer can't be blank, be listed twice, or begin or end with the ASCII white space that `submit` trims from answers. It may be the key's own answer. An empty list, `{}`, is the same as none.
- Adding, changing or removing a list is a correction. It keeps every verdict, ruling and flag number, and checkers aren't sent the list. A correction that leaves the list out removes it.
- The same question is only checked once, whoever asks it. So students who write the same thing get the same verdict and share a flag, and one ruling settles it for all of them, in any assignment, and even in work that's handed in later.
- Verdicts outlast a change of checker, even a faulty checker's "wrong". To have a part checked afresh, change its `method` in the key.
- A teacher can rule on any flag again, and the last ruling stands. A check that was never flagged can't be overruled.
- After a correction, a part that needs a new check shows as waiting until it has been remarked, and not with its old mark. Any other has its new mark at once.
- A turn is one question. A student has at most one checker for new work, and one for remarking.
- Work that had been replaced, and that an extension or a changed penalty makes count, is remarking. Work that counted all along keeps its line.
- Remarking gets the checkers that new work leaves free. While new work waits, it gets a turn only if it has no checker and three others have gone since its last.
- A checker that prints more than 1 MiB, or leaves a process running when it exits, is flagged. One that can't be started stops the worker, and flags nothing.
- Stopping the worker flags nothing by itself, and the checks that were under way are made again by the next run. A checker that's killed from outside while the worker is stopping may be flagged, which `retry` clears.
- A journal's last line is passed over if it's incomplete or fails its checksum, as after a crash. `results`, `flags` and `grades` then warn on standard error and name the journal, for as long as the line is there. They wait for a write that's under way, and don't warn of it. Lines that have gone whole, leaving nothing behind, aren't noticed. Any other bad line stops the commands that read that journal, and they name the line.
- If extensions.log has such a line, or can't be read at all, `submit` still saves work that fits the key, with the time that it arrived, and exits with 0. It names the line or the failure on standard error, and its receipt ends after the time.
- Before the next writer cuts off a bad last line, it adds it to a file beside the journal, such as submissions.log.dropped. If it can't, it fails and leaves the journal as it is. A crash may leave a line in that file twice. `results`, `flags` and `grades` name the file on standard error until a teacher removes it, even if it only has a line that a crash cut short.
- If a journal is restored or replaced so that the last line that a running worker read is no longer in its place, the worker stops and names the file. The next run reads it afresh.
