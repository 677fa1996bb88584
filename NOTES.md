# Notes

## Open questions
None.

## Rules that always hold
1. If I carry on correctly from my own mistake or my own accepted rounding, I get the follow-through marks, even if I skipped a step or my rounding is the key's. Partial credit may give me more, but never less.
2. I never lose a mark because a checker timed out or broke. A teacher is asked instead.
3. Whether my work is late depends on when I handed it in, and never on how long it waited.
4. Once I have a receipt, my work is never lost, and it gets marked.
5. Nobody gets ahead of me by handing in more, and no more checkers run than the pool allows.
6. My results list every part, and its marks are by the current key, never by one that has been corrected.
7. Folders that an earlier version wrote still open, and a question with no skipped part keeps its verdict, its ruling and its flag's number.
8. A mark or a grade that's shown would be the same however the undecided checks had come out.
9. Handing in late never lowers the grade that I'd earned on time, or at a smaller penalty.
10. An extension changes only that student's deadline for that assignment, and the work that then counts gets marked.
11. An answer that matches the key earns full marks, even after a mistake, and whatever the part's `partial_credit` lists.
12. No part earns more than it's worth.
13. If a journal's last line is passed over, the teacher who reads the grades is told.
14. Damage to the extensions never stops me handing in, and while an extension may have been lost, no receipt says "late". `results` and `grades` go by the extensions that they can read, with their warning, until it's given again.

## Other rules
These are the ones that neither SPEC.md nor README.md gives.

### Handing in
- Work arrives when `submit` has read all of it.
- Of a student's uploads, the last is the one with the latest time on its receipt, whichever was saved last, and even if the clock was set back between them. Of two with the same time, the one saved later is the last.
- A resubmission replaces the whole of the earlier one, so a part that it leaves out is blank.
- An upload that's too large, or that answers a problem or part that the key doesn't have, is refused whole, and the earlier one stands. Larger ones that are already saved still count.
- `submit` trims ASCII white space from around each answer. That's the space that a listed answer can't begin or end with.

### Names
- Names are compared exactly, so Ann and ann are two students. `grades` prints them exactly too, even one such as `=1+1` that a spreadsheet may run, or one with control characters.
- `submit` and `extend` refuse a student's or an assignment's name that isn't UTF-8, as a wrong command line, and save nothing. One that an earlier version saved is still listed, with a private-use character for each bad byte, and `results` finds it as it was typed.
- A roster has to be UTF-8, and any kind of space around a name is ignored.

### Deadlines and grades
- Work that arrives exactly at the student's deadline is on time, and work that's exactly 24 hours late loses the penalty once.
- An extension that's earlier than the key's deadline takes effect if a correction moves that before it. An extension doesn't stop a student who has handed in nothing from being `missing`.
- The last late upload at a penalty of 0 or 100 percent counts too. Every upload that counts is marked, and `results` lists them in order of arrival.
- In deciding whether a row is `waiting`, an undecided part is taken at its full marks, even if it could only earn follow-through marks. A row doesn't wait when only its status is in doubt, because an earlier upload could at best tie with the grade.

### Corrections
- Corrections go by the order in which they're saved, so of two `publish` commands that overlap, the one that began first may win. Each is compared with the key that was saved just before it.
- Dropping a part needs `--drop-parts` even if nobody has answered it. Answers to the old name are then ignored until that name is published again.
- After a correction, a part that needs a new check shows as waiting until it has been remarked, and not with its old mark. Any other has its new mark at once.

### Marks
- An answer is the student's *own value* if its text isn't exactly the key's answer, so 12.0 is one where the key has 12, or if its part has a `method`.
- A blank part earns nothing and isn't a mistake to follow. On a second look, a blank that builds on an own value is *skipped*, and is worked out by its formula, through any number of blanks. Any other blank has the key's value.
- A part that differs from the key gets a second look if it builds on a known mistake, or on an own value that was found right. Otherwise it has no mark while a part that it builds on is undecided, and is then wrong unless it's listed.
- An answer that earns partial credit is still a mistake for later parts to follow, even if it's listed at full marks.
- If the listed marks are at least the part's follow-through marks, they're given as partial credit at once, with no second look and no wait for an earlier part. A flag on that second look is then no longer open for this part, and has the same number if a correction opens it again.

### Checkers and flags
- The same question is only checked once, whoever asks it. So students who write the same thing get the same verdict and share a flag, and one ruling settles it for all of them, in any assignment, and even in work that's handed in later.
- A teacher can rule on any flag again, even one that's settled.
- A checker that prints more than 1 MiB is flagged. One that can't be started stops the worker, and flags nothing.
- Stopping the worker flags nothing by itself, and the checks that were under way are made again by the next run. A checker that's killed from outside while the worker is stopping may be flagged, which `retry` clears.

### Turns
- A turn is one question.
- Work that had been replaced, and that an extension or a changed penalty makes count, is remarking. Work that counted all along keeps its line.
- Remarking gets the checkers that new work leaves free. While new work waits, it gets a turn only if it has no checker and three others have gone since its last.

### Journals
- A line is damaged if it fails its checksum. `results`, `flags` and `grades` wait for a write that's under way, and don't warn of it. Lines that have gone whole, leaving nothing behind, aren't noticed.
- `submit` treats an extensions.log that can't be read at all as it does a damaged one. Whenever damage leaves a receipt without "on time" or "late", the receipt ends after the time, the reason is on standard error, and the exit code is 0. A bad last line or a file of dropped lines doesn't stop a receipt from saying "on time".
- A writer that can't add a bad last line to the file beside the journal fails, and leaves the journal as it is. A crash may leave a line in that file twice. The file is warned of even if it only has a line that a crash cut short.
- If a journal is restored or replaced so that the last line that a running worker read is no longer in its place, the worker stops and names the file. The next run reads it afresh.
