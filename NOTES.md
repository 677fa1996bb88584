# Notes

## Open questions
The brief is silent on these. Each has been decided, and the owner may want it otherwise.

- **What does lateness cost?** Nothing here. Late work is marked in full and labeled with how late it was, and any penalty is the teacher's.
- **Which resubmission counts?** The last one that was on time. If a student also hands in late, the last late one is marked and listed beside it, and the teacher chooses.
- **How much is follow-through worth?** The part's full marks, unless the key gives it fewer.
- **Who may do what?** Anyone who can write the department's folder may do everything. Students are expected to hand in through an upload page or a script that knows who they are.

## Rules that always hold
1. If I carry on correctly from my own mistake, I get the follow-through marks.
2. I never lose a mark because a checker timed out or broke. A teacher is asked instead.
3. Whether my work is late depends on when I handed it in, and never on how long it waited.
4. Once I have a receipt, my work is never lost, and it gets marked.
5. Nobody gets ahead of me by handing in more, and no more checkers run than the pool allows.
6. My results list every part, and its marks are by the current key, never by one that has been corrected.
