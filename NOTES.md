# Notes

## Open questions
- **What does "or Friday if it's mornings" attach to in the spec's example?** It could add to the no before it, or offer Friday in place of 1 and 3. We accept 1 and 3, decline Saturday, and leave Friday morning conditional, so Friday isn't booked on either reading.
- **Does an unclear clause hold up the rest of the reply?** We can't tell "just kidding" from a signature. So a clause that's plainly about certain shifts holds up only those, and any other holds up every yes.
- **Who picks in an either-or?** Neither half is an unconditional yes, so we book neither, and the scheduler picks one.
- **Does "yes to Saturday" mean both of Saturday's shifts?** We take it that it does. If the offer has two different Saturdays, the coordinator is asked.

## Rules that must always hold
1. I'm booked only for a shift that I said yes to, with no condition, and with nothing else in my reply against it.
2. If I offer one shift or another, I'm never booked for both.
3. A shift that I didn't mention stays unanswered.
4. Any clause of mine with a word that the library doesn't know goes to the coordinator, as I wrote it, and books nothing.
5. I'm never booked for two shifts at the same time.
6. The confirmation tells me that I'm booked for just the shifts that were accepted, by the numbers that the offer gave them.
