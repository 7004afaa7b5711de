# Reviews

## 9 January 2027, at 3f478a3
I called the built library from Go, with about 750 written replies on six offers: greetings, signatures, kisses, odd names, pasted lines, either-ors, counts, times, overlaps and a second week. I also tried 400,000 jumbles, 80,000 shuffled lists of names from eight goroutines, 100 KB replies, an offer of 1,000 shifts, time zones and changes of the clocks. No reply panicked, none took over 0.3 s, and the order of the names never mattered.

The cases below use this offer, and the names "Sarah" and "Dave" unless they give others. A ⏎ is a line break.

    1) Tue 12 Jan 5pm-8pm Front desk
    2) Thu 14 Jan 9am-12pm Sorting
    3) Fri 15 Jan 9am-12pm Packing
    4) Sat 16 Jan 9am-12pm Deliveries
    5) Sat 16 Jan 1pm-4pm Sorting

### Bugs, worst first
In the first four, a shift is booked by mistake, and `NeedsCoordinator` is false.

1. **Greeting "Sarah and all" books every shift that isn't refused.**
   - Input: "Hi Sarah and all, I can't do Friday".
   - Right answer: 3 is declined and nothing is booked, by rules 1 and 3. NOTES.md sends an "all" that may address the readers to the coordinator, which is what happens with no names given.
   - What it did: accepted 1, 2, 4 and 5. "Thanks Sarah and all!", "Thanks Sarah & all x" and "2 please. Thanks Sarah and the others" each accepted all five.
2. **Another time for a day books a different day.**
   - Input: "Can't do Thursday morning but I can do 1pm".
   - Right answer: nothing is booked, and the coordinator is asked. The volunteer offers Thursday at 1pm, which has no shift, and never mentions Saturday (rules 1, 3 and 7). "Thursday, I can do 1pm" is held.
   - What it did: declined 2 and accepted 5, on Saturday. "Busy Friday morning, free 1-4pm" accepted 5 too, and "Can't do Friday morning but 5pm works" accepted 1, on Tuesday.
3. **Pasting some lines and picking one below them books them all.**
   - Input: "4) Sat 16 Jan 9am-12pm Deliveries⏎5) Sat 16 Jan 1pm-4pm Sorting⏎I can do 4".
   - Right answer: 5 isn't booked, since the only yes is to 4 (rule 1). It's held if that yes is on line 4 itself.
   - What it did: accepted 4 and 5. Lines 1 to 4 with "Yes to 2" below them accepted all four.
4. **A cross in a ticked list books its shift.**
   - Input: "Tuesday... yes⏎Thursday... X", with or without names.
   - Right answer: 2 isn't booked (rule 1). README.md says that a last "x" is held if it may be a cross in a ticked list, as it is in "Tue yes⏎Thu x".
   - What it did: accepted 1 and 2. So did "Tuesday, yes. Thursday, X", "Tue⏎✅⏎Thu⏎X", "Yes Tue⏎Thu X" and "1 ✅⏎2 XX".
5. **Some apostrophes and hyphens stop a name from matching.** This one is minor, since nothing is booked.
   - Input: "Hi O‘Neil, 2 please" (U+2018) with the name "O'Neil", or "Hi Anne‑Marie, 2 please" (U+2011) with "Anne-Marie".
   - Right answer: 2 is accepted. NOTES.md says that the kind of dash or apostrophe doesn't matter.
   - What it did: set both clauses aside.

### For the owner to decide
README.md or NOTES.md allows each of these, but each could hurt a volunteer. The coordinator isn't asked unless it says so. Should they be held?

| Reply | What happens |
|-|-|
| "Put me down for 1, either Thursday or Friday", "I can do 1. Thursday or Friday" | Books Tuesday as well as the choice, since 1 isn't suspected of being a count. |
| "I can do 2, thanks. Tuesday and Friday", "I can do 2. Tuesday. Friday" | Books Thursday as well. |
| "I can do 1 or 2" | Offers Tuesday or Thursday, though it may be a count. |
| "Tuesday, 5", "Saturday afternoon, 1" | Books 1 and 5, though the number is the hour at which that day's shift starts. |
| "Saturday works but I can't do 1" | Books Saturday at 1pm, and declines Tuesday. |
| "I'm free 2-4" | Books 2, 3 and 4, though it may be hours. |
| "Can't do Thursday morning but I can do afternoons" | Books Saturday afternoon. |
| "Saturday good morning only" | Books the afternoon too, since "good morning" is a greeting. |
| "Hi Sarah can do Friday", "Thanks Sarah can do Friday", "Thanks, Dave available Friday" | Books the sender, who may be speaking for someone else. |
| With the name "Thu": "I can do Friday⏎Thu x", "Hi Thu Friday works", "Friday please. Thanks Thu see you then" | Books Thursday as well. |
| With the name "Max": "Thursday and Friday are fine thanks, max 1" | Books both, and Tuesday. |
| "2 x", or "Sat - X" to an offer of just that shift | Books it, though the x may be a cross. |
| "No - 2 please", "No thanks Sarah 2 please", "Not Friday morning Saturday please" | Declines the shift that may be wanted. |
| "Packing please. Thursday?" | Books Friday. The coordinator gets the question. |
| "Maybe Saturday, not 4, the others are fine" | Books 1, 2 and 3. The coordinator gets the maybe. |

README.md also warns of "Probably not 11am, the rest are fine". It was held on both offers that I tried.
