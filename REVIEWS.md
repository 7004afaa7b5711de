# Reviews
Bugs 1, 2 and 6 to 9 have been fixed, and so have the first and last examples of bug 4, which have a blank line. The rest of bug 4, bugs 3, 5 and 10, and the gaps stay as they are, as the owner decided.

## 9 January 2027, at 3f478a3
I called the built library from Go, with about 750 written replies on six offers: greetings, signatures, kisses, odd names, pasted lines, either-ors, counts, times, overlaps and a second week. I also tried 400,000 jumbles, 80,000 shuffled lists of names from eight goroutines, 100 KB replies, an offer of 1,000 shifts, time zones and changes of the clocks. No reply panicked, none took over 0.3 s, and the order of the names never mattered.

The cases below use this offer, and the names "Sarah" and "Dave" unless they give others. A ⏎ is a line break.

    1) Tue 12 Jan 5pm-8pm Front desk
    2) Thu 14 Jan 9am-12pm Sorting
    3) Fri 15 Jan 9am-12pm Packing
    4) Sat 16 Jan 9am-12pm Deliveries
    5) Sat 16 Jan 1pm-4pm Sorting

### Bugs, worst first
In the first four, a shift is booked by mistake, and `NeedsCoordinator` is false.

1. **Greeting "Sarah and all" books every shift that isn't refused.**
   - Input: "Hi Sarah and all, I can't do Friday".
   - Right answer: 3 is declined and nothing is booked, by rules 1 and 3. NOTES.md sends an "all" that may address the readers to the coordinator, which is what happens with no names given.
   - What it did: accepted 1, 2, 4 and 5. "Thanks Sarah and all!", "Thanks Sarah & all x" and "2 please. Thanks Sarah and the others" each accepted all five.
2. **Another time for a day books a different day.**
   - Input: "Can't do Thursday morning but I can do 1pm".
   - Right answer: nothing is booked, and the coordinator is asked. The volunteer offers Thursday at 1pm, which has no shift, and never mentions Saturday (rules 1, 3 and 7). "Thursday, I can do 1pm" is held.
   - What it did: declined 2 and accepted 5, on Saturday. "Busy Friday morning, free 1-4pm" accepted 5 too, and "Can't do Friday morning but 5pm works" accepted 1, on Tuesday.
3. **Pasting some lines and picking one below them books them all.**
   - Input: "4) Sat 16 Jan 9am-12pm Deliveries⏎5) Sat 16 Jan 1pm-4pm Sorting⏎I can do 4".
   - Right answer: 5 isn't booked, since the only yes is to 4 (rule 1). It's held if that yes is on line 4 itself.
   - What it did: accepted 4 and 5. Lines 1 to 4 with "Yes to 2" below them accepted all four.
4. **A cross in a ticked list books its shift.**
   - Input: "Tuesday... yes⏎Thursday... X", with or without names.
   - Right answer: 2 isn't booked (rule 1). README.md says that a last "x" is held if it may be a cross in a ticked list, as it is in "Tue yes⏎Thu x".
   - What it did: accepted 1 and 2. So did "Tuesday, yes. Thursday, X", "Tue⏎✅⏎Thu⏎X", "Yes Tue⏎Thu X" and "1 ✅⏎2 XX".
5. **Some apostrophes and hyphens stop a name from matching.** This one is minor, since nothing is booked.
   - Input: "Hi O‘Neil, 2 please" (U+2018) with the name "O'Neil", or "Hi Anne‑Marie, 2 please" (U+2011) with "Anne-Marie".
   - Right answer: 2 is accepted. NOTES.md says that the kind of dash or apostrophe doesn't matter.
   - What it did: set both clauses aside.

### For the owner to decide
README.md or NOTES.md allows each of these, but each could hurt a volunteer. The coordinator isn't asked unless it says so. Should they be held?

| Reply | What happens |
|-|-|
| "Put me down for 1, either Thursday or Friday", "I can do 1. Thursday or Friday" | Books Tuesday as well as the choice, since 1 isn't suspected of being a count. |
| "I can do 2, thanks. Tuesday and Friday", "I can do 2. Tuesday. Friday" | Books Thursday as well. |
| "I can do 1 or 2" | Offers Tuesday or Thursday, though it may be a count. |
| "Tuesday, 5", "Saturday afternoon, 1" | Books 1 and 5, though the number is the hour at which that day's shift starts. |
| "Saturday works but I can't do 1" | Books Saturday at 1pm, and declines Tuesday. |
| "I'm free 2-4" | Books 2, 3 and 4, though it may be hours. |
| "Can't do Thursday morning but I can do afternoons" | Books Saturday afternoon. |
| "Saturday good morning only" | Books the afternoon too, since "good morning" is a greeting. |
| "Hi Sarah can do Friday", "Thanks Sarah can do Friday", "Thanks, Dave available Friday" | Books the sender, who may be speaking for someone else. |
| With the name "Thu": "I can do Friday⏎Thu x", "Hi Thu Friday works", "Friday please. Thanks Thu see you then" | Books Thursday as well. |
| With the name "Max": "Thursday and Friday are fine thanks, max 1" | Books both, and Tuesday. |
| "2 x", or "Sat - X" to an offer of just that shift | Books it, though the x may be a cross. |
| "No - 2 please", "No thanks Sarah 2 please", "Not Friday morning Saturday please" | Declines the shift that may be wanted. |
| "Packing please. Thursday?" | Books Friday. The coordinator gets the question. |
| "Maybe Saturday, not 4, the others are fine" | Books 1, 2 and 3. The coordinator gets the maybe. |

README.md also warns of "Probably not 11am, the rest are fine". It was held on both offers that I tried.

## 9 January 2027, a second review, at ee2ed6a
I looked where the review above didn't: lists of three with words at both ends, a dash or nothing in place of a comma, ticked lists that aren't whole pasted lines, an "all" with no name beside it, offers of one shift, and tasks whose names resemble each other. I called the built library from Go with about 600 written replies on nine offers. I also reworded 1,300 replies, most of them from the tests, in 32 ways that should book nothing more, such as adding "Hi" or changing the punctuation. Twelve huge replies of one repeated phrase each took under 0.6 s. No reply panicked.

The code hasn't changed, so the five bugs above are still open. The cases below use the same offer and names unless they give others.

### Bugs, worst first
Each books a shift by mistake, or lets the scheduler pick one by mistake. `NeedsCoordinator` is false unless it says otherwise.

6. **A list with a comma is cut in two if it has words before it and an answer after it.** This books refused shifts, and two shifts of one either-or. NOTES.md says that a comma inside a list ends no clause. Holding these would be right too.

   | Input | Right answer | What it did |
   |-|-|-|
   | "Hi Sarah - Tuesday, Thursday and Friday are no good", "Hi Sarah 1, 2 and 3 don't work for me", "Only 1, 2 and 3 don't work" | 1, 2 and 3 are declined (rule 1), as with a comma after "Sarah". | Accepted 1. |
   | "Any day except Tuesday, Thursday or Friday is fine" | A choice of 4 and 5 (rule 1), as without "is fine". | Gave a choice of 2 and 3, which are refused, and left 4 and 5 unanswered. |
   | "Neither Tuesday, Thursday nor Friday works for me", "I can't do Tuesday, Thursday or Friday 👍" | 1, 2 and 3 are declined (rule 1). | Gave a choice of 2 and 3. |
   | "I'm away Thursday, Friday and Saturday 👍" | 2 to 5 are declined (rule 1). | Accepted 3, 4 and 5. |
   | "Either Tuesday, Thursday or Friday works for me", "One of Tuesday, Thursday or Friday is fine", "I can do 1, 2 or 3 👍" | One choice of 1, 2 and 3 (rule 2). | Accepted 1, and gave a choice of 2 and 3 as well. |
   | "Hopefully Tuesday, Thursday and Friday will work" | All three are conditional (rule 1). | Accepted 2 and 3. The coordinator gets only Tuesday. |

7. **"Any" or "either" books all of its shifts if it follows a refusal with no comma.**
   - Input: "Can't do Friday - any other day is fine", with or without the dash.
   - Right answer: 3 is declined, and 1, 2, 4 and 5 are one choice (rule 2), as with a comma in place of the dash.
   - What it did: accepted 1, 2, 4 and 5. So did "Not Friday - one of the others is fine". "Not Friday - either Saturday shift is fine" accepted both 4 and 5.
8. **Ticking one item of a typed list books the blank ones too.**
   - Input: "1)⏎2) yes⏎3)⏎4)⏎5)".
   - Right answer: only 2 may be booked, since it has the only yes (rule 1). NOTES.md takes a bare number for a yes, but nobody who leaves these blank means one, and the same list is held if its lines are pasted whole.
   - What it did: accepted all five. So did "Tue⏎Thu ✅⏎Fri⏎Sat", and the offer's five lines pasted without their numbers, with a ✅ on the second. "1) Tue 12 Jan⏎2) Thu 14 Jan ✅⏎3) Fri 15 Jan" accepted all three.
9. **An "all" that addresses the readers books every shift, even with no name beside it.** Bug 1 needs a listed name, and this doesn't.
   - Input: "Thanks so much all 👍".
   - Right answer: nothing is booked (rules 1 and 3). NOTES.md sends such an "all" to the coordinator, and "Thanks all 👍" books nothing.
   - What it did: accepted all five. So did "Thanks, all 👍" and "Good morning all 👍". "Good morning all - not Friday" and "All,⏎I can't do Friday" accepted 1, 2, 4 and 5.
10. **"One only" after a list of days books them all.**
    - Input: "I can do Thursday and Friday one only".
    - Right answer: at most one is booked (rule 2). It's a choice with "only one", and it's held with a comma before "one".
    - What it did: accepted 2 and 3.

### For the owner to decide
An owner could have wanted each of these, but each could hurt a volunteer. The coordinator isn't asked unless it says so. Should they be held?

| Reply | What happens |
|-|-|
| "Saturday is fine, see you at 1pm", "I can do Saturday, see you Saturday afternoon" | Books 9am as well as 1pm. |
| "Can't do Friday pm, the rest are fine", if Friday has shifts at 1pm and 5pm | Books 5pm-8pm, since "pm" is only the afternoon. |
| "Thursday, Friday work. Saturday free" | Books Thursday and Friday, when the volunteer may be at work. |
| "1... 2 or 3", "I can do 1; 2 or 3" | Books 1 as well as a choice of 2 and 3, since those marks end a clause. |
| "Can't do van 1 or 2, the rest are fine", with the tasks "Van 1", "Packing" and "Van 2" | Books Van 2, and declines packing, which is shift 2. |
| "No driving, the rest are fine", with the tasks "Driving" and "Driving (van)" | Books "Driving (van)". |
| "Thursday 21st and Friday", with shifts on Thu 14, Fri 15 and Thu 21 | Books Friday the 15th, though the 22nd may be meant. |
| "Ok, sorry", to an offer of one shift | Books it. |
| "Yes! See you Sunday", to an offer of one shift on Saturday | Books Saturday. The coordinator gets the goodbye. |
| "Saturday works but I can't do 9" | Books Saturday at 9am. The coordinator gets the 9, as a shift that isn't on offer. |
| "Can't do Sunday, the rest are fine", with a shift on Saturday 10pm-2am | Books that shift. The coordinator only hears of it if Sunday has no shift of its own. |
