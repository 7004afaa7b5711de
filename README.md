# Volunteer shift replies
A food bank texts its volunteers a few open shifts, and they answer in their own words. This library, which the food bank's Go scheduler calls, writes the numbered offer and reads each reply against it. It returns a decision for every shift, a confirmation to text back, and the phrases that a person, the coordinator, has to read.

The library keeps no state and sends nothing. It reads each reply by itself, in English, so combining it with a volunteer's earlier replies is up to the scheduler.

## Build it and try it
You need Stet, Go 1.22 or later, and a C compiler for cgo. Run these commands in this folder:

    stet build --lib c shifts.stet -o go/shifts/lib
    cd go
    go run ./demo "yes to 1 and 3, not Saturday, or Friday if it's mornings"

The demo prints its offer, the reply, the confirmation and what a scheduler would do:

    Can you help at the food bank?
    1) Thu 14 Jan 9am-12pm Sorting
    2) Fri 15 Jan 9am-12pm Packing
    3) Thu 14 Jan 5pm-8pm Front desk
    4) Sat 16 Jan 9am-12pm Deliveries
    Please reply with the numbers you can do.

    > yes to 1 and 3, not Saturday, or Friday if it's mornings
    Thanks!
    You're booked for:
    1) Thu 14 Jan 9am-12pm Sorting
    3) Thu 14 Jan 5pm-8pm Front desk
    Not booked yet, as it's a maybe:
    2) Fri 15 Jan 9am-12pm Packing
    Not this time:
    4) Sat 16 Jan 9am-12pm Deliveries

    roster: book shift 1
    coordinator: shift 2 is conditional: ["or Friday if it's mornings"]
    roster: book shift 3

To ship the library, write `release` in place of `build`. To check it, run `stet prove --thorough` and then `stet test --thorough --scripts`, which includes the Go tests.

## Call it from Go
The package is `foodbank/shifts`, in go/shifts. Any number of goroutines may call it at once. Save this program as go/try/main.go, and run `go run ./try` in the folder go:

```go
package main

import (
	"fmt"
	"log"
	"time"

	"foodbank/shifts"
)

func main() {
	start := time.Date(2027, time.January, 14, 9, 0, 0, 0, time.Local)
	offer := []shifts.Shift{{Start: start, End: start.Add(3 * time.Hour), Task: "Sorting"}}

	// Send this text, and keep the list, since a reply's numbers refer to its order.
	text, err := shifts.WriteOffer(offer)
	if err != nil {
		log.Fatal(err)
	}
	fmt.Println(text)

	names := []string{"Sarah", "Dave"} // These are the coordinator and the volunteer.
	reading, err := shifts.ReadReplyWithNames(offer, "Hi Sarah, count me in! Dave x", names)
	if err != nil {
		log.Fatal(err)
	}
	fmt.Println(reading.Decisions[0].Status, reading.NeedsCoordinator())
}
```

It prints the offer, and then `accepted false`. Each decision has one of these statuses:

| Status | As in | What the scheduler does |
|-|-|-|
| `Accepted` | "1 and 3", "Friday works", "all but 2" | Books it |
| `Declined` | "not Saturday", "no to the rest" | Nothing |
| `Choice` | "1 or 2", "any morning", "not Friday - any other day is fine" | Books at most one from each list in `Choices` |
| `Conditional` | "2 if needed", "maybe Friday" | Shows the decision's `Phrases` to the coordinator |
| `Contradicted` | "yes to 4, not 4", or a choice that overlaps an accepted shift | The same |
| `Unclear` | "2 is my birthday", "2?" | The same, along with the clauses in `SetAside` |
| `Unanswered` | | Nothing |

The lists in `Choices` are independent, so any one shift from each is safe to book, along with the accepted ones. A list may have just one shift left, as with "2 or 3, not 3". The reading's `Confirmation` says that the accepted shifts are booked, so only send it if they still have room.

**People's names.** The names let a volunteer greet you and sign their text. If you have none to give, call `ReadReply(offer, reply)`. A name has to be written whole, in capitals or not, so list both "Dave" and "Dave Smith" if he may sign either way. A name that neither greets nor signs goes to the coordinator, as one that isn't listed does. A blank name is ignored, no name fails the call, and the confirmation greets nobody. Kisses at the end, such as "x" or "XX", need no list.

**Other names for a task.** To let volunteers call a task something else, set the shift's `OtherNames`, as in `[]string{"driving"}`. They're never shown, and a blank one is ignored.

**Errors.** A reply never causes an error, but a bad offer fails every call. Test for these with `errors.Is`:
- `ErrNoShifts` means that the offer is empty.
- `ErrLength` means that a shift doesn't end after it starts, or lasts a day or more.
- `ErrTask` means that a task, or another name for one, isn't one printable line.
- `ErrHiddenOverlap` means that two shifts really overlap though their clock times don't, as with 9am in New York and 2pm UTC. Each shift is shown on the clock of its start's time zone. The error's text gives the two numbers.

## Ways to answer
Say that the offer is this, and that shift 4 has the other name "driving":

    1) Tue 12 Jan 5pm-8pm Front desk
    2) Thu 14 Jan 9am-12pm Sorting
    3) Fri 15 Jan 9am-12pm Packing
    4) Sat 16 Jan 9am-12pm Deliveries
    5) Sat 16 Jan 1pm-4pm Sorting

| By | As in | Accepts |
|-|-|-|
| Number | "1 and 3" | 1 and 3 |
| List | "Hi - Tuesday, Thursday and Friday are fine" | 1, 2 and 3 |
| Day or date | "Saturday morning", "16 Jan am" | 4 |
| Task | "Front desk please" | 1 |
| Another name for a task | "I can do driving" | 4 |
| Clock time | "13:00", "1-4pm" | 5 |
| Several of those | "Sat 9am", "Saturday 9-12", "4 (deliveries)" | 4 |
| All that fit | "Both sorting shifts" | 2 and 5 |
| Exception | "Not 9am, the rest are fine" | 1 and 5 |
| Pasted line | "3) Fri 15 Jan 9am-12pm Packing" | 3 |

Apart from tasks, clock times, people's names and kisses, the phrases that the library knows are all in src/vocabulary.stet. NOTES.md has the finer rules.

## What's proved
The library turns a reply into clauses, turns those into statements (a yes, a no, a choice, a condition or something unclear, about certain shifts), and decides each shift from the statements. **The proofs start from the clauses and statements that were found,** and end at what the exports in shifts.stet return. They hold for every offer, reply and list of names. So a reply that's misread can still book the wrong shift, and the last section has the kinds that we know of.

Say that the scheduler books every accepted shift, and any one from each list in `Choices`. Whichever it picks:
- Each shift that it books is covered by a yes or a choice, and by no refusal, condition or unclear statement. It books nothing if a condition or an unclear clause was found to bear on the whole reply. (Rule 1 in NOTES.md.)
- It never books two shifts of one choice, since none of them is accepted, and those that can still be picked are all in one list. (Rule 2.)
- It never books two shifts that overlap, on the clock or in real time, or one shift twice. (Rule 5.)
- It books nothing if a clause was found to have an unknown word, a range that may be hours, a number that may count guests, or a pasted or typed line that wasn't ticked. That clause is returned in `SetAside`. (Rule 4.)

Also:
- A shift is accepted exactly when a yes covers it, no other kind of statement covers it, no condition or unclear clause was found to bear on the whole reply, and it doesn't overlap another such shift.
- Any other shift that's offered just as firmly, by a yes or a choice, is in `Choices` unless it overlaps an accepted one. Just those have the status `Choice`.
- A shift is unanswered exactly when no statement covers it. (Rule 3.)
- No yes or choice comes from a clause that was found to be a question. No yes comes from one that was found to have a condition such as "if needed".
- In the confirmation's text, the lines under "You're booked for:" are those of the accepted shifts, once each and in order. Every numbered line is the offer's own line for that number, so no task or quoted phrase can add one. (Rule 6.)
- The exports in shifts.stet fail exactly when the offer has no shifts, a shift with no length, a task or another name for one that isn't one printable line, or two shifts that really overlap though their clock times don't.
- No index or sum can go out of range. Five assumptions about the library's own data are checked at run time, and would come back to Go as an error.

Three steps on the way to the statements are proved by themselves:
- Words that were found to go together with a task or a clock time, as in "Saturday sorting at 1pm", name only shifts that fit their day, date, task and time. They name every such shift, unless they include a part of the day. Matching a day with no task or time, as in "Saturday morning", is only tested. (Part of rule 7.)
- When a refused time is compared with a shift, no overlap is missed, even past midnight. (Part of rule 8.)
- If several people's names match at one place in a reply, the longest is taken, wherever it's listed. Whether a name matches is only tested. (Part of rule 10.)

## What's only tested
**Understanding English isn't proved.** That covers splitting a reply into clauses, recognizing its words, and working out what kind of statement each clause makes and which shifts it covers. It includes spotting either-ors, corrections, hours, guests, counts, dates, goodbyes, refusals that may be requests and a pick from a group, and what "either" or "the rest" refers to. So none of the rules is proved of what the volunteer meant. It's tested on about 1,000 written replies, on many wordings of one meaning, on generated replies against a model, and on jumbles of known words. The last two also run on drawn offers, with overlaps, shifts past midnight and a second week.

These are only tested too:
- Finding tasks, times and pasted lines, which words make one name, and when such a name is held are tested against a model, on drawn offers and names. (Rules 7 to 9, for a whole reply.)
- Finding greetings, signatures and kisses is tested on written replies and on jumbles. (Rule 10, for a whole reply.)
- Written replies and drawn wordings test which commas are inside a list, which list an "any" goes with, when an "all" may be the readers, which typed lines weren't ticked, and when a time may be for a day that was refused in part. (Parts of rules 1, 2 and 7.)
- Tests show that two lists in `Choices` are joined only when they have to be.
- Tests check whether a shift that's held back is called declined, contradicted, conditional or unclear, and they check its `Phrases`.
- The rest of the wording of the offer and the confirmation is tested, including dates and times. The proof only ends a line at a line feed, so other kinds of line break are left to tests.
- The Go package has tests of its own. It works out each shift's clock times and its offsets from UTC, and refuses a shift that ends before it starts or lasts a day or more.

## Limits
**These kinds of reply can book a wrong shift,** or leave one for the scheduler to pick. Most don't reach the coordinator. Unless they say otherwise, the examples use the five shifts above, and the names "Sarah" and "Dave". A ⏎ is a line break.

| What's misread | Examples |
|-|-|
| Where a list ends | "I'm away Thursday, Friday 👍" and "Hopefully Tuesday, and Friday will work" book Friday. "I'm away Thursday⏎Friday and Saturday 👍" and "I can't do 2 and both Saturday shifts 👍" book Saturday. "Ok - 1, 2 and 3 are no good" books 1. |
| A choice | "I can do Thursday and Friday one only" books both. "1... 2 or 3" books 1 as well as the choice. |
| A count | "I can do 2, thanks. Tuesday and Friday" books 2, and "Put me down for 1, either Thursday or Friday" books 1. "I can do 1 or 2" is a choice of those shifts. |
| An hour | "Tuesday, 5" books 5, and "I'm free 2-4" books 2, 3 and 4. "Saturday works but I can't do 1" books Saturday at 1pm. |
| A tick or a cross | "2 x" and "Tuesday, yes. Thursday, X" book 2. Pasting lines 4 and 5 with "I can do 4" below them books both. |
| Who is speaking, or to whom | "Hi Sarah can do Friday" and "Hi, Dave can't do Friday, the rest are fine" book the sender. "All - not Friday" books the other four. |
| A person's name | If someone is called Thu, "I can do Friday, Thu" books Thursday. If someone is called Max, "Friday thanks, max 1" books 1. |
| A part of a day | "Can't do Thursday morning but I can do afternoons" books Saturday afternoon. "Saturday good morning only" and "Saturday is fine, see you at 1pm" book all of Saturday. |
| Which day is meant | "Packing please. Thursday?" books Friday, and "Maybe Saturday, not 4, the others are fine" books the weekdays. In an offer of two weeks, "Thursday 21st and Friday" may book the Friday before. |
| What a refusal covers | Before "the rest are fine", a no to "Friday pm" leaves a Friday evening shift booked, and a no to Sunday leaves one that runs from Saturday past midnight. "Probably not Saturday 11am, the rest are fine" can book a shift that's under way then. |
| Tasks with similar names | Before "the rest are fine", "Can't do van 1 or 2" leaves "Van 2" booked, and "No driving" leaves "Driving (van)". |
| A word with two meanings | "Thursday, Friday work" is a yes, though the volunteer may be at work. "Ok, sorry" and "Yes! See you Sunday" accept an offer of one shift on Saturday. |

A few replies decline a shift that may be wanted, such as "No - 2 please" and "Not Friday morning Saturday please".

Many more are safely held, which means that they book nothing and go to the coordinator. The library holds a reply with any word that it doesn't know, as in "from 9am" or "desk" for "Front desk". It never takes the nearest shift, so it holds "Saturday 10am", which fits none, and "I can do sorting", which fits two. It also holds wording that it can read in two ways, such as "Thursday. Packing please", "1 and 2, 3 doesn't work", "Probably not 11am, the rest are fine" or a list with only some lines ticked.

The library can't check what the coordinator then books by hand. A shift that's in doubt may overlap an accepted one, or be the other half of an either-or that the scheduler has picked from, as 2 is in "yes to 1, or maybe 2".
