# Volunteer shift replies
A library for a food bank's Go scheduler. It writes a numbered offer of shifts, and reads informal replies against it. For each reply it returns a decision for every shift, a confirmation to text back, and the phrases that the coordinator has to read. It keeps no state and sends nothing.

## Build it and try it
You need Stet, Go 1.22 or later, and a C compiler for cgo.

    stet build --lib c shifts.stet -o go/shifts/lib
    cd go
    go run ./demo "yes to 1 and 3, not Saturday, or Friday if it's mornings"

After the offer, the demo prints the confirmation and what a scheduler would do:

    Thanks!
    You're booked for:
    1) Thu 14 Jan 9am-12pm Sorting
    3) Thu 14 Jan 5pm-8pm Front desk
    Not booked yet, as it's a maybe:
    2) Fri 15 Jan 9am-12pm Packing
    Not this time:
    4) Sat 16 Jan 9am-12pm Deliveries

    roster: book shift 1
    coordinator: shift 2 is conditional: ["or Friday if it's mornings"]
    roster: book shift 3

To ship it, write `release` in place of `build`. test/hosts.sh builds the library and runs the Go tests.

## Ways to answer
Say that the offer is this, and that shift 4 has the other name "driving":

    1) Tue 12 Jan 5pm-8pm Front desk
    2) Thu 14 Jan 9am-12pm Sorting
    3) Fri 15 Jan 9am-12pm Packing
    4) Sat 16 Jan 9am-12pm Deliveries
    5) Sat 16 Jan 1pm-4pm Sorting

| By | As in | Accepts |
|-|-|-|
| Number | "1 and 3" | 1 and 3 |
| List | "Hi - Tuesday, Thursday and Friday are fine" | 1, 2 and 3 |
| Day or date | "Saturday morning", "16 Jan am" | 4 |
| Task | "Front desk please" | 1 |
| Another name for a task | "I can do driving" | 4 |
| Clock time | "13:00", "1-4pm" | 5 |
| Several of those | "Sat 9am", "Saturday 9-12", "4 (deliveries)" | 4 |
| All that fit | "Both sorting shifts" | 2 and 5 |
| Exception | "Not 9am, the rest are fine" | 1 and 5 |
| Pasted line | "3) Fri 15 Jan 9am-12pm Packing" | 3 |

The library never takes the nearest shift. These book nothing, and go to the coordinator:
- "Saturday 10am", which fits no shift, and "I can do sorting", which fits two.
- "Thursday. Packing please" and "Sorting on Thursday and Saturday", where the task may go with the other day.
- "Can't do 11am, the rest are fine", if another shift is under way at 11am.
- A pasted line with no answer, if another has one, or if every line is pasted.
- A typed line that only names shifts, if another is ticked, as in "Tue", "Thu ✅" and "Fri" on three lines. "Please" isn't a tick.
- "Can't do Thursday morning but I can do 1pm", where the time fits a shift on another day.
- "I'm away Thursday, Friday and Saturday 👍" and "Neither 1, 2 nor 3 works", which have a no at one end of a list and a yes at the other. Only a plain one in words at each end makes two lists, as in "Can't do Tuesday, Thursday and Friday are fine".
- "1 and 2, 3 doesn't work", "Hi - 1, 2 don't work" and "Nothing but 1, 2 and 3 are no good", where the no may be for only part of the list, and "One of Tuesday, Thursday is fine".
- "Thanks so much all 👍", "Hi Sarah and all", "Thanks Sarah and the others" and a reply that opens with "All,", which may be addressing the readers. "Hi all" and "Thanks all" are just courtesies.

## Call it from Go
The package is `foodbank/shifts`, in go/shifts. Any number of goroutines may call it at once.

```go
start := time.Date(2027, time.January, 14, 9, 0, 0, 0, time.Local)
offer := []shifts.Shift{{Start: start, End: start.Add(3 * time.Hour), Task: "Sorting"}}

text, err := shifts.WriteOffer(offer)
if err != nil {
	log.Fatal(err)
}
fmt.Println(text) // Send this, and keep the list: a reply's numbers refer to its order.

reading, err := shifts.ReadReply(offer, "Sure, count me in!")
if err != nil {
	log.Fatal(err)
}
fmt.Println(reading.Decisions[0].Status, reading.NeedsCoordinator()) // accepted false
```

To let a volunteer greet you and sign their text, give some people's names along with the reply, in any order:

```go
names := []string{"Sarah", "Dave"} // The coordinator and the volunteer.
reading, err = shifts.ReadReplyWithNames(offer, "Hi Sarah, I can do Thursday. Thanks, Dave x", names)
```

A name has to be written whole, in capitals or not, so list both "Dave" and "Dave Smith" if he may sign either way. It counts after a greeting or a thank-you, and as a signature at the end, after punctuation, a line break or another courtesy. Anywhere else it goes to the coordinator, as a name that isn't listed does. A blank name is ignored, no name fails the call, and the confirmation greets nobody. Kisses at the end, such as "x" or "XX", need no list, so `ReadReply` reads them too.

To let volunteers call a task something else, set the shift's `OtherNames`, as in `[]string{"driving"}`. They're never shown. A blank one is ignored, and one that isn't a printable line fails both calls with `ErrTask`.

Each shift is shown on the clock of its start's time zone. If two really overlap but their clock times don't, as with 9am in New York and 2pm UTC, both calls fail with `ErrHiddenOverlap`, and the error's text gives the two numbers. Test for it with `errors.Is`.

| Status | As in | What the scheduler does |
|-|-|-|
| `Accepted` | "1 and 3", "Friday works", "all but 2" | Books it |
| `Declined` | "not Saturday", "no to the rest" | Nothing |
| `Choice` | "1 or 2", "any morning", "not Friday - any other day is fine" | Books at most one from each list in `Choices` |
| `Conditional` | "2 if needed", "maybe Friday" | Shows the decision's `Phrases` to the coordinator |
| `Contradicted` | "yes to 4, not 4", or a choice that overlaps an accepted shift | The same |
| `Unclear` | "2 is my birthday", "2?" | The same, along with the clauses in `SetAside` |
| `Unanswered` | | Nothing |

The lists in `Choices` are independent: any one shift from each is safe to book, along with the accepted ones. A list may have just one shift left, as with "2 or 3, not 3".

The confirmation says that accepted shifts are booked, so only send it if they still have room. Apart from tasks, clock times, people's names and kisses, the phrases that the library knows are all in src/vocabulary.stet, and NOTES.md has the finer rules.

## What's proved
The library turns a reply into clauses, turns those into statements (a yes, a no, a choice, a condition or something unclear, about certain shifts), and decides each shift from the statements. **The proofs start from the clauses and statements that were found,** and end at what the exports in shifts.stet return. They hold for every offer, reply and list of names. So a reply that's misread can still book the wrong shift, and the last section has the ones that we know of.

Say that the scheduler books every accepted shift, and any one from each list in `Choices`. Whichever it picks:
- Each shift that it books is covered by a yes or a choice, and by no refusal, condition or unclear statement. It books nothing if a condition or an unclear clause was found to bear on the whole reply. (Rule 1 in NOTES.md.)
- It never books two shifts of one choice, since none of them is accepted, and those that can still be picked are all in one list. (Rule 2.)
- It never books two shifts that overlap, on the clock or in real time, or one shift twice. (Rule 5.)
- It books nothing if a clause was found to have an unknown word, a range that may be hours, a number that may count guests, or a pasted or typed line that wasn't ticked. That clause is returned in `SetAside`. (Rule 4.)

Also:
- A shift is accepted exactly when a yes covers it, no other kind of statement covers it, no condition or unclear clause was found to bear on the whole reply, and it doesn't overlap another such shift.
- Any other shift that's offered just as firmly, by a yes or a choice, is in `Choices` unless it overlaps an accepted one. Just those have the status `Choice`.
- A shift is unanswered exactly when no statement covers it. (Rule 3.)
- No yes or choice comes from a clause that was found to be a question. No yes comes from one that was found to have a condition such as "if needed".
- In the confirmation's text, the lines under "You're booked for:" are those of the accepted shifts, once each and in order. Every numbered line is the offer's own line for that number, so no task or quoted phrase can add one. (Rule 6.)
- The exports in shifts.stet fail exactly when the offer has no shifts, a shift with no length, a task or another name for one that isn't one printable line, or two shifts that really overlap though their clock times don't.
- No index or sum can go out of range. Five assumptions about the library's own data are checked at run time, and would come back to Go as an error.

Three steps on the way to the statements are proved by themselves:
- Words that were found to go together with a task or a clock time, as in "Saturday sorting at 1pm", name only shifts that fit their day, date, task and time. They name every such shift, unless they include a part of the day. Matching a day with no task or time, as in "Saturday morning", is only tested. (Part of rule 7.)
- When a refused time is compared with a shift, no overlap is missed, even past midnight. (Part of rule 8.)
- If several people's names match at one place in a reply, the longest is taken, wherever it's listed. Whether a name matches is only tested. (Part of rule 10.)

## What's only tested
**Understanding English isn't proved:** splitting a reply into clauses, recognizing words, and working out what kind of statement each makes and which shifts it covers. That includes spotting either-ors, corrections, hours, guests, counts, dates, goodbyes, refusals that may be requests and a pick from a group, and what "either" or "the rest" refers to. So none of the rules is proved of what the volunteer meant. It's tested on about 900 written replies, on many wordings of one meaning, on generated replies against a model, and on jumbles of known words. The last two also run on drawn offers, with overlaps, shifts past midnight and a second week.

These are only tested too:
- Rules 7 to 9 for a whole reply: finding tasks, times and pasted lines, which words make one name, and when such a name is held. They're tested against a model, on drawn offers and names.
- Finding greetings, signatures and kisses, and rule 10 for a whole reply. They're tested on written replies and on jumbles.
- These parts of rules 1 and 2: which commas are inside a list, which list an "any" goes with, when an "all" may be the readers, and which typed lines weren't ticked. They're tested on written replies, and on drawn lists and wordings. So is holding a time after a no to part of a day.
- That two lists in `Choices` are joined only when they have to be.
- Whether a shift that's held back is called declined, contradicted, conditional or unclear, and its `Phrases`.
- The rest of the wording of the offer and the confirmation, including dates and times. The proof only ends a line at a line feed, so other kinds of line break are left to tests.
- The Go package, which works out each shift's clock times and its offsets from UTC, and refuses a shift that ends before it starts or lasts a day or more.

## Where the rules stop
The library can't check what the coordinator books by hand. A shift that's in doubt may overlap an accepted one, or be the other half of an either-or that the scheduler has picked from, as 2 is in "yes to 1, or maybe 2".

An unclear clause of known words that seems to be about other shifts doesn't hold up a yes, as in "Yes to 1. Friday?". The coordinator still gets that clause.

Some replies that can be read two ways are still read one way without asking, such as "I can do 1 or 2", which may be a count, and is taken for a choice. These are the others that we know of:
- A count is only spotted if its list is the very next clause. "I can do 2, thanks. Tuesday and Friday" and "I can do 2. Tuesday. Friday" still book shift 2.
- "No 2, please" is held, but "No - 2 please", "Not Friday morning Saturday please" and "Not Fri 15th Sat 16th please" decline all that they name.
- "The rest" is held beside a yes to a day, which includes "Friday or Saturday", "4 on Saturday" and a day that isn't on offer. Beside a maybe or a question about a day, it's the rest of the whole offer.
- A question or a goodbye offers nothing, so "Packing please. Thursday?" books packing on Friday, and the coordinator gets the question.
- A maybe isn't a refusal, so "Probably not 11am, the rest are fine" may book a shift that's under way at 11am.
- A last "x" is held if it may be a cross in a ticked list, as in "1 yes, 2 x". But "2 x" by itself books shift 2, and so does "Tuesday, yes. Thursday, X".
- "Thanks, Sarah can do Friday" is held, but "Hi Sarah can do Friday" books the volunteer.
- If someone is called Thu, "Hi Thu, 3 please" is held, but "I can do Friday, Thu" books both days. If someone is called Max, "Friday thanks, max 1" books shift 1 too.

These can book a wrong shift too. REVIEWS.md has more examples of most of them.
- **Lists.** A plain opening always counts, so "Ok - 1, 2 and 3 are no good" books 1. A line break isn't a comma, so "I'm away Thursday" with "Friday and Saturday 👍" below it books those two. "I can't do 2 and both Saturday shifts 👍" books Saturday.
- **Choices.** "I can do Thursday and Friday one only" books both. "Put me down for 1, either Thursday or Friday" and "1... 2 or 3" book 1 as well as the choice.
- **Lines.** A yes before its shifts ticks no line, so pasting lines 4 and 5 with "I can do 4" below them books both.
- **Numbers that may be hours.** "Tuesday, 5" books shift 5 too, and "Saturday works but I can't do 1" books Saturday at 1pm.
- **Parts of a day.** "Can't do Thursday morning but I can do afternoons" books Saturday afternoon. "Saturday good morning only" and "Saturday is fine, see you at 1pm" book all of Saturday. A no to "Friday pm" leaves out its evening.
- **Days.** A no to Sunday leaves out a Saturday shift that runs past midnight. "Thursday 21st and Friday" may book the Friday before. "Maybe Saturday, not 4, the others are fine" books the weekdays.
- **Tasks.** "Can't do van 1 or 2" refuses shift 2 and not "Van 2", and "No driving" leaves out "Driving (van)", so "the rest" books them.
- **Words.** "Thursday, Friday work" is a yes, though the volunteer may be at work. "All - not Friday" books the other four. "Ok, sorry" and "Yes! See you Sunday" accept an offer of one shift on Saturday.

A task only counts if it's written whole, so "desk" isn't "Front desk". One that's all known wording, such as "Mornings" or "If needed", keeps that meaning, and its shift has to be named another way. "From 9am", "until noon", "before 1" and "after 5" aren't understood.

A person's name that's known wording keeps that meaning beside the name of a shift. So "Hi May 2 please" and "Thursday, Eve" go to the coordinator, though "Hi May, 2 please" and "Thursday. Eve" are booked.

A range is only suspected of being hours if the reply names a day, a date, a part of the day or a clock time, or a shift starts at its first hour. So "I'm free 2-4", with no day, is still taken for shifts 2 to 4.
