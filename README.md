# Volunteer shift replies
A library for a food bank's Go scheduler. It writes a numbered offer of shifts, and reads informal replies against it. For each reply it returns a decision for every shift, a confirmation to text back, and the phrases that the coordinator has to read. It keeps no state and sends nothing.

## Build it and try it
You need Stet, Go 1.22 or later, and a C compiler for cgo.

    stet build --lib c shifts.stet -o go/shifts/lib
    cd go
    go run ./demo "yes to 1 and 3, not Saturday, or Friday if it's mornings"

After the offer, the demo prints the confirmation and what a scheduler would do:

    Thanks!
    You're booked for:
    1) Thu 14 Jan 9am-12pm Sorting
    3) Thu 14 Jan 5pm-8pm Front desk
    Not booked yet, as it's a maybe:
    2) Fri 15 Jan 9am-12pm Packing
    Not this time:
    4) Sat 16 Jan 9am-12pm Deliveries

    roster: book shift 1
    coordinator: shift 2 is conditional: ["or Friday if it's mornings"]
    roster: book shift 3

To ship it, write `release` in place of `build`. test/hosts.sh builds the library and runs the Go tests.

## Call it from Go
The package is `foodbank/shifts`, in go/shifts. Any number of goroutines may call it at once.

```go
start := time.Date(2027, time.January, 14, 9, 0, 0, 0, time.Local)
offer := []shifts.Shift{{Start: start, End: start.Add(3 * time.Hour), Task: "Sorting"}}

text, err := shifts.WriteOffer(offer)
if err != nil {
	log.Fatal(err)
}
fmt.Println(text) // Send this, and keep the list: a reply's numbers refer to its order.

reading, err := shifts.ReadReply(offer, "Sure, count me in!")
if err != nil {
	log.Fatal(err)
}
fmt.Println(reading.Decisions[0].Status, reading.NeedsCoordinator()) // accepted false
```

| Status | As in | What the scheduler does |
|-|-|-|
| `Accepted` | "1 and 3", "Friday works", "all but 2" | Books it |
| `Declined` | "not Saturday", "no to the rest" | Nothing |
| `Choice` | "1 or 2", "any morning" | Books at most one from each list in `Choices` |
| `Conditional` | "2 if needed", "maybe Friday" | Shows the decision's `Phrases` to the coordinator |
| `Contradicted` | "yes to 4, not 4" | The same |
| `Unclear` | "2 is my birthday", "2?" | The same, along with the clauses in `SetAside` |
| `Unanswered` | | Nothing |

The confirmation says that accepted shifts are booked, so only send it if they still have room. The phrases that the library knows are all in src/vocabulary.stet, and NOTES.md has the finer rules.

## What's proved
The library turns a reply into clauses, turns those into statements (a yes, a no, a choice, a condition or something unclear, about certain shifts), and decides each shift from the statements. These hold for every offer and reply:
- A shift is accepted exactly when a yes covers it, no other kind of statement covers it, no condition or unclear clause was found to bear on the whole reply, and it doesn't overlap another such shift.
- No shift that a choice covers is accepted, and nor is any that's listed in `Choices`.
- A shift is unanswered exactly when no statement covers it.
- A clause with a word that wasn't recognized is returned in `SetAside`. A yes never comes from such a clause, or from one that was found to be a question or to have a condition such as "if needed".
- If a range was found to be possible hours, or a number to be possible guests, its clause is returned in `SetAside` and no shift at all is accepted.
- No index or sum can go out of range. Three assumptions about the library's own positions are checked at run time, and would come back to Go as an error.

## What's only tested
**Understanding English isn't proved:** splitting a reply into clauses, recognizing words, and working out what kind of statement each makes and which shifts it covers. That includes spotting hours, guests, goodbyes and a pick from a group. It's tested on about 300 written replies, on generated ones against a model, and on jumbles of known words. The wording of the offer and the confirmation, and the Go package, are only tested too.

An unclear clause that seems to be about other shifts doesn't hold up a yes, though a person might see that it should, as in "yes to 1, Saturday's scan will decide". The coordinator still gets that clause.

A range is only suspected of being hours if the reply names a day, a date or a part of the day, or a shift starts at its first hour. So "I'm free 2-4", with no day, is still taken for shifts 2 to 4.
