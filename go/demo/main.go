// Demo stands in for the scheduler. It prints an offer, and then reads each argument as one
// volunteer's reply to it.
package main

import (
	"fmt"
	"io"
	"log"
	"os"
	"time"

	"foodbank/shifts"
)

func january(day, hour int) time.Time {
	return time.Date(2027, time.January, day, hour, 0, 0, 0, time.Local)
}

// A scheduler has to keep the list that it offered, since a reply's numbers refer to its order.
var offer = []shifts.Shift{
	{Start: january(14, 9), End: january(14, 12), Task: "Sorting"},
	{Start: january(15, 9), End: january(15, 12), Task: "Packing"},
	{Start: january(14, 17), End: january(14, 20), Task: "Front desk"},
	{Start: january(16, 9), End: january(16, 12), Task: "Deliveries"},
}

func main() {
	if err := run(os.Stdout, os.Args[1:]); err != nil {
		log.Fatal(err)
	}
}

func run(out io.Writer, replies []string) error {
	text, err := shifts.WriteOffer(offer)
	if err != nil {
		return err
	}
	fmt.Fprintln(out, text)

	for _, reply := range replies {
		reading, err := shifts.ReadReply(offer, reply)
		if err != nil {
			return err
		}
		fmt.Fprintf(out, "\n> %s\n%s\n\n", reply, reading.Confirmation)
		report(out, reading)
	}
	return nil
}

// report prints what a scheduler would do about a reply.
func report(out io.Writer, reading shifts.Reading) {
	for _, decision := range reading.Decisions {
		switch decision.Status {
		case shifts.Accepted:
			fmt.Fprintf(out, "roster: book shift %d\n", decision.Number)
		case shifts.Conditional, shifts.Contradicted, shifts.Unclear:
			fmt.Fprintf(out, "coordinator: shift %d is %s: %q\n", decision.Number, decision.Status, decision.Phrases)
		}
	}
	for _, choice := range reading.Choices {
		fmt.Fprintf(out, "roster: pick at most one of %v\n", choice)
	}
	for _, clause := range reading.SetAside {
		fmt.Fprintf(out, "coordinator: please read %q (%s)\n", clause.Phrase, clause.Reason)
	}
}
