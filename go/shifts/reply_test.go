package shifts

import (
	"errors"
	"fmt"
	"reflect"
	"strings"
	"sync"
	"testing"
)

var week = []Shift{
	shiftOn(14, 9, 12, "Sorting"),
	shiftOn(15, 9, 12, "Packing"),
	shiftOn(14, 17, 20, "Front desk"),
	shiftOn(16, 9, 12, "Deliveries"),
	shiftOn(16, 14, 17, "Deliveries"),
}

func read(t *testing.T, offer []Shift, reply string) Reading {
	t.Helper()
	reading, err := ReadReply(offer, reply)
	if err != nil {
		t.Errorf("%.40q: %v", reply, err)
	}
	return reading
}

func expectEqual(t *testing.T, got, want any) {
	t.Helper()
	if !reflect.DeepEqual(got, want) {
		t.Errorf("got %#v, want %#v", got, want)
	}
}

func TestTheSpecsExample(t *testing.T) {
	reading := read(t, week, "yes to 1 and 3, not Saturday, or Friday if it's mornings")
	expectEqual(t, reading.Decisions, []Decision{
		{1, Accepted, []string{"yes to 1 and 3"}},
		{2, Conditional, []string{"or Friday if it's mornings"}},
		{3, Accepted, []string{"yes to 1 and 3"}},
		{4, Declined, []string{"not Saturday"}},
		{5, Declined, []string{"not Saturday"}},
	})
	if !strings.HasPrefix(reading.Confirmation, "Thanks!\nYou're booked for:\n1) Thu 14 Jan") {
		t.Errorf("got %q", reading.Confirmation)
	}
}

func TestEachStatusAndReasonArrives(t *testing.T) {
	for _, test := range []struct {
		reply            string
		status           Status
		setAside         []Clause
		needsCoordinator bool
	}{
		{"", Unanswered, nil, false},
		{"1", Accepted, nil, false},
		{"not 1", Declined, nil, false},
		{"1 or 2", Choice, nil, false},
		{"maybe 1", Conditional, nil, true},
		{"yes 1, not 1", Contradicted, nil, true},
		{"1 \xff\x00", Unclear, []Clause{{"1 \uFFFD\x00", UnknownWords}}, true},
		{"1?", Unclear, []Clause{{"1?", Question}}, true},
		{"6", Unanswered, []Clause{{"6", NotOffered}}, true},
		{"yes", Unanswered, []Clause{{"yes", WhichShift}}, true},
		{"1 no 2", Unclear, []Clause{{"1 no 2", Ambiguous}}, true},
	} {
		t.Run(test.reply, func(t *testing.T) {
			reading := read(t, week, test.reply)
			expectEqual(t, reading.Decisions[0].Status, test.status)
			expectEqual(t, reading.SetAside, test.setAside)
			expectEqual(t, reading.NeedsCoordinator(), test.needsCoordinator)
		})
	}
}

func TestOtherNamesArriveAndAreNeverShown(t *testing.T) {
	offer := []Shift{shiftOn(14, 9, 12, "Sorting"), shiftOn(16, 9, 12, "Deliveries")}
	offer[1].OtherNames = []string{"", "the van", strings.ToLower("DRIVING")}

	reading := read(t, offer, "I can do DRIVING")
	expectEqual(t, reading.Confirmation, "Thanks!\nYou're booked for:\n2) Sat 16 Jan 9am-12pm Deliveries")
}

func TestNamesArriveAndNoneIsAnError(t *testing.T) {
	names := []string{"", "Sarah", "\xff", "\x00\n", "Zo\xeb", strings.ToLower("DAVE")}
	reading, err := ReadReplyWithNames(week, "Hi Sarah, Friday please. Thanks, Dave x", names)
	expectEqual(t, err, nil)
	expectEqual(t, reading, read(t, week, "Friday please"))
	expectEqual(t, names[2], "\xff")

	expectEqual(t, read(t, week, "Hi Sarah, I can do Friday x").SetAside, []Clause{{"Hi Sarah", UnknownWords}})
}

func TestChoicesArrive(t *testing.T) {
	expectEqual(t, read(t, week, "1 or 2. Any Saturday shift").Choices, [][]int{{1, 2}, {4, 5}})
}

func TestAChoiceThatOverlapsABookingNeedsTheCoordinator(t *testing.T) {
	offer := []Shift{shiftOn(14, 9, 12, ""), shiftOn(14, 11, 13, ""), shiftOn(15, 9, 12, "")}
	reading := read(t, offer, "Yes to 1. 2 or 3")
	expectEqual(t, reading.Choices, [][]int{{3}})
	expectEqual(t, reading.NeedsCoordinator(), true)
}

func TestAReplyToABadOfferIsAnError(t *testing.T) {
	if _, err := ReadReply(nil, "yes"); !errors.Is(err, ErrNoShifts) {
		t.Errorf("got %v", err)
	}
}

func TestRepliesAreReadAtTheSameTime(t *testing.T) {
	var group sync.WaitGroup
	for caller := range 20 {
		group.Add(1)
		go func() {
			defer group.Done()
			number := caller%len(week) + 1
			for range 200 {
				for _, decision := range read(t, week, fmt.Sprint("yes to ", number)).Decisions {
					expectEqual(t, decision.Status == Accepted, decision.Number == number)
				}
			}
		}()
	}
	group.Wait()
}

// These are hundreds of times as long as any text message, and would hang on a quadratic slip.
func TestHugeRepliesAreRead(t *testing.T) {
	for clause, want := range map[string]Status{
		"yes to 1, ":     Accepted,
		"1, ":            Accepted,
		"or I can do 1 ": Choice,
		"1 if needed. ":  Conditional,
		"and ":           Unanswered,
		"1 blah, ":       Unclear,
		"x":              Unanswered,

		"not 1, 2 or 3 any other day works ": Declined,
		"hi 1 and 2, 3 no ":                  Unclear,
		"1\n2 yes\n":                         Unclear,
		"not Fri am but 5pm. ":               Unanswered,

		"Thursday sorting, ": Accepted,
		"1 (sorting), ":      Accepted,
		"not 9am. ":          Declined,
		"sorting ":           Unclear,
		"at ":                Unanswered,

		"1) Thu 14 Jan 9am-12pm Sorting\n":     Accepted,
		"1) Thu 14 Jan 9am-12pm Sorting, no\n": Declined,
		"1) Thu 14 Jan 9am-12pm Sorting yes\n": Accepted,
	} {
		reading := read(t, week, strings.Repeat(clause, 500_000/len(clause)))
		expectEqual(t, reading.Decisions[0].Status, want)
	}
}

func TestAHugeReplyOfCommasAndAllsIsRead(t *testing.T) {
	reading := read(t, week, strings.Repeat(",", 250_000)+strings.Repeat("hi, all ", 30_000))
	expectEqual(t, reading.NeedsCoordinator(), true)
}

func TestHugeRepliesAreReadWithManyNames(t *testing.T) {
	names := []string{"Sarah", "Eve", "Thu", strings.Repeat("Dave ", 10_000)}
	for number := range 1000 {
		names = append(names, fmt.Sprint("Mary N", number))
	}
	for clause, want := range map[string]Status{
		"Hi Sarah, 1. ":        Accepted,
		"hi Mary N5 1, ":       Accepted,
		"thanks Eve yes to 1 ": Accepted,
		"Hi Thu, ":             Unanswered,
		"1 yes, 2 x\n":         Unclear,
		"x ":                   Unanswered,
	} {
		reading, err := ReadReplyWithNames(week, strings.Repeat(clause, 500_000/len(clause)), names)
		expectEqual(t, err, nil)
		expectEqual(t, reading.Decisions[0].Status, want)
	}
}

func TestAYearOfShiftsIsRead(t *testing.T) {
	var year []Shift
	for day := range 365 {
		year = append(year, shiftOn(day+1, 9, 12, ""))
	}
	reading := read(t, year, "Saturdays, but not 2 Jan")
	expectEqual(t, reading.Decisions[1].Status, Declined)
	expectEqual(t, reading.Decisions[358].Status, Accepted)

	reading = read(t, year, "Not Sundays at 9am. Yes to 25 Dec 9-12")
	expectEqual(t, reading.Decisions[2].Status, Declined)
	expectEqual(t, reading.Decisions[358].Status, Accepted)
}
