package shifts

import (
	"errors"
	"math/rand"
	"strings"
	"testing"
	"time"
	_ "time/tzdata"
)

// hoursIn returns a shift in 2027, on a clock that's this many hours ahead of UTC.
func hoursIn(offset int, month time.Month, day, fromHour, toHour int) Shift {
	zone := time.FixedZone("", offset*60*60)
	return Shift{
		Start: time.Date(2027, month, day, fromHour, 0, 0, 0, zone),
		End:   time.Date(2027, month, day, toHour, 0, 0, 0, zone),
	}
}

func expectBothAccepted(t *testing.T, offer []Shift) {
	t.Helper()
	var got []Status
	for _, decision := range read(t, offer, "1 and 2").Decisions {
		got = append(got, decision.Status)
	}
	expectEqual(t, got, []Status{Accepted, Accepted})
}

func TestAnOverlapThatTheClocksHideIsRefused(t *testing.T) {
	offer := []Shift{hoursIn(-5, time.January, 14, 9, 12), hoursIn(0, time.January, 14, 14, 17)}
	_, writeErr := WriteOffer(offer)
	_, readErr := ReadReply(offer, "1 and 2")
	for _, err := range []error{writeErr, readErr} {
		if !errors.Is(err, ErrHiddenOverlap) || !strings.HasPrefix(err.Error(), "shifts 1 and 2: ") {
			t.Errorf("got %v", err)
		}
	}
}

func TestShiftsInTwoZonesMayFollowEachOther(t *testing.T) {
	expectBothAccepted(t, []Shift{hoursIn(-5, time.January, 14, 9, 12), hoursIn(0, time.January, 14, 17, 20)})
}

func TestAnOfferMaySpanAChangeOfTheClocks(t *testing.T) {
	offer := []Shift{hoursIn(-5, time.March, 13, 9, 12), hoursIn(-4, time.March, 14, 9, 12)}
	got, err := WriteOffer(offer)
	want := `Can you help at the food bank?
1) Sat 13 Mar 9am-12pm
2) Sun 14 Mar 9am-12pm
Please reply with the numbers you can do.`
	if got != want || err != nil {
		t.Errorf("got %q, %v", got, err)
	}
	expectBothAccepted(t, offer)
}

// drawShift returns a shift near a change of New York's clocks, whose ends may be in two zones.
func drawShift(random *rand.Rand, night time.Time, zones []*time.Location) Shift {
	jitter := func() time.Duration { return time.Duration(random.Intn(60)) * time.Second }
	start := night.Add(time.Duration(random.Intn(48)) * 15 * time.Minute)
	end := start.Add(time.Duration(5+random.Intn(12)) * 15 * time.Minute)
	return Shift{
		Start: start.Add(jitter()).In(zones[random.Intn(len(zones))]),
		End:   end.Add(jitter()).In(zones[random.Intn(len(zones))]),
	}
}

// overlap compares the shifts' times as text, each as show writes it.
func overlap(a, b Shift, show func(t time.Time, shift Shift) string) bool {
	return show(a.Start, a) < show(b.End, b) && show(b.Start, b) < show(a.End, a)
}

func TestNobodyIsBookedTwiceInAnyZones(t *testing.T) {
	newYork, err := time.LoadLocation("America/New_York")
	if err != nil {
		t.Fatal(err)
	}
	zones := []*time.Location{newYork, newYork, newYork, time.UTC, time.FixedZone("", 5*60*60+45*60)}
	nights := []time.Time{
		time.Date(2027, time.March, 14, 1, 0, 0, 0, time.UTC),
		time.Date(2027, time.November, 7, 1, 0, 0, 0, time.UTC),
	}

	const toTheMinute = "2006-01-02 15:04"
	really := func(t time.Time, _ Shift) string { return t.UTC().Format(toTheMinute) }
	asShown := func(t time.Time, shift Shift) string { return t.In(shift.Start.Location()).Format(toTheMinute) }

	random := rand.New(rand.NewSource(1))
	for run := range 20_000 {
		a, b := drawShift(random, nights[run%2], zones), drawShift(random, nights[run%2], zones)
		reading, err := ReadReply([]Shift{a, b}, "1 and 2")
		if err != nil && !errors.Is(err, ErrHiddenOverlap) {
			t.Fatalf("%v and %v: %v", a, b, err)
		}
		hasBoth := err == nil && reading.Decisions[0].Status == Accepted && reading.Decisions[1].Status == Accepted

		isReal, isShown := overlap(a, b, really), overlap(a, b, asShown)
		if hasBoth != (!isReal && !isShown) || errors.Is(err, ErrHiddenOverlap) != (isReal && !isShown) {
			t.Fatalf("%v and %v: got %v, %v", a, b, reading.Decisions, err)
		}
	}
}
