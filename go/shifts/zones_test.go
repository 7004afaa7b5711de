package shifts

import (
	"testing"
	"time"
)

// hoursIn returns a shift in 2027, on a clock that's this many hours ahead of UTC.
func hoursIn(offset int, month time.Month, day, fromHour, toHour int) Shift {
	zone := time.FixedZone("", offset*60*60)
	return Shift{
		Start: time.Date(2027, month, day, fromHour, 0, 0, 0, zone),
		End:   time.Date(2027, month, day, toHour, 0, 0, 0, zone),
	}
}

func expectBothAccepted(t *testing.T, offer []Shift) {
	t.Helper()
	var got []Status
	for _, decision := range read(t, offer, "1 and 2").Decisions {
		got = append(got, decision.Status)
	}
	expectEqual(t, got, []Status{Accepted, Accepted})
}

func TestAnOverlapThatTheClocksHideIsRefused(t *testing.T) {
	offer := []Shift{hoursIn(-5, time.January, 14, 9, 12), hoursIn(0, time.January, 14, 14, 17)}
	_, writeErr := WriteOffer(offer)
	_, readErr := ReadReply(offer, "1 and 2")
	for _, err := range []error{writeErr, readErr} {
		if err == nil {
			t.Errorf("got %v", err)
		}
	}
}

func TestShiftsInTwoZonesMayFollowEachOther(t *testing.T) {
	expectBothAccepted(t, []Shift{hoursIn(-5, time.January, 14, 9, 12), hoursIn(0, time.January, 14, 17, 20)})
}

func TestAnOfferMaySpanAChangeOfTheClocks(t *testing.T) {
	offer := []Shift{hoursIn(-5, time.March, 13, 9, 12), hoursIn(-4, time.March, 14, 9, 12)}
	got, err := WriteOffer(offer)
	want := `Can you help at the food bank?
1) Sat 13 Mar 9am-12pm
2) Sun 14 Mar 9am-12pm
Please reply with the numbers you can do.`
	if got != want || err != nil {
		t.Errorf("got %q, %v", got, err)
	}
	expectBothAccepted(t, offer)
}
