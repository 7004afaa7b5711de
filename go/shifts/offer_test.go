package shifts

import (
	"errors"
	"strings"
	"testing"
	"time"
)

var local = time.FixedZone("local", -5*60*60)

// shiftOn returns a shift in January 2027, whose 14th is a Thursday.
func shiftOn(day, fromHour, toHour int, task string) Shift {
	return Shift{
		Start: time.Date(2027, time.January, day, fromHour, 0, 0, 0, local),
		End:   time.Date(2027, time.January, day, toHour, 0, 0, 0, local),
		Task:  task,
	}
}

func TestOfferUsesTheClockOfEachStart(t *testing.T) {
	overnight := shiftOn(15, 22, 25, "")
	overnight.End = overnight.End.UTC()

	got, err := WriteOffer([]Shift{shiftOn(14, 9, 12, "Café"), overnight})
	want := `Can you help at the food bank?
1) Thu 14 Jan 9am-12pm Café
2) Fri 15 Jan 10pm-1am
Please reply with the numbers you can do.`
	if got != want || err != nil {
		t.Errorf("got %q, %v", got, err)
	}
}

func TestBadOffersAreRefused(t *testing.T) {
	if _, err := WriteOffer(nil); !errors.Is(err, ErrNoShifts) {
		t.Errorf("no shifts: got %v", err)
	}

	for _, test := range []struct {
		shift Shift
		want  error
	}{
		{Shift{}, ErrLength},
		{shiftOn(14, 12, 9, ""), ErrLength},
		{shiftOn(14, 9, 36, ""), ErrLength},
		{shiftOn(14, 9, 12, "Van\n3) Sat"), ErrTask},
		{shiftOn(14, 9, 12, "Caf\xe9"), ErrTask},
	} {
		_, err := WriteOffer([]Shift{shiftOn(13, 9, 12, ""), test.shift})
		if !errors.Is(err, test.want) || !strings.HasPrefix(err.Error(), "shift 2: ") {
			t.Errorf("%v: got %v, want %v", test.shift, err, test.want)
		}
	}
}

func TestABadOtherNameIsRefusedByBothCalls(t *testing.T) {
	for _, name := range []string{"van\n3) Sat", "caf\xe9"} {
		offer := []Shift{shiftOn(13, 9, 12, "Sorting"), shiftOn(14, 9, 12, "Deliveries")}
		offer[1].OtherNames = []string{"", "driving", name}

		_, writeErr := WriteOffer(offer)
		_, readErr := ReadReply(offer, "1")
		for _, err := range []error{writeErr, readErr} {
			if !errors.Is(err, ErrTask) || !strings.HasPrefix(err.Error(), "shift 2: ") {
				t.Errorf("%q: got %v", name, err)
			}
		}
	}
}

func TestAnImpossibleYearIsAnErrorAndNotACrash(t *testing.T) {
	start := time.Date(10_000, time.January, 1, 9, 0, 0, 0, local)
	if text, err := WriteOffer([]Shift{{Start: start, End: start.Add(time.Hour)}}); err == nil {
		t.Errorf("got %q", text)
	}
}
