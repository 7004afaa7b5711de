// Package shifts writes a numbered offer of volunteer shifts, and reads informal replies against
// it. It keeps no state, and any number of goroutines may call it at once.
package shifts

import (
	"errors"
	"fmt"
	"time"
)

// A Shift is shown to the minute, on the clock of Start's time zone. Task may be empty.
type Shift struct {
	Start, End time.Time
	Task       string

	// OtherNames are what else a reply may call the task, such as "driving" for "Deliveries".
	// They're never shown. A blank one is ignored, and one that can't be printed is an ErrTask.
	OtherNames []string
}

// These are the reasons that an offer is refused. Test for them with errors.Is.
var (
	ErrNoShifts = errors.New("an offer needs at least one shift")
	ErrLength   = errors.New("a shift must end after it starts, and less than a day later")
	ErrTask     = errors.New("a task must be one line of printable text")

	// This takes a mix of time zones, or a change of the clocks during a shift.
	ErrHiddenOverlap = errors.New("two shifts must not overlap unless their clock times show it")
)

// WriteOffer returns the text to send. The shifts are numbered from 1, in the order given.
func WriteOffer(offer []Shift) (string, error) {
	return callWriteOffer(offer)
}

// wallClock returns what a clock shows at t, to the minute and without its time zone.
func wallClock(t time.Time) time.Time {
	return time.Date(t.Year(), t.Month(), t.Day(), t.Hour(), t.Minute(), 0, 0, time.UTC)
}

func shiftError(number int, reason error) error {
	return fmt.Errorf("shift %d: %w", number, reason)
}
