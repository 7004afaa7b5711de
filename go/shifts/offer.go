// Package shifts writes a numbered offer of volunteer shifts, and reads informal replies against
// it. It keeps no state, and any number of goroutines may call it at once.
package shifts

// #include "lib/shifts.h"
import "C"

import (
	"errors"
	"fmt"
	"time"
	"unicode/utf8"
	"unsafe"
)

// A Shift is shown to the minute, on the clock of Start's time zone. Task may be empty.
type Shift struct {
	Start, End time.Time
	Task       string
}

// These are the reasons that an offer is refused. Test for them with errors.Is.
var (
	ErrNoShifts = errors.New("an offer needs at least one shift")
	ErrLength   = errors.New("a shift must end after it starts, and less than a day later")
	ErrTask     = errors.New("a task must be one line of printable text")
)

// WriteOffer returns the text to send. The shifts are numbered from 1, in the order given.
func WriteOffer(offer []Shift) (string, error) {
	c := begin()
	defer c.end()

	shifts, err := c.lendOffer(offer)
	if err != nil {
		return "", err
	}
	var result C.shifts_TextOrOfferError
	if C.shifts_try_write_offer(c.heap, shifts, &result) != C.shifts_RETURNED {
		return "", c.stopped()
	}
	if result.kind != C.shifts_TextOrOfferError_ok {
		return "", offerError((*C.shifts_OfferError)(unsafe.Pointer(&result.anon0)))
	}
	return goText(*(*C.shifts_Text)(unsafe.Pointer(&result.anon0))), nil
}

func (c *call) lendOffer(offer []Shift) (C.shifts_ShiftSlice, error) {
	shifts := make([]C.shifts_Shift, len(offer))
	for i, shift := range offer {
		// The library sees only the two clock times, so it couldn't tell 3 hours from 27.
		start, end := wallClock(shift.Start), wallClock(shift.End.In(shift.Start.Location()))
		if !end.After(start) || end.Sub(start) >= 24*time.Hour {
			return C.shifts_ShiftSlice{}, shiftError(i+1, ErrLength)
		}
		if !utf8.ValidString(shift.Task) {
			return C.shifts_ShiftSlice{}, shiftError(i+1, ErrTask)
		}

		year, month, day := start.Date()
		task, size := c.lend(shift.Task)
		shifts[i] = C.shifts_Shift{
			date:  C.shifts_Date{year: C.int64_t(year), month: C.int64_t(month), day: C.int64_t(day)},
			start: C.int64_t(start.Hour()*60 + start.Minute()),
			end:   C.int64_t(end.Hour()*60 + end.Minute()),
			task:  C.shifts_Text{data: task, size: size},
		}
	}
	return C.shifts_ShiftSlice{data: unsafe.SliceData(shifts), size: C.size_t(len(shifts))}, nil
}

// wallClock returns what a clock shows at t, to the minute and without its time zone.
func wallClock(t time.Time) time.Time {
	return time.Date(t.Year(), t.Month(), t.Day(), t.Hour(), t.Minute(), 0, 0, time.UTC)
}

func offerError(failure *C.shifts_OfferError) error {
	number := (*C.int64_t)(unsafe.Pointer(&failure.anon0))
	switch failure.kind {
	case C.shifts_OfferError_no_shifts:
		return ErrNoShifts
	case C.shifts_OfferError_no_length:
		return shiftError(int(*number), ErrLength)
	case C.shifts_OfferError_unprintable_task:
		return shiftError(int(*number), ErrTask)
	}
	panic("shifts: the library has an OfferError that this package doesn't know")
}

func shiftError(number int, reason error) error {
	return fmt.Errorf("shift %d: %w", number, reason)
}
