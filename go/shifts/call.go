// All of the cgo is in this file, since cgo finds the header's types inconsistent if several files
// import them.

package shifts

// #cgo LDFLAGS: ${SRCDIR}/lib/libshifts.a
// #include <stdlib.h>
// #include "lib/shifts.h"
import "C"

import (
	_ "embed"
	"fmt"
	"runtime"
	"slices"
	"time"
	"unicode/utf8"
	"unsafe"
)

// Go's build cache ignores an archive in LDFLAGS. Embedding it makes Go notice a new build.
//
//go:embed lib/libshifts.a
var _ string

// A call holds the memory of one call into the library. Results must be copied out before end.
type call struct {
	heap   *C.shifts_Heap
	pinner runtime.Pinner
}

func begin() *call {
	// The reason that a call stopped is kept for each thread.
	runtime.LockOSThread()
	return &call{heap: (*C.shifts_Heap)(C.calloc(1, C.sizeof_shifts_Heap))}
}

func (c *call) end() {
	C.shifts_free_heap(c.heap)
	C.free(unsafe.Pointer(c.heap))
	c.pinner.Unpin()
	runtime.UnlockOSThread()
}

// stopped says why the library rejected an argument or gave up.
func (c *call) stopped() error {
	return fmt.Errorf("shifts: %s", C.GoString(C.shifts_stopped()))
}

// lend lets the library read text until the call ends.
func (c *call) lend(text string) (*C.char, C.size_t) {
	if text == "" {
		return nil, 0
	}
	data := unsafe.StringData(text)
	c.pinner.Pin(data)
	return (*C.char)(unsafe.Pointer(data)), C.size_t(len(text))
}

func (c *call) lendAll(texts []string) C.shifts_TextList {
	if len(texts) == 0 {
		return C.shifts_TextList{}
	}
	list := make([]C.shifts_Text, len(texts))
	for i, text := range texts {
		list[i].data, list[i].size = c.lend(text)
	}
	c.pinner.Pin(&list[0])
	return C.shifts_TextList{data: &list[0], size: C.size_t(len(list))}
}

func isNotUTF8(text string) bool {
	return !utf8.ValidString(text)
}

func goText(text C.shifts_Text) string {
	return string(unsafe.Slice((*byte)(unsafe.Pointer(text.data)), text.size))
}

func callWriteOffer(offer []Shift) (string, error) {
	c := begin()
	defer c.end()

	shifts, err := c.lendOffer(offer)
	if err != nil {
		return "", err
	}
	var result C.shifts_TextOrOfferError
	if C.shifts_try_write_offer(c.heap, shifts, &result) != C.shifts_RETURNED {
		return "", c.stopped()
	}
	if result.kind != C.shifts_TextOrOfferError_ok {
		return "", offerError((*C.shifts_OfferError)(unsafe.Pointer(&result.anon0)))
	}
	return goText(*(*C.shifts_Text)(unsafe.Pointer(&result.anon0))), nil
}

func (c *call) lendOffer(offer []Shift) (C.shifts_ShiftSlice, error) {
	shifts := make([]C.shifts_Shift, len(offer))
	for i, shift := range offer {
		// The library sees only the two clock times, so it couldn't tell 3 hours from 27.
		localEnd := shift.End.In(shift.Start.Location())
		start, end := wallClock(shift.Start), wallClock(localEnd)
		if !end.After(start) || end.Sub(start) >= 24*time.Hour {
			return C.shifts_ShiftSlice{}, shiftError(i+1, ErrLength)
		}
		if isNotUTF8(shift.Task) || slices.ContainsFunc(shift.OtherNames, isNotUTF8) {
			return C.shifts_ShiftSlice{}, shiftError(i+1, ErrTask)
		}

		year, month, day := start.Date()
		task, size := c.lend(shift.Task)
		_, startOffset := shift.Start.Zone()
		_, endOffset := localEnd.Zone()
		shifts[i] = C.shifts_Shift{
			date:  C.shifts_Date{year: C.int64_t(year), month: C.int64_t(month), day: C.int64_t(day)},
			start: C.int64_t(start.Hour()*60 + start.Minute()),
			end:   C.int64_t(end.Hour()*60 + end.Minute()),
			task:  C.shifts_Text{data: task, size: size},

			other_names:  c.lendAll(shift.OtherNames),
			start_offset: C.int64_t(startOffset),
			end_offset:   C.int64_t(endOffset),
		}
	}
	return C.shifts_ShiftSlice{data: unsafe.SliceData(shifts), size: C.size_t(len(shifts))}, nil
}

func offerError(failure *C.shifts_OfferError) error {
	number := (*C.int64_t)(unsafe.Pointer(&failure.anon0))
	switch failure.kind {
	case C.shifts_OfferError_no_shifts:
		return ErrNoShifts
	case C.shifts_OfferError_no_length:
		return shiftError(int(*number), ErrLength)
	case C.shifts_OfferError_unprintable_task:
		return shiftError(int(*number), ErrTask)
	case C.shifts_OfferError_hidden_overlap:
		numbers := unsafe.Slice(number, 2)
		return fmt.Errorf("shifts %d and %d: %w", numbers[0], numbers[1], ErrHiddenOverlap)
	}
	panic("shifts: the library has an OfferError that this package doesn't know")
}

func callReadReply(offer []Shift, reply string, names []string) (Reading, error) {
	c := begin()
	defer c.end()

	shifts, err := c.lendOffer(offer)
	if err != nil {
		return Reading{}, err
	}
	data, size := c.lend(reply)
	list := c.lendAll(names)
	people := C.shifts_TextSlice{data: list.data, size: list.size}

	var result C.shifts_ReadingOrOfferError
	if C.shifts_try_read_reply(c.heap, shifts, C.shifts_Str{data: data, size: size}, people, &result) != C.shifts_RETURNED {
		return Reading{}, c.stopped()
	}
	if result.kind != C.shifts_ReadingOrOfferError_ok {
		return Reading{}, offerError((*C.shifts_OfferError)(unsafe.Pointer(&result.anon0)))
	}
	return goReading((*C.shifts_Reading)(unsafe.Pointer(&result.anon0))), nil
}

var statuses = map[C.shifts_Status]Status{
	C.shifts_Status_unanswered:   Unanswered,
	C.shifts_Status_accepted:     Accepted,
	C.shifts_Status_declined:     Declined,
	C.shifts_Status_choice:       Choice,
	C.shifts_Status_conditional:  Conditional,
	C.shifts_Status_contradicted: Contradicted,
	C.shifts_Status_unclear:      Unclear,
}

var reasons = map[C.shifts_Reason]Reason{
	C.shifts_Reason_unknown_words: UnknownWords,
	C.shifts_Reason_question:      Question,
	C.shifts_Reason_not_offered:   NotOffered,
	C.shifts_Reason_which_shift:   WhichShift,
	C.shifts_Reason_ambiguous:     Ambiguous,
}

func goReading(from *C.shifts_Reading) Reading {
	reading := Reading{Confirmation: goText(from.confirmation)}
	for i, decision := range unsafe.Slice(from.decisions.data, from.decisions.size) {
		var phrases []string
		for _, phrase := range unsafe.Slice(decision.phrases.data, decision.phrases.size) {
			phrases = append(phrases, goText(phrase))
		}
		reading.Decisions = append(reading.Decisions, Decision{i + 1, statuses[decision.status], phrases})
	}
	for _, choice := range unsafe.Slice(from.choices.data, from.choices.size) {
		var numbers []int
		for _, number := range unsafe.Slice(choice.data, choice.size) {
			numbers = append(numbers, int(number))
		}
		reading.Choices = append(reading.Choices, numbers)
	}
	for _, clause := range unsafe.Slice(from.set_aside.data, from.set_aside.size) {
		reading.SetAside = append(reading.SetAside, Clause{goText(clause.phrase), reasons[clause.reason]})
	}
	return reading
}
