package shifts

import (
	"slices"
	"strings"
)

// A Status says what a reply decided about one shift. Only Accepted books it.
type Status string

const (
	Unanswered   Status = "unanswered"
	Accepted     Status = "accepted"
	Declined     Status = "declined"
	Choice       Status = "choice"       // It's in one of the Reading's Choices.
	Conditional  Status = "conditional"  // The yes came with an "if" or a "maybe".
	Contradicted Status = "contradicted" // The reply says both yes and no, or it's a choice that overlaps an accepted shift.
	Unclear      Status = "unclear"      // It depends on a clause that was set aside.
)

// A Reason says why a clause was set aside.
type Reason string

const (
	UnknownWords Reason = "unknown words"
	Question     Reason = "question"
	NotOffered   Reason = "not offered" // It names a shift that the offer doesn't have.
	WhichShift   Reason = "which shift" // It could be about one shift or another.
	Ambiguous    Reason = "ambiguous"   // Its words could be put together in more than one way.
)

// A Decision is about one shift.
type Decision struct {
	Number  int // As in the offer, counted from 1.
	Status  Status
	Phrases []string // The volunteer's own words that led to the status.
}

// A Clause is a part of a reply that wasn't understood, as it was written.
type Clause struct {
	Phrase string
	Reason Reason
}

// A Reading is all that was worked out from one reply.
type Reading struct {
	Decisions    []Decision // There's one for each shift, in the order of the offer.
	Choices      [][]int    // Each has shift numbers, of which any one may be booked, but no more.
	SetAside     []Clause
	Confirmation string // The text to send back.
}

// NeedsCoordinator reports whether a person has to read the reply.
func (r Reading) NeedsCoordinator() bool {
	return len(r.SetAside) > 0 || slices.ContainsFunc(r.Decisions, func(d Decision) bool {
		return d.Status == Conditional || d.Status == Contradicted
	})
}

// ReadReply reads a reply to the offer that WriteOffer wrote for the same shifts, in the same order.
// No reply is an error: whatever can't be understood is set aside, including bytes that aren't UTF-8.
func ReadReply(offer []Shift, reply string) (Reading, error) {
	return ReadReplyWithNames(offer, reply, nil)
}

// ReadReplyWithNames is ReadReply for a reply that may greet some people or be signed by them, such
// as the coordinator and the volunteer. No name is an error, and a blank one is ignored.
func ReadReplyWithNames(offer []Shift, reply string, names []string) (Reading, error) {
	valid := make([]string, len(names))
	for i, name := range names {
		valid[i] = toUTF8(name)
	}
	return callReadReply(offer, toUTF8(reply), valid)
}

func toUTF8(text string) string {
	return strings.ToValidUTF8(text, "\uFFFD")
}
