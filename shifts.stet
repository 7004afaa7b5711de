// Writes a numbered offer of volunteer shifts, and reads informal replies against it.

must only panic explicitly

import ./src/offer { Offer, OfferError, Shift }
import ./src/reading { Reading }

// Returns the text to send. The shifts are numbered from 1, in the order given.
export fn write_offer(shifts: [Shift]) -> Text fails OfferError { Offer.new(shifts).message() }

// Reads a reply to the offer that was written for these shifts, in this order. Only a bad offer
// fails: whatever can't be understood in the reply is set aside.
export fn read_reply(shifts: [Shift], reply: Str) -> Reading fails OfferError {
  Reading.new(reply, Offer.new(shifts))
}
