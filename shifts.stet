// Writes a numbered offer of volunteer shifts, and reads informal replies against it.

must only panic explicitly

import ./src/offer { Offer, OfferError, Shift }

// Returns the text to send. The shifts are numbered from 1, in the order given.
export fn write_offer(shifts: [Shift]) -> Text fails OfferError { Offer.new(shifts).message() }
