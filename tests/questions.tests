// A question goes to the coordinator, and books nothing.

import ./helpers/outcomes { expect_only, thu_fri_thu_sat_sat }
import ./helpers/phrasing { jumbles }
import ./helpers/samples { week }

// It may or may not have a question mark.
test thu_fri_thu_sat_sat {
  "Can I do 2" => "-?--- unknown_words"
  "2 is ok?"   => "-?--- question"
}

// A question stays one when the next clause is joined to it.
test thu_fri_thu_sat_sat {
  "Saturday? But except 4" => "---?? question"
  "If needed 2? But 3"     => "-??-- question"
}

test "whatever follows a question, the shifts that it asks about aren't booked" (picks: List<u8>) {
  for jumble in jumbles(picks.first_items(6)) + ["except 4", "apart from mornings", "yes"] {
    for joint in [" ", ", ", " but ", "\n"] {
      expect_only([1, 2, 3], week(), "Saturday?{joint}{jumble}")
    }
  }
}
