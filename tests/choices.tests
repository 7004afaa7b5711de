// An either-or books neither shift, and gives the scheduler a list to pick from.

import /shifts { read_reply }
import ./helpers/outcomes { thu_fri_thu_sat_sat }
import ./helpers/phrasing { jumbles }
import ./helpers/samples { Slots, offer_of, week }

// An "or", an "either" or an "any" makes a choice.
test thu_fri_thu_sat_sat {
  "1 or 2"                                => "EE---"
  "yes to 1/2"                            => "EE---"
  "I can do 1, 2, or Saturday"            => "EE-EE"
  "1 and 2 or 3"                          => "EEE--"
  "either Friday or Sat am works"         => "-E-E-"
  "one of 1 and 2"                        => "EE---"
  "yes to 1 and either 2 or 3"            => "YEE--"
  "yes to 1. 2 or 3 is fine too"          => "YEE--"
  "I can do 1 or I can do 2"              => "EE---"
  "I can do 1, I can do 2, or I can do 3" => "EEE--"
  "Yes to 1. Otherwise 2."                => "EE---"
  "yes 1, not 2, or I can do 3"           => "ENE--"
  "1 and 2 but not both"                  => "EE---"
  "Just one please. 1 and 2 are fine"     => "EE---"
  "1 or 2, either is fine"                => "EE---"
  "1 or 2. Yes to 1. Yes to 2"            => "EE---"
  "1 or 2, not 2"                         => "EX---"
  "I could do 1 or 2, whichever you need" => "EE---"
  "I can do 1, I can do 2, but only one"  => "EE---"
  "any is fine"                           => "EEEEE"
  "any morning"                           => "EE-E-"
  "any time Friday"                       => "-Y---"
  "not 1, any is fine"                    => "NEEEE"
}

// After a no, it refuses them all.
test thu_fri_thu_sat_sat {
  "not 1 or 2"                      => "NN---"
  "yes 1, not Saturday, or Friday"  => "YN-NN"
  "neither 1 nor 2"                 => "NN---"
  "can't do 1, can't do 2 either"   => "NN---"
  "Sorry I can't make any of these" => "NNNNN"
  "None of them work"               => "NNNNN"
  "no, I can't do any"              => "NNNNN"
}

// It isn't clear what the choice is between.
test thu_fri_thu_sat_sat {
  "any 2"                           => "-?--- which_shift"
  "yes to 1 or"                     => "?---- ambiguous"
  "yes to 1, or not"                => "?---- ambiguous"
  "yes to 1 or not 2"               => "??--- ambiguous"
  "yes to 1, or Friday perchance"   => "??--- unknown_words"
  "Friday perchance, or I can do 1" => "??--- unknown_words"
  "Friday? Or I can do 1"           => "E?--- question"
}

fn choices_in(reply: Str) -> List<List<Int>> { read_reply(week(), reply).choices }

// Each either-or has a list of its own.
test choices_in {
  "1 and 2"                               => []
  "2 or 1. 4 or 5"                        => [[1, 2], [4, 5]]
  "1 or 2, or I can do 3, either is fine" => [[1, 2, 3]]
}

// The scheduler books from these lists without asking anyone.
test choices_in {
  "2 or 3, not 3"                   => [[2]]
  "2 or 3 if needed"                => []
  "2 or 3. Just kidding"            => []
  "1, 2 or 3. 2 if needed"          => [[1, 3]]
  "1, 2 or 3. 1 is my birthday"     => []
  "1, 2 or 3. 1?"                   => [[2, 3]]
  "Friday perchance, or I can do 1" => []
  "Friday? Or I can do 1"           => [[1]]
  "2 or 3. 4 or 5 on Saturday +1"   => []
}

// Picking 1 from [1, 2] and then 2 from [2, 3] would book both halves of the first.
test choices_in {
  "1 or 2. 2 or 3"         => [[1, 2, 3]]
  "1 or 2. 4 or 5. 2 or 4" => [[1, 2, 4, 5]]
  "1 or 2. 2 or 3. Not 2"  => [[1], [3]]
}

test "the coordinator sees the either-or that a doubtful shift was left out of" {
  reading = read_reply(week(), "I can do 1, or I can do 2. 1 if needed")
  expect reading.choices == [[2]]
  expect reading.decisions[0].phrases == ["I can do 1", "or I can do 2", "1 if needed"]
}

test "the confirmation promises no choice among shifts that are in doubt" {
  expect not read_reply(week(), "2 or 3. Just kidding").confirmation.contains("We'll book")
}

test "a shift is in one of the choices exactly when its status is a choice" (
  slots: Slots,
  picks: List<u8>,
) {
  for shifts in [week(), offer_of(slots)] {
    for reply in jumbles(picks) {
      reading = read_reply(shifts, reply)
      for index, decision in reading.decisions {
        is_listed = reading.choices.any(choice => choice.has(index + 1))
        expect (reply, is_listed) == (reply, decision.status is :choice)
      }
    }
  }
}
