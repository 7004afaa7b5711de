import /shifts { read_reply }
import ./helpers/outcomes { outcome, thu_fri_thu_sat_sat }
import ./helpers/samples { shift_on, week }

// An "or", an "either" or an "any" makes a choice.
test thu_fri_thu_sat_sat {
  "1 or 2"                                => "EE---"
  "yes to 1/2"                            => "EE---"
  "I can do 1, 2, or Saturday"            => "EE-EE"
  "1 and 2 or 3"                          => "EEE--"
  "either Friday or Sat am works"         => "-E-E-"
  "one of 1 and 2"                        => "EE---"
  "yes to 1 and either 2 or 3"            => "YEE--"
  "yes to 1. 2 or 3 is fine too"          => "YEE--"
  "I can do 1 or I can do 2"              => "EE---"
  "I can do 1, I can do 2, or I can do 3" => "EEE--"
  "Yes to 1. Otherwise 2."                => "EE---"
  "yes 1, not 2, or I can do 3"           => "ENE--"
  "1 and 2 but not both"                  => "EE---"
  "Just one please. 1 and 2 are fine"     => "EE---"
  "1 or 2, either is fine"                => "EE---"
  "1 or 2. Yes to 1. Yes to 2"            => "EE---"
  "1 or 2, not 2"                         => "EX---"
  "I could do 1 or 2, whichever you need" => "EE---"
  "I can do 1, I can do 2, but only one"  => "EE---"
  "any is fine"                           => "EEEEE"
  "any morning"                           => "EE-E-"
  "any time Friday"                       => "-Y---"
  "not 1, any is fine"                    => "NEEEE"
}

// After a no, it refuses them all.
test thu_fri_thu_sat_sat {
  "not 1 or 2"                      => "NN---"
  "yes 1, not Saturday, or Friday"  => "YN-NN"
  "neither 1 nor 2"                 => "NN---"
  "can't do 1, can't do 2 either"   => "NN---"
  "Sorry I can't make any of these" => "NNNNN"
  "None of them work"               => "NNNNN"
  "no, I can't do any"              => "NNNNN"
}

// It isn't clear what the choice is between.
test thu_fri_thu_sat_sat {
  "any 2"                           => "-?--- which_shift"
  "yes to 1 or"                     => "?---- ambiguous"
  "yes to 1, or not"                => "?---- ambiguous"
  "yes to 1 or not 2"               => "??--- ambiguous"
  "yes to 1, or Friday perchance"   => "??--- unknown_words"
  "Friday perchance, or I can do 1" => "??--- unknown_words"
  "Friday? Or I can do 1"           => "E?--- question"
}

fn choices_in(reply: Str) -> List<List<Int>> { read_reply(week(), reply).choices }

// Each either-or has a list of its own.
test choices_in {
  "1 and 2"                               => []
  "2 or 1. 4 or 5"                        => [[1, 2], [4, 5]]
  "1 or 2, or I can do 3, either is fine" => [[1, 2, 3]]
}

// The scheduler books from these lists without asking anyone.
test choices_in {
  "2 or 3, not 3"                   => [[2]]
  "2 or 3 if needed"                => []
  "2 or 3. Just kidding"            => []
  "1, 2 or 3. 2 if needed"          => [[1, 3]]
  "1, 2 or 3. 1 is my birthday"     => []
  "1, 2 or 3. 1?"                   => [[2, 3]]
  "Friday perchance, or I can do 1" => []
  "Friday? Or I can do 1"           => [[1]]
  "2 or 3. 4 or 5 on Saturday +1"   => []
}

// Picking 1 from [1, 2] and then 2 from [2, 3] would book both halves of the first.
test choices_in {
  "1 or 2. 2 or 3"         => [[1, 2, 3]]
  "1 or 2. 4 or 5. 2 or 4" => [[1, 2, 4, 5]]
  "1 or 2. 2 or 3. Not 2"  => [[1], [3]]
}

test "the coordinator sees the either-or that a doubtful shift was left out of" {
  reading = read_reply(week(), "I can do 1, or I can do 2. 1 if needed")
  expect reading.choices == [[2]]
  expect reading.decisions[0].phrases == ["I can do 1", "or I can do 2", "1 if needed"]
}

test "the confirmation promises no choice among shifts that are in doubt" {
  expect not read_reply(week(), "2 or 3. Just kidding").confirmation.contains("We'll book")
}

test "a yes to shifts that overlap is a choice between them" {
  shifts = [shift_on(14, 9, 12), shift_on(14, 11, 13), shift_on(14, 13, 15)]
  expect outcome(shifts, "Thursday") == "EEY"
  expect read_reply(shifts, "Thursday").choices == [[1, 2]]
  expect outcome(shifts, "1, maybe 2") == "YC-"
}

test "a shift that runs past midnight overlaps the next day's" {
  expect outcome([shift_on(15, 1, 4), shift_on(14, 22, 2)], "both") == "EE"
  expect outcome([shift_on(15, 2, 4), shift_on(14, 22, 2)], "both") == "YY"
}

test "a shift that overlaps an accepted one can't be picked, and the coordinator sees why" {
  shifts = [shift_on(14, 9, 12), shift_on(14, 11, 13), shift_on(15, 9, 12)]
  reading = read_reply(shifts, "Yes to 1. 2 or 3")
  expect reading.decisions.map(it => it.status) == [:accepted, :contradicted, :choice]
  expect reading.choices == [[3]]
  expect reading.decisions.map(it => it.phrases)
    == [["Yes to 1"], ["Yes to 1", "2 or 3"], ["2 or 3"]]

  // Nothing is booked here, so nothing stands in 2's way.
  expect outcome(shifts, "Maybe 1. Yes to 2 or 3") == "CEE"
}

test "shifts that overlap are in one list, so two picks can't clash" {
  shifts = [shift_on(13, 9, 12), shift_on(14, 22, 2), shift_on(15, 1, 4), shift_on(16, 9, 12)]
  expect read_reply(shifts, "1 or 2. 3 or 4").choices == [[1, 2, 3, 4]]
  expect read_reply(shifts, "1 or 2. 3 or 4. Not 3").choices == [[1, 2], [4]]

  chain = [shift_on(14, 9, 12), shift_on(14, 11, 14), shift_on(14, 13, 16)]
  expect read_reply(chain, "Thursday").choices == [[1, 2, 3]]
}

test "if one of two overlapping yeses is in doubt, the other stands" {
  shifts = [shift_on(16, 22, 10), shift_on(17, 1, 4)]
  expect outcome(shifts, "Yes to 1 and 2. 1 if needed") == "CY"
  expect outcome(shifts, "the rest yes") == "EE"
  expect outcome(shifts, "see you Saturday if needed. Thanks.\nthe rest yes") == "?Y which_shift"
}

// The "either" is about shifts that the reply has just named, and not about the rest of the offer.
test thu_fri_thu_sat_sat {
  "I can't do Friday and Saturday, but I can do one or the other" => "????? ambiguous"
  "Can't do 1 and 2, not both"                                    => "????? ambiguous"
  "Sunday or Monday, either is fine"                              => "????? not_offered ambiguous"
  "I'm free Sunday, mornings are good"                            => "??-?- not_offered ambiguous"
}
