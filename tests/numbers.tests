import /shifts { read_reply }
import /src/reading { Unclear }
import ./helpers/outcomes { outcome, thu_fri_thu_sat_sat, to_one_shift }
import ./helpers/samples { shift_on, week }

// A number names its shift, and is a yes unless something says otherwise.
test thu_fri_thu_sat_sat {
  ""                          => "-----"
  "Hi, thanks!"               => "-----"
  "yes to 1 and 3"            => "Y-Y--"
  "1, 3 & 5 please"           => "Y-Y-Y"
  "Yes, shift #2"             => "-Y---"
  "not 1, 2 and 4"            => "NN-N-"
  "1, 2 and 4 don't work"     => "NN-N-"
  "can't do 1, 2 is fine"     => "NY---"
  "No, sorry, I can't make 2" => "-N---"
  "yes 1 no 2"                => "YN---"
  "1 no 2 yes"                => "NY---"
  "1. yes\n2. no\n3. yes"     => "YNY--"
  "1 and not 2, sorry"        => "YN---"
  "1-3"                       => "YYY--"
  "1) - 3)"                   => "YYY--"
  "can't do 3 to 5"           => "--NNN"
  "one and three"             => "Y-Y--"
  "number two"                => "-Y---"
  "Yes to 1. Sorry, can't do 2. 3 is fine too" => "YNY--"
  "not 1 but 2"               => "NY---"
  "yes to 1 and 2. Not 2"     => "YX---"
  "Sorry, can't make it"      => "NNNNN"
}

// Each of these would book a shift by mistake, if it were read a word at a time.
test thu_fri_thu_sat_sat {
  "yes"                         => "----- which_shift"
  "yes to 1 and 6"              => "?---- not_offered"
  "yes to 4-6"                  => "---?? not_offered"
  "I can do 2 shifts"           => "-?--- which_shift"
  "I can do two"                => "-?--- which_shift"
  "I can do 2-5"                => "-???? which_shift"
  "yes 1, 9-11"                 => "?---- which_shift"
  "1 > 3"                       => "?-?-- unknown_words"
  "3-1"                         => "----- which_shift"
  "Thu-Sat"                     => "?-??? unknown_words"
  "Can I do 2"                  => "-?--- unknown_words"
  "2 is ok?"                    => "-?--- question"
  "yes to 1 and 2 doesn't work" => "??--- ambiguous"
  "ok 1 no 2 no"                => "??--- ambiguous"
  "1 no 2"                      => "??--- ambiguous"
  "1, no, 2"                    => "??--- ambiguous ambiguous"
  "2, no"                       => "-?--- ambiguous"
  "Can't do:\n1\n2"             => "??--- ambiguous ambiguous"
  "can't do 1. 2. 3."           => "N??-- ambiguous ambiguous"
  "2, sorry"                    => "-?--- ambiguous"
  "yes 1, sorry 2"              => "??--- ambiguous"
  "yes 1 sorry 2"               => "??--- ambiguous"
  "yes 1 sorry yes 2"           => "??--- ambiguous"
  "yes 1, no sorry 2"           => "??--- ambiguous"
  "yes to 1, sorry, yes to 2"   => "??--- ambiguous"
  "1 is out, 2 too, 3 is fine"  => "N??-- ambiguous"
  "yes to 1 and 2, one"         => "??--- which_shift"
  "yes 2 all"                   => "-?--- which_shift"
  "I can do 1.30"               => "----- not_offered"
}

// An unclear clause holds up every yes, unless it's plainly about other shifts.
test thu_fri_thu_sat_sat {
  "yes to 1, 2 is my birthday"            => "??--- unknown_words"
  "yes to 1. 2 is indoors?"               => "??--- unknown_words"
  "yes to 1. 2 is ok?"                    => "Y?--- question"
  "yes to 1. Just 2?"                     => "??--- question"
  "yes to 1. Or 2?"                       => "??--- question"
  "yes to 1. Monday?"                     => "?---- question"
  "yes to 1. Is 2 indoors?"               => "??--- unknown_words"
  "yes to 1, not 9"                       => "Y---- not_offered"
  "yes to 1, not 2, just kidding"         => "?N--- unknown_words"
  "yes to 1, leaving at 3"                => "?---- unknown_words"
  "yes to 1, I'll tell you on Monday"     => "?---- unknown_words"
  "yes to 1, will confirm Friday"         => "??--- unknown_words"
  "yes to 1, 2 kids to find a sitter for" => "??--- unknown_words"
  "yes to 1, not 2 because of choir"      => "??--- unknown_words"
  "yes to 1, 2 hours max"                 => "??--- unknown_words"
  "yes to 1, actually I can do 2"         => "??--- unknown_words"
  "yes to 1, not 2 and tomorow"           => "??--- unknown_words"
}

// A plain answer is about the only shift.
test to_one_shift {
  "Yes!"                      => "Y"
  "👍"                        => "Y"
  "No problem, see you there" => "Y"
  "no thanks"                 => "N"
  "yes, no"                   => "X"
  "yes, weather permitting"   => "? unknown_words"
}

test "the coordinator gets the volunteer's own words" {
  reading = read_reply(week(), "Yes to 1,  2 is Zoë’s recital. Not 1")
  expect reading.set_aside == [Unclear { phrase: "2 is Zoë’s recital", reason: :unknown_words }]
  expect reading.decisions[0].phrases == ["Yes to 1", "2 is Zoë’s recital", "Not 1"]
}

test "a reply can't be read against a bad offer" { expect read_reply([], "yes") fails :no_shifts }

// The first number says how many shifts, and not which.
test thu_fri_thu_sat_sat {
  "I can do two, Thursday and Saturday" => "????? which_shift"
  "I can do 2: 1 and 3"                 => "???-- which_shift"
  "I can do 2, 1 and 3"                 => "???-- which_shift"
  "I can only do 1, Friday"             => "??--- which_shift"
  "Friday and Saturday, 1 only"         => "??-?? which_shift"
  "I can do one or two"                 => "??--- which_shift"
}

// Here it can't be a count.
test thu_fri_thu_sat_sat {
  "I can do 2, 3 and 5" => "-YY-Y"
  "I can do 4, 1 and 3" => "Y-YY-"
  "1, Thursday morning" => "Y----"
}

// Thursday the 14th is shift 1, and Saturday the 16th is 4 and 5.
test thu_fri_thu_sat_sat {
  "Can't do 14 and 15 Jan, the rest are fine" => "????? which_shift"
  "Can't do 1/16, the rest are fine"          => "????? which_shift"
  "Yes to 4. Away 16"                         => "---?- which_shift"
}

fn early_in_the_month(reply: Str) -> Text {
  outcome([shift_on(2, 9, 12), shift_on(4, 9, 12), shift_on(5, 9, 12), shift_on(6, 9, 12)], reply)
}

test early_in_the_month {
  "Jan 2 and 4"                => "?--? which_shift"
  "I can do 1/4"               => "?--? which_shift"
  "I can do 3/4"               => "--EE"
  "1 or 4"                     => "E--E"
  "Jan 2 and shift 4"          => "Y--Y"
  "1) Sat 2 Jan\n2) Mon 4 Jan" => "YY--"
  "Jan 4 (2)"                  => "-Y--"
}

// A correction takes back a yes, even if its own shifts can't be found.
test thu_fri_thu_sat_sat {
  "Yes to Friday, sorry, Sunday"         => "-?--- ambiguous"
  "Yes to 5, sorry I can do 1 on Friday" => "??--? ambiguous"
  "Yes to 1, sorry, yes, 2"              => "??--- ambiguous ambiguous"
  "Thursday but Friday (4)"              => "????- ambiguous"
  "Yes to 1, sorry, I can't do Sunday"   => "Y---- not_offered"
}
