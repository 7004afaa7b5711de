// A listed name that greets someone or signs the reply is a courtesy.

import /shifts { read_reply }
import ./helpers/outcomes { clauses_set_aside, outcome }
import ./helpers/samples { long_week, sarah_and_dave, shift_on }

fn with_names(reply: Str) -> Text { outcome(long_week(), reply, sarah_and_dave) }

fn confirmation_of(reply: Str) -> Text {
  read_reply(long_week(), reply, sarah_and_dave).confirmation
}

test "a greeting or a signature leaves the confirmation as it was" {
  reply = each(
    "Hi Sarah, I can do Thursday",
    "hi sarah I can do Thursday",
    "Thanks, Sarah! 2 please",
    "Thursday works for me! Thanks, Dave",
    "I can do Thursday. DAVE",
  )

  expect with_names(reply) == "-Y---"
  expect confirmation_of(reply) == confirmation_of("I can do Thursday")
}

expect confirmation_of("Hi Sarah! Thanks, Dave xx") == confirmation_of("Thanks!")

test with_names {
  "Friday please. Thanks, Dave x"            => "--Y--"
  "Friday please Dave 🙂"                    => "--Y--"
  "Good morning Sarah, 2 or 3. Cheers, Dave" => "-EE--"
  "Sorry, can't do Saturday. Dave"           => "---NN"
  "Friday if needed. Dave"                   => "--C--"
  "4) Sat 16 Jan 9am-12pm Deliveries\nDave"  => "---Y-"
  "Hi Sarah! Thanks, Dave xx"                => "-----"
  "Thank you so much Sarah, packing please"  => "--Y--"
  "Hi Sarah can do Friday"                   => "--Y--"
  "Friday - Dave"                            => "--Y--"
  "Friday (Dave)"                            => "--Y--"
  "3. Dave"                                  => "--Y--"
  "3) Dave"                                  => "--Y--"
  "Friday 😊 Dave.\r\nxx :)"                 => "--Y--"
  "Friday thanks Sarah Dave"                 => "--Y--"
  "Friday, see you then Dave"                => "--Y--"
  "Can't do Friday sorry Dave"               => "--N--"
}

// A name settles nothing that was in doubt.
test with_names {
  "Friday, Sarah?"      => "--?-- question"
  "Friday? Dave"        => "--?-- question"
  "Thanks Sarah, all"   => "----- unknown_words"
  "Friday, sorry Sarah" => "--?-- ambiguous"
}

// Any other use of a name is an unknown word.
test "a name that neither greets nor signs is read as it is with no list" {
  reply = each(
    "Dave",
    "Sarah, I can do Friday",
    "Sorry Sarah, I can do Friday",
    "Please Sarah, Friday",
    "Hi\nSarah, I can do Friday",
    "Hi Sarah's team, I can do Friday",
    "Hi Sarahs, I can do Friday",
    "Thanks, Sarah can do Friday",
    "Friday. Dave can't do Saturday",
    "Friday. Dave. Not Saturday",
    "Friday. Dave too",
    "Friday Dave",
    "Friday 👍🏽 Dave",
    "Friday and Dave",
    "Friday + Dave",
    "Friday & Dave",
    "Friday / Dave",
    "Friday, not Dave",
  )

  expect read_reply(long_week(), reply, sarah_and_dave) == read_reply(long_week(), reply)
  expect with_names(reply).contains("unknown_words")
}

expect with_names("Hi Sarah, I can do Thursday. Bob") == "-?--- unknown_words"
expect clauses_set_aside(long_week(), "Hi Sarah, I can do Thursday. Bob", sarah_and_dave) == ["Bob"]
expect outcome(long_week(), "Hi Sarah, I can do Thursday") == "-?--- unknown_words"
expect clauses_set_aside(long_week(), "Hi Sarah, I can do Thursday") == ["Hi Sarah"]

fn with_long_names(reply: Str) -> Text {
  outcome(long_week(), reply, [
    "Mary",
    "Mary Jo",
    "Zoë O'Neil",
    "",
    " \n",
    "Anne-Marie",
    " Rene\u{301}e\n",
    "Al Jr.",
    "Malcolm X",
  ])
}

test with_long_names {
  "Hello Mary Jo, front desk please. Zoë O'Neil" => "Y----"
  "Hello Mary, 1 please. ZOË  O’NEIL"            => "Y----"
  "1 please. Zoe\u{308} O'Neil"                  => "Y----"
  "Hi anne–marie 1 please. RENÉE"                => "Y----"
  "1 please. Al Jr."                             => "Y----"
  "1 please. Malcolm X x"                        => "Y----"
  "1 please. Zoë"                                => "?---- unknown_words"
  "1 please. Jo"                                 => "?---- unknown_words"
  "Hi Mary Joe, yes to 1"                        => "?---- unknown_words"
  "Hi Mary\nJo, yes to 1"                        => "?---- unknown_words"
}

test "a name and a task may share a word" {
  shifts = [shift_on(14, 9, 12, "Cook"), shift_on(15, 9, 12, "Mary Street")]
  reply = each("Hi, Mary Street please", "Hi Mary, 2. Sam Cook", "2 please. Mary Street")
  expect outcome(shifts, reply, ["Mary", "Sam Cook"]) == "-Y"
}

fn with_known_words(reply: Str) -> Text {
  outcome(long_week(), reply, ["Jan", "May", "Anna May", "Will", "No", "Maybe", "If", "2", "?"])
}

test with_known_words {
  "Hi Jan, 2 please. May"      => "-Y---"
  "Hi Anna May 2 please. Will" => "-Y---"
  "2. May"                     => "-Y---"
  "14. Jan"                    => "-Y---"
  "I can do 2 May"             => "----- not_offered"
  "Hi May 2 please"            => "----- not_offered"
  "Hi Jan 14 please"           => "-Y---"
  "Thanks, 2"                  => "-Y---"
  "Friday. Maybe"              => "--C--"
  "Friday. No"                 => "--?-- ambiguous"
  "Friday please?"             => "--?-- question"
  "Thanks, if Friday works"    => "--?-- unknown_words"
}

fn with_days(reply: Str) -> Text {
  outcome(long_week(), reply, ["Thu", "Sun", "Eve", "Driving"])
}

// It may be the person or the shift.
test with_days {
  "Hi Thu, 3 please"                                    => "--?-- unknown_words ambiguous"
  "Hi Thu yes to 3"                                     => "--?-- unknown_words"
  "3 please. Thanks, Thu x"                             => "--?-- unknown_words"
  "3 please. Driving"                                   => "--?-- unknown_words"
  "Hi, Thu, Fri and Sat are no good. The rest are fine" => "??NNN unknown_words"
}

// It can only be the person.
test with_days {
  "Hi Sun, 3 please. Eve"               => "--Y--"
  "hi eve I can do Friday"              => "--Y--"
  "3 yes. Eve x"                        => "--Y--"
  "1 yes\n3. Eve x"                     => "?-?-- ambiguous"
  "3. Eve"                              => "--Y--"
  "3) Fri 15 Jan 9am-12pm Packing\nEve" => "--Y--"
  "Friday please Eve 🙂"                => "--Y--"
  "Friday works for me, Sun xx"         => "--Y--"
}

// It's part of an answer, a list or a goodbye.
test with_days {
  "Hi, Thu please"                  => "-Y---"
  "Hi Thu works"                    => "-Y---"
  "I can do Tue, Thu x"             => "YY---"
  "The rest are fine. Not Tue, Thu" => "NNYYY"
  "2 please. See you Thu"           => "-Y---"
  "Hi, Sun mornings please"         => "----- not_offered"
  "Saturday, eve"                   => "?--?? which_shift"
}

test "an eve that belongs to the day before it is no signature" {
  shifts = [shift_on(12, 9, 12), shift_on(12, 17, 20)]
  expect outcome(shifts, "Tuesday please eve", ["Eve"]) == "-Y"
  expect outcome(shifts, "Tuesday if needed please eve", ["Eve"]) == "-C"
  expect outcome(shifts, "2 please. See you morning please eve", ["Eve"]) == "-Y"
  expect outcome(shifts, "Tuesday morning or please eve", ["Eve"]) == "EE"
}
