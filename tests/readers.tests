// An "all" may address the readers of a reply, and not mean its shifts.

import /src/vocabulary { greetings, phrases }
import ./helpers/outcomes { outcome, tue_thu_fri_sat_sat, verdict }
import ./helpers/samples { long_week, shift_on }

// An "all" beside a courtesy is only the shifts if something shows it.
test tue_thu_fri_sat_sat {
  "Thanks, all!"                   => "----- unknown_words"
  "Thanks, all see you Saturday"   => "---?? unknown_words"
  "Hi all but 2"                   => "-?--- unknown_words"
  "Good morning all"               => "----- unknown_words"
  "Yes please, all"                => "YYYYY"
  "Hi, all of them"                => "YYYYY"
  "Hi, all please"                 => "YYYYY"
  "Hi, all but 2"                  => "YNYYY"
  "Thanks all but I can only do 2" => "-Y---"
}

test "no courtesy books a shift by addressing everyone, or one that it excepts" {
  two_days = [shift_on(14, 9, 12), shift_on(15, 9, 12)]
  for phrase, words in phrases {
    // "Please, all" asks for every shift.
    if words is not [:courtesy | :too | :goodbye] or phrase is "please" | "pls" | "plz" { continue }

    for ending in [
      " all", ", all", ", all!", ", both.", ", all 😊", " all but 2", " all but Friday",
    ] {
      reply = "{phrase}{ending}"
      expect (reply, outcome(two_days, reply)[1] == 'Y') == (reply, false)
    }
  }
}

test "an all between two courtesies books nothing" {
  for phrase, words in phrases {
    if words is not [:courtesy | :too | :goodbye] or phrase is "please" | "pls" | "plz" { continue }

    for start in ["Thanks, all", "Hi\nall", "Good morning all"] {
      for reply in ["{start} {phrase}", "{start} {phrase} Saturday"] {
        expect (reply, outcome(long_week(), reply).contains("Y")) == (reply, false)
      }
    }
  }
}

// Here it may be the readers.
test verdict {
  "Thanks so much all 👍"                            => "held"
  "Thanks, all 👍"                                   => "held"
  "Good morning all - not Friday"                    => "held"
  "Sorry all - not Friday"                           => "held"
  "All,\nI can't do Friday"                          => "held"
  "See you. Thanks.\nAll, not Friday"                => "held"
  "Hi Sarah and all, I can't do Friday"              => "held"
  "Thanks Sarah & all x"                             => "held"
  "Thanks Sarah and all but not Friday"              => "held"
  "2 please. Thanks Sarah and the others"            => "held"
  "Hi Sarah and the others please put me down for 2" => "held"
}

// Here it's a courtesy, or its next words show that it's the shifts.
test verdict {
  "Hi all, 2 please"                          => "-Y---"
  "Thanks all - not Friday"                   => "--N--"
  "All"                                       => "YYYYY"
  "All\n"                                     => "YYYYY"
  "Hi Sarah, all please"                      => "YYYYY"
  "Thanks, all of them work"                  => "YYYYY"
  "Hi Sarah, all are fine"                    => "YYYYY"
  "Hi Sarah, all except Friday"               => "YYNYY"
  "Hi Sarah, all but not Friday"              => "YYNYY"
  "Hi Sarah, all the Saturday shifts"         => "---YY"
  "Hi Sarah, all if needed"                   => "CCCCC"
  "Not Friday thanks and the others are fine" => "YYNYY"
  "Not Friday, sorry, and the rest 👍"        => "YYNYY"
  "Not Friday. Thanks Sarah, the others are fine" => "YYNYY"
}

test "a greeting, a thank-you or an apology books nobody, whoever it's addressed to" {
  two_days = [shift_on(14, 9, 12), shift_on(15, 9, 12)]
  readers = each(
    " all",
    ", all",
    " - all",
    " 😊 all",
    " both",
    " Sarah, all",
    " Sarah and all",
    " Sarah + all",
    " Sarah and the others",
    " Sarah & the rest",
    " Sarah, and the others",
    " team and all the others",
  )

  for phrase, words in phrases {
    if not greetings.has(phrase) and words is not [:apology] { continue }
    for ending in [
      "", " 👍", " ✅ x", " - great", " great", " sounds good", " - not 1", " not 1", ": not 1",
      "\nI can't do 1", " but not 1", " yes to 1", " - 1 please",
    ] {
      // After a comma or a dash, "all but not 1" is about shifts.
      if ending == " but not 1" and (readers.has(',') or readers.has('-')) { continue }

      for reply in ["{phrase}{readers}{ending}", "Not 1. {phrase}{readers}{ending}"] {
        mark = outcome(two_days, reply, ["Sarah"])[1]
        expect (reply, mark == 'Y' or mark == 'E') == (reply, false)
      }
    }
  }
}

expect outcome([shift_on(14, 9, 12), shift_on(15, 9, 12)], "Thanks, both fine") == "YY"
