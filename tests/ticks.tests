// A blank line in a typed list isn't a yes if another line was ticked.

import ./samples { verdict }

test verdict {
  "Tue\nThu ✅\nFri\nSat"                          => "held"
  "Tue\n✅ Thu\nFri"                               => "held"
  "1)\n2) yes\n3)\n4)\n5)"                         => "held"
  "1) Tue 12 Jan\n2) Thu 14 Jan ✅\n3) Fri 15 Jan" => "held"
  "Tue\nThu\nFri ❌"                               => "held"
  "Hi Sarah, Tue\nThu works"                       => "held"
  "Tue ✅\nThu please\nFri ✅"                     => "held"
  "Tue.\nThu if needed"                            => "held"
  "1) Tue 12 Jan 5pm-8pm Front desk\nThu ✅"       => "held"
}

// No line is blank, or none has an answer after its shifts.
test verdict {
  "Thursday\nFriday"                    => "-YY--"
  "Thursday\nFriday please"             => "-YY--"
  "I can do:\nThursday\nFriday"         => "-YY--"
  "Thursday\nFriday\n👍"                => "-YY--"
  "Thu ✅\nFri ✅"                      => "-YY--"
  "Thursday works\nFriday too"          => "-YY--"
  "1\n2\nNot 3"                         => "YYN--"
  "1\nYes to 2, not 3"                  => "YYN--"
  "1\n2\nThe rest are no good"          => "YYNNN"
  "Thursday\nI can do Friday if needed" => "-YC--"
}
