import ./samples { clauses_set_aside, long_week, outcome }

fn with_a_goodbye(reply: Str) -> Text { outcome(long_week(), reply) }

test with_a_goodbye {
  "I can do Saturday morning. See you Saturday!" => "---Y-"
  "4 please, see you Saturday!"                  => "---Y-"
  "2 please. See you Saturday!"                  => "-Y-?? which_shift"
}

expect clauses_set_aside(long_week(), "2 please. See you Saturday!") == ["See you Saturday"]
