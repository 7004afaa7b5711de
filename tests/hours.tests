import ./samples { clauses_set_aside, long_week, outcome }

fn with_a_range(reply: Str) -> Text { outcome(long_week(), reply) }

test with_a_range {
  "I can do 2-4 on Saturday"            => "---?? which_shift"
  "Saturday is fine but I can't do 2-3" => "---?? which_shift"
  "Friday is fine. I can do 2-4"        => "--?-- which_shift"
  "2-4 please"                          => "-YYY-"
  "shifts 2-4, not Tuesday"             => "NYYY-"
}

fn set_aside_from(reply: Str) -> List<Text> { clauses_set_aside(long_week(), reply) }

test set_aside_from {
  "I can do 2-4 on Saturday"            => ["I can do 2-4 on Saturday"]
  "Saturday is fine but I can't do 2-3" => ["I can't do 2-3"]
  "Friday is fine. I can do 2-4"        => ["I can do 2-4"]
}
