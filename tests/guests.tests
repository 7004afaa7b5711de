import ./samples { long_week, outcome }

fn with_a_plus(reply: Str) -> Text { outcome(long_week(), reply) }

test with_a_plus {
  "Friday +1" => "--?-- which_shift"
  "2 (+1)"    => "-?--- which_shift"
  "1+3"       => "Y-Y--"
}
