import ./samples { long_week, outcome }

fn with_all(reply: Str) -> Text { outcome(long_week(), reply) }

test with_all {
  "Thanks, all!"                   => "----- unknown_words"
  "Hi all but 2"                   => "-?--- unknown_words"
  "Hi, all of them"                => "YYYYY"
  "Hi, all please"                 => "YYYYY"
  "Hi, all but 2"                  => "YNYYY"
  "Thanks all but I can only do 2" => "-Y---"
}
