// Jumbles of known words, which reach corners that no sensible reply does.

const pool: List<Text> = [
  "1", "2", "3", "4", "5", "1-3", "one", "Friday", "Saturday", "16th", "mornings", "evening",
  "shift", "yes", "I can do", "works", "work", "no", "not", "won't work", "maybe", "sorry",
  "thanks", "and", "or", "but", "either", "all", "both", "the rest", "except", "only", "none",
  "not both", "if needed", "if it's mornings", "unless needed", ",", ",", ".", "?", "-", "\n",
]

// Short jumbles are far likelier to be understood, so each run of up to five words is tried.
pub fn jumbles(picks: [u8]) -> List<Text> {
  words = picks.first_items(30).map(pick => pool[Int(pick) % pool.size])

  var found = List<Text>()
  for start in 0..words.size {
    for size in 1..=5 { found.push(words[start..].first_items(size).join(" ")) }
  }

  found
}
