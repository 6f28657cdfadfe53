// Numbers, times and lists of vehicles, as they're written in a sentence.
import ../rules/vehicles { Kind }

const small_numbers: List<Text> = [
  "no", "one", "two", "three", "four", "five", "six", "seven", "eight", "nine", "ten", "eleven",
  "twelve",
]

// Larger numbers are written in figures.
pub fn number(count: Int) -> Text { small_numbers.get(count) else "{count}" }

pub fn time_of_day(hour: Int) -> Text { "{hour.zero_pad(2)}:00" }

// Such as "Bus, three cars". Each kind is named where it first comes.
pub fn vehicles(kinds: [Kind]) -> Text {
  var parts = List<Text>()
  for i, kind in kinds {
    if kinds[..i].has(kind) { continue }
    count = kinds.count(other => other == kind)
    parts.push(if count == 1 { kind.name } else { "{number(count)} {plural(kind)}" })
  }

  capitalized(parts.join(", "))
}

fn plural(kind: Kind) -> Text {
  if kind == :bus { "buses" } else { "{kind.name}s" }
}

fn capitalized(words: Str) -> Text {
  first = words.first_bytes(1)
  first.upper_ascii() + words[first.size..]
}
