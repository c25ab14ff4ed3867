import random

// ## Titles as different catalogs might write them

// "a" is here because it can be mistaken for an article.
const syllables: List<Str> = ["sal", "ton", "ir", "7", "é", "соль", "a"]
const marks: List<Str> = [" ", "", "-", ".", ", ", "'", "/", "? "]
const subtitle_marks: List<Str> = [": ", " : ", "：", "; ", " - ", " – ", "—", " ("]

fn one_of(edit rng: random.Rng, choices: [Str]) -> Text { choices[rng.below(choices.size)] }

fn some_syllables(edit rng: random.Rng) -> List<Text> {
  List.filled_by(rng.between(1, 3), _ => one_of(edit rng, syllables))
}

fn punctuated(edit rng: random.Rng, parts: [Text], between: [Str]) -> Text {
  var text = copy parts[0]
  for part in parts[1..] { text += one_of(edit rng, between) + part }
  if rng.chance(0.5) { unicode.upper(text) } else { text }
}

fn written(edit rng: random.Rng, parts: [Text]) -> Text {
  one_of(edit rng, ["", "The ", "A ", "an "]) + punctuated(edit rng, parts, marks + subtitle_marks)
}

test "a title matches itself however it's written, with or without a subtitle" (seed: u64) {
  var rng = random.new(seed)
  main = some_syllables(edit rng)
  subtitle = some_syllables(edit rng)
  full = written(edit rng, main)
    + one_of(edit rng, subtitle_marks)
    + punctuated(edit rng, subtitle, marks)
  for other in [written(edit rng, main), written(edit rng, main + subtitle)] {
    expect titles_match(full, other) and titles_match(other, full)
  }
}

test "no way of writing them makes two volumes match, or a title and a longer one" (seed: u64) {
  var rng = random.new(seed)
  main = some_syllables(edit rng)
  expect not titles_match(written(edit rng, main + ["one"]), written(edit rng, main + ["two"]))
  expect not titles_match(
    written(edit rng, ["x"] + main),
    punctuated(edit rng, ["x"] + main + ["road"], marks),
  )
}

// ## Authors as different catalogs might write them

// Some of these names look like the words in a date.
const people: List<(Str, Str)> = [
  ("Ada", "Marsh"),
  ("Ada B.", "Marsh"),
  ("C. D.", "Voss"),
  ("May", "Born"),
  ("bo b.", "lind"),
]

test "an author is known by the name alone, whatever dates follow it" {
  (given, family) = each(people)
  name = each("{given} {family}", "{family}, {given},")
  before = each("", "b. ", "b.", "born ", "d. ", "died ", "b. ca. ", "approximately ", "fl. ")
  date = each("1961", "1961?-", "1961–2020", "1961 May 3-", "3 May 1961", "1961 or 1962-ca. 2020")
  key = author_key(each("{name} {before}{date}", "{name} ({before}{date})"))
  expect key == plain_words("{given} {family}").sorted().join(" ")
}

test "a name that runs into its dates keeps its last initial" {
  expect author_key("Marsh, Ada B. 1961-") == author_key("Ada B. Marsh")
  expect author_key("Born, May 1961-") == author_key("May Born")
}
