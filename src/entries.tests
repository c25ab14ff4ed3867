import random

const other_names: List<Str> = ["Notes", "notes", "Fee", "", " "]
const cells: List<Str> = ["", "Salt", "Marsh, Ada", "a;b", "\"Iron\"", "two\nlines"]

fn one_of(edit rng: random.Rng, choices: [Str]) -> Text { choices[rng.below(choices.size)] }

fn quoted(cell: Str) -> Text { "\"" + cell.replace("\"", "\"\"") + "\"" }

test "the entries are the same whatever other columns and empty rows are around them" (seed: u64) {
  var rng = random.new(seed)
  separator = one_of(edit rng, [",", ";", "\t"])
  var names: List<Text> = ["title", "author", "isbn"]
  names += List.filled_by(rng.below(4), _ => one_of(edit rng, other_names))
  rng.shuffle(edit names)

  var rows = List<Text>(), expected = List<Entry>()
  for at in 0..rng.between(1, 4) {
    while rng.chance(0.4) {
      rows.push(List.filled_by(rng.below(8), _ => one_of(edit rng, ["", " "])).join(separator))
    }

    if at == 0 {
      rows.push(names.join(separator))
      continue
    }

    entry = Entry {
      row: rows.size + 1,
      title: one_of(edit rng, cells),
      author: one_of(edit rng, cells),
      isbn: "{at}",
    }

    expected.push(entry)
    rows.push(
      names
        .map(name => match name {
          "title" => quoted(entry.title)
          "author" => quoted(entry.author)
          "isbn" => entry.isbn
          else => quoted(one_of(edit rng, cells))
        })
        .join(separator)
    )
  }

  expect parse(rows.join("\r\n")) == expected
}

test "a column that's needed can't be there twice" {
  expect parse("title,author,isbn,{each("Title", "author", " ISBN")}\n") fails csv.ParseError {
    kind: :duplicate_column,
    ..,
  }
}

test "commas and line breaks in the cells don't hide the separator" {
  text = "isbn\t\tauthor\ttitle\tnotes\tnotes\r\n"
    + "1\t\"a;b\"\t\"Marsh, Ada\"\t\"Salt\"\t\"two\nlines\"\t\"Marsh, Ada\"\r\n"
    + "2\t\"Marsh, Ada\"\t\"two\nlines\"\t\"\"\t\"Marsh, Ada\"\t\"two\nlines\""
  expect parse(text).map(entry => entry.author) == ["Marsh, Ada", "two\nlines"]
}
