// Reads the secretary's spreadsheet of submissions.
import csv
import unicode

// `row` is the number that a spreadsheet shows. A blank or wrong cell is kept as it was typed, so
// that its entry still reaches one of the lists.
pub data Entry { row: Int, title: Text, author: Text, isbn: Text }

pub data MissingColumn { name: Text }

MissingColumn is Shown {
  fn text(self) -> LogLine { "the first row has no column called {@name}" }
}

pub fn parse(text: Str) -> List<Entry> {
  var reader = csv.named_reader(text, csv.guess_separator(text))
  reader.rename_columns(name => name.trim().lower_ascii())
  title = column(reader.names, "title")
  author = column(reader.names, "author")
  isbn = column(reader.names, "isbn")

  var entries = List<Entry>()
  while reader.next() {
    cells = reader.row.map(cell => copy unicode.trim(cell))
    if cells.all(cell => cell.is_empty()) { continue }
    entries.push(Entry {
      row: reader.row_number,
      title: cells[title],
      author: cells[author],
      isbn: cells[isbn],
    })
  }

  entries
}

fn column(names: [Text], name: Str) -> Size {
  names.find_where(each => each == name) else fail MissingColumn { name }
}

test "columns are found by name, and rows keep their numbers" {
  text =
    "\u{feff}ISBN,Fee, Author ,Title\r\n123,paid,\"Marsh, Ada\", Salt\r\n\r\n,,,\r\n,paid,,\r\n"
  expect parse(text) == [
    Entry { row: 2, title: "Salt", author: "Marsh, Ada", isbn: "123" },
    Entry { row: 5, title: "", author: "", isbn: "" },
  ]
}

test "semicolons may separate the cells" {
  expect parse("title;author;isbn\nSalt;Marsh, Ada;1\n")[0].author == "Marsh, Ada"
}

test "other columns may share a name, and an empty row may be of any length" {
  text = each(
    "title,notes,author,isbn,Notes\n\nSalt,,Ada,1,\n",
    "title,author,isbn\n \nSalt,Ada,1\n",
    ",,\ntitle,author,isbn\nSalt,Ada,1\n",
  )
  expect parse(text) == [Entry { row: 3, title: "Salt", author: "Ada", isbn: "1" }]
}

test "a file that might lose an entry is refused" {
  expect parse("title,author\nSalt,Ada\n") fails MissingColumn { name: "isbn" }
  expect parse("") fails MissingColumn { name: "title" }
  expect parse("title,author,isbn\nSalt,Marsh, Ada,1\n") fails csv.ParseError { line: 2, .. }
  expect parse("title,author,isbn\n\"Salt,Ada,1\nIron,Bo,2\n") fails csv.ParseError { .. }
}
