// Reads the secretary's spreadsheet of submissions.
import csv
import unicode

// `row` is the number that a spreadsheet shows. A blank or wrong cell is kept as it was typed, so
// that its entry still reaches one of the lists.
pub data Entry { row: Int, title: Text, author: Text, isbn: Text }

pub data MissingColumn { name: Text }

MissingColumn is Shown {
  fn text(self) -> LogLine { "the first row has no column called {@name}" }
}

pub fn parse(text: Str) -> List<Entry> {
  var reader = csv.reader(text, separator_of(text))
  names = next_names(edit reader)
  title = column(names, "title", reader.line)
  author = column(names, "author", reader.line)
  isbn = column(names, "isbn", reader.line)

  var entries = List<Entry>()
  while next_cells(edit reader) is some(cells) {
    if cells.size != names.size {
      fail csv.ParseError { line: reader.line, kind: :wrong_cell_count }
    }

    entries.push(Entry {
      row: reader.row_number,
      title: cells[title],
      author: cells[author],
      isbn: cells[isbn],
    })
  }

  entries
}

const separators: List<csv.Separator> = [',', ';', '\t', '|']

// The headings decide, since other rows can mislead a guess. The guess only serves to say what's
// wrong with a file that lacks them.
fn separator_of(text: Str) -> csv.Separator {
  for separator in separators {
    var reader = csv.reader(text, separator)
    names = next_names(edit reader) catch _ { continue }
    if names.has("title") and names.has("author") and names.has("isbn") { return separator }
  }

  csv.guess_separator(text)
}

fn next_names(edit reader: csv.Reader) -> List<Text> {
  (next_cells(edit reader) else []).map(name => name.lower_ascii())
}

// Reads on to the next row that isn't empty.
fn next_cells(edit reader: csv.Reader) -> List<Text>? {
  while reader.next() {
    cells = reader.row.map(cell => copy unicode.trim(cell))
    if cells.any(cell => not cell.is_empty()) { return cells }
  }

  none
}

fn column(names: [Text], name: Str, line: Size) -> Size {
  if names.count(each => each == name) > 1 { fail csv.ParseError { line, kind: :duplicate_column } }
  names.find_where(each => each == name) else fail MissingColumn { name }
}

test "columns are found by name, and rows keep their numbers" {
  text =
    "\u{feff}ISBN,Fee, Author ,Title\r\n123,paid,\"Marsh, Ada\", Salt\r\n\r\n,,,\r\n,paid,,\r\n"
  expect parse(text) == [
    Entry { row: 2, title: "Salt", author: "Marsh, Ada", isbn: "123" },
    Entry { row: 5, title: "", author: "", isbn: "" },
  ]
}

test "semicolons may separate the cells" {
  expect parse("title;author;isbn\nSalt;Marsh, Ada;1\n")[0].author == "Marsh, Ada"
}

test "other columns may share a name, and an empty row may be of any length" {
  text = each(
    "title,notes,author,isbn,Notes\n\nSalt,,Ada,1,\n",
    "title,author,isbn\n \nSalt,Ada,1\n",
    ",,\ntitle,author,isbn\nSalt,Ada,1\n",
  )
  expect parse(text) == [Entry { row: 3, title: "Salt", author: "Ada", isbn: "1" }]
}

test "a file that might lose an entry is refused" {
  expect parse("title,author\nSalt,Ada\n") fails MissingColumn { name: "isbn" }
  expect parse("") fails MissingColumn { name: "title" }
  expect parse("title,author,isbn\nSalt,Marsh, Ada,1\n") fails csv.ParseError { line: 2, .. }
  expect parse("title,author,isbn\n\"Salt,Ada,1\nIron,Bo,2\n") fails csv.ParseError { .. }
}
