// Compares titles and authors, which each catalog and each entrant writes in its own way.
import text_search
import unicode

// Returns the words in lower case, without accents or punctuation.
fn plain_words(text: Str) -> List<Text> {
  plain = text_search.fold(text).replace("&", " and ").replace("'", "").replace("’", "")
  unicode
    .split_where(plain, c => c.is_space() or unicode.is_punctuation_or_symbol(c))
    .filter_map(word => if word.is_empty() { none } else { some(copy word) })
}

// The ways to spell a title for comparing, and those of them that leave no subtitle off.
pub data TitleKey { spellings: List<Text>, whole: List<Text> }

pub fn title_key(title: Str) -> TitleKey {
  // Folding turns each dash into a hyphen, so a long one is marked first.
  marked = text_search.fold(title.replace("—", ":")).replace(" - ", ":")
  whole = spellings_of(marked)
  var spellings = copy whole
  for at, byte in marked.bytes {
    if at > 0 and byte is ':' | ';' | '(' { spellings += spellings_of(marked[..at]) }
  }

  TitleKey { spellings, whole }
}

// Words are run together, since "U.S.A." is "USA". What looks like an article may be a part of the
// title, as in "A to Z", so it's spelled both with and without that.
fn spellings_of(title: Str) -> List<Text> {
  words = plain_words(title)
  match words {
    [] => [title.trim()]  // The title is all punctuation.
    ["the" | "a" | "an", _, ..] => [words.join(""), words[1..].join("")]
    else => [words.join("")]
  }
}

// A subtitle is often left off, but two different ones are usually two volumes of a series.
pub fn TitleKey.matches(self, other: TitleKey) -> Bool {
  @spellings.any(each => other.spellings.has(each) and (@whole.has(each) or other.whole.has(each)))
}

// Ignores the order of the names and any dates of birth, as in "Marsh, Ada, 1961-". Returns none if
// that leaves no name.
pub fn author_key(author: Str) -> Text? {
  names = unicode.split_where(author, c => c is ',' | '(').flat_map(part => undated_words(part))
  if names.is_empty() { none } else { names.sorted().join(" ") }
}

// These only count in lower case, since "B." is an initial and "Born" is a name.
const date_marks: List<Str> = ["b", "born", "d", "died", "c", "ca", "approximately", "fl"]

fn is_number(word: Str) -> Bool { word.bytes.all(byte => byte.is_digit()) }

// Leaves out each number, the marks that lead up to it, and a word between two, as in "3 May 1961".
fn undated_words(part: Str) -> List<Text> {
  words = unicode
    .split_where(part, c => c.is_space() or c is '.' | '-' | '–' | '?' | ')')
    .filter(word => not word.is_empty())
  var kept = List<Text>(), is_in_date = false
  for at, word in reverse words {
    is_after_number = at > 0 and is_number(words[at - 1])
    is_in_date = is_number(word) or (is_in_date and (date_marks.has(word) or is_after_number))
    if not is_in_date {
      kept += plain_words(word).filter(each => not is_number(each))
    }
  }

  kept
}

fn titles_match(a: Str, b: Str) -> Bool { title_key(a).matches(title_key(b)) }

test "titles match whatever their case, accents, punctuation and leading article" {
  expect titles_match("The Café at World's End", "CAFE AT WORLD’S END.")
  expect titles_match("Salt & Iron", "Salt and iron : a novel")
  expect titles_match("An Iron Road", "Iron Road") and titles_match("A Salt Road", "Salt Road")
  expect titles_match("Соль", "СОЛЬ")
}

test "different titles don't match" {
  expect not titles_match("Tides: Book One", "Tides: Book Two")
  expect not titles_match("Salt", "Salt Road")
  expect not titles_match("?", "!")
  expect not titles_match("A", "The")
}

test "an author is the same in either order" {
  expect author_key("Marsh, Ada, 1961-") == author_key("Ada Marsh")
  expect author_key("Ada Marsh") != author_key("Ida Marsh")
  expect author_key("Ada Marsh") != author_key("A. Marsh")
  expect author_key(each("", " - ")) is none
}
