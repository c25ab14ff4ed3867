// Words the three lists for the judges.
import printf
import ./dates { Span }
import ./eligibility { Finding }
import ./entries { Entry }
import ./flags { EnteredRows, Flag }
import ./rulings { Lists, Ruling }
import ./shelf { Edition }
import ./works { Tie }

pub fn text(lists: Lists, period: Span) -> Text {
  entered = flags.entered_rows(lists.eligible + lists.ineligible + lists.doubtful)
  var lines: List<Text> = ["Prize period: {period.first} to {period.last}"]
  lines += section("ELIGIBLE", lists.eligible, period, entered)
  lines += section("INELIGIBLE", lists.ineligible, period, entered)
  lines += section("DOUBTFUL", lists.doubtful, period, entered)

  // A line break in a title could otherwise forge an entry.
  lines.map(line => printf.replace_control_chars(line) + "\n").join("")
}

fn section(name: Str, list: [Ruling], period: Span, entered: EnteredRows) -> List<Text> {
  var lines: List<Text> = ["", "{name} ({list.size})"]
  for ruling in list {
    lines += ["", heading(ruling.entry)]
    lines += explanation(ruling, period).map(line => "  {line}")
    if ruling.grounds is :dated(family, _) {
      lines += flags.of(ruling.entry.row, family, entered).map(flag => "  {worded(flag)}")
    }
  }

  lines
}

fn heading(entry: Entry) -> Text {
  var line = "Row {entry.row}: \"{entry.title}\""
  if not entry.author.is_empty() { line += " by {entry.author}" }
  if not entry.isbn.is_empty() { line += ", ISBN {entry.isbn}" }
  line
}

fn explanation(ruling: Ruling, period: Span) -> List<Text> {
  match ruling.grounds {
    :no_isbn => ["The entry has no valid ISBN, so its edition can't be identified."]
    :unanswered(problem) => ["The search wasn't finished, because {problem}."]
    :not_found => ["Neither catalog has this ISBN."]
    :other_title(edition) => ["The catalogs give this ISBN another title."] + citation(edition)
    :dated(family, decision) => {
      cited = family[decision.deciding]
      var lines: List<Text> = [summary(decision.finding)]
      lines += citation(cited.edition)
      if doubt_about_tie(cited.tie) is some(doubt) { lines.push("Doubt: {doubt}") }
      if doubt_about_date(cited.edition, period) is some(doubt) { lines.push("Doubt: {doubt}") }
      lines
    }
  }
}

table summary(finding: Finding) -> Str {
  :in_period   => "First published within the prize period."
  :too_early   => "First published before the prize period."
  :too_late    => "Not published until after the prize period."
  :maybe_early => "May have been published before the prize period."
  :maybe_late  => "May not be published until after the prize period."
}

fn citation(edition: Edition) -> List<Text> {
  var lines: List<Text> = ["Deciding edition: {described(edition)}"]
  for record in edition.records {
    lines.push("  {record.source.label}, record {record.id}: {record.published else "no date"}")
  }

  lines
}

fn described(edition: Edition) -> Text {
  var parts = List<Text>()
  if edition.records.first() is some(record) {
    byline = if record.authors.is_empty() { "" } else { " by {record.authors.join(" and ")}" }
    parts.push("\"{record.title}\"{byline}")
  }

  if edition.records.filter_map(record => record.format).first() is some(format) {
    parts.push(format)
  }

  parts.push(match edition.id {
    :isbn(number) => "ISBN {number}"
    :record(source, id) => "record {id} in the {source.label}"
    :unreadable_link(source, id) =>
      "the target of a broken link in record {id} in the {source.label}"
  })

  parts.join(", ")
}

fn doubt_about_tie(tie: Tie) -> Str? {
  match tie.kinship {
    :same_text | :translation => none
    :other_selection =>
      "another edition of that collection contains this book, but that one may not."
    :piece => "that edition holds only a part of this book."
    :namesake => "only a matching title and author lead from this book to that edition."
    :unknown_link => "a catalog links this book to that edition, but doesn't say how."
  }
}

fn doubt_about_date(edition: Edition, period: Span) -> Str? {
  dating = edition.dating()
  is_within = period.has(dating.days.first) and period.has(dating.days.last)
  if is_within or dating.days.is_before(period) or period.is_before(dating.days) { return none }
  if edition.records.is_empty() {
    return "a link names that edition, but no record of it was found."
  }

  if dating.is_disputed { return "the records disagree on that edition's date." }
  if dating.days == dates.any_day() { return "that edition's date is missing or can't be read." }
  "that edition's date could mean days both inside and outside the period."
}

fn worded(flag: Flag) -> Text {
  match flag {
    :reissue(edition) => "Reissue: it came out earlier as {with_dates(edition)}"
    :translation(edition) => "Translation: it came out earlier as {with_dates(edition)}"
    :collected(edition) => "Collected: it came out earlier in {with_dates(edition)}"
    :retitled(edition) => "Retitled: it's also {with_dates(edition)}"
    :disputed(edition) => "Disputed date: {with_dates(edition)}"
    :also_entered(row) => "Entered twice: row {row} is the same work"
  }
}

fn with_dates(edition: Edition) -> Text {
  stated = edition.records.filter_map(
    record => record.published.map(date => "{record.source.label}: {date}")
  )
  "{described(edition)} ({if stated.is_empty() { "no date" } else { stated.join("; ") }})"
}
