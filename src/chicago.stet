// How Chicago's notes and bibliography style words a source.
import ./names { Name, parse_names }
import ./phrase { Phrase, gist_of }
import ./quotation_marks
import ./sources { Source }

fn join_present(parts: [Str], separator: Str) -> Text {
  parts.filter(part => not part.is_empty()).join(separator)
}

fn join_names(names: [Text], separator_of_two: Str = " and ") -> Text {
  match names {
    [] => ""
    [only] => only
    [first, second] => "{first}{separator_of_two}{second}"
    else => "{names[..names.size - 1].join(", ")}, and {names[names.size - 1]}"
  }
}

// A note names up to three people.
fn note_names(names: [Text]) -> Text {
  if names.size > 3 { "{names[0]} et al." } else { join_names(names) }
}

fn whole_name(name: Name) -> Text { join_present([name.given, name.surname, name.suffix], " ") }

fn whole_names(people: [Name]) -> List<Text> { people.map(name => whole_name(name)) }

// Only the first name is turned round.
fn bibliography_names(people: [Name]) -> Text {
  first = people.first() else return ""
  var names = whole_names(people)
  names[0] = join_present([first.surname, first.given, first.suffix], ", ")
  join_names(names, if names[0] == first.surname { " and " } else { ", and " })
}

// What follows the leading names in a first note and in the bibliography.
fn role(source: Source) -> Str {
  if not source.is_led_by_editors() { return "" }
  if source.leading_names().size == 1 { "ed." } else { "eds." }
}

fn editors_after_title(source: Source) -> List<Text> {
  if source.is_led_by_editors() { [] } else { whole_names(parse_names(source.editors)) }
}

fn add_quoted(edit phrase: Phrase, title: Str) {
  var printed = "", previous = ' ', inner_quotes: Size = 0
  for c in title.chars {
    single = quotation_marks.nested(c, previous)
    printed.push_char(single)
    inner_quotes = if single == '’' and c != '’' { inner_quotes + 1 } else { 0 }
    previous = c
  }

  phrase.add("“{printed}”", inner_quotes: inner_quotes)
}

fn add_title(edit phrase: Phrase, mark: Str, source: Source, title: Str) {
  if source.kind is :book {
    phrase.add_part(mark, title, is_italic: true)
  } else {
    phrase.separate(mark)
    add_quoted(edit phrase, title)
  }
}

// As in "London: Gollancz, 1963".
fn imprint(source: Source) -> Text {
  join_present([join_present([source.place, source.publisher], ": "), source.date], ", ")
}

fn prefixed(prefix: Str, text: Str) -> Text {
  if text.is_empty() { "" } else { "{prefix}{text}" }
}

fn in_parentheses(text: Str) -> Text {
  if text.is_empty() { "" } else { " ({text})" }
}

fn add_book_of_chapter(edit phrase: Phrase, mark: Str, word: Str, source: Source) {
  if source.found_in.is_empty() { return }
  phrase.add_part(mark, word)
  phrase.add(source.found_in, is_italic: true)
}

// As in "Past & Present 50 (1971): 76–136".
fn add_journal(edit phrase: Phrase, mark: Str, source: Source, pages: Str) {
  phrase.add_part(mark, source.found_in, is_italic: true)
  issue = prefixed(" ", source.volume) + in_parentheses(source.date)
  phrase.add(issue)
  if issue.is_empty() { phrase.add_part(",", pages) } else { phrase.add(prefixed(": ", pages)) }
}

pub fn full_citation(source: Source, pages: Str) -> Phrase {
  var phrase = Phrase {}
  phrase.add(note_names(whole_names(source.leading_names())))
  phrase.add_part(",", role(source))
  add_title(edit phrase, ",", source, source.title)
  match source.kind {
    :book | :chapter => {
      if source.kind is :chapter { add_book_of_chapter(edit phrase, ",", "in ", source) }
      phrase.add_part(",", prefixed("ed. ", note_names(editors_after_title(source))))
      phrase.add(in_parentheses(imprint(source)))
      phrase.add_part(",", pages)
    }
    :article => add_journal(edit phrase, ",", source, pages)
    :document => for part in [source.date[..], source.found_in, pages] {
      phrase.add_part(",", part)
    }
  }

  phrase
}

// What a short citation can keep, to tell it from another. The earlier ones are preferred.
pub type Detail = title_and_date | whole_names | found_in | volume | editors | place | publisher

// As in "HO 42/34, 1795".
fn kept_after_title(source: Source, kept: [Detail]) -> Text {
  parts = Detail.all.filter(detail => kept.has(detail)).map(detail => match detail {
    :title_and_date | :whole_names => ""
    :found_in => source.found_in
    :volume => prefixed("vol. ", source.volume)
    :editors => prefixed("ed. ", note_names(editors_after_title(source)))
    :place => source.place
    :publisher => source.publisher
  })

  date = if kept.has(:title_and_date) { source.date[..] } else { "" }
  join_present(parts.map(part => part[..]) + [date], ", ")
}

pub fn short_citation(source: Source, pages: Str, kept: [Detail] = []) -> Phrase {
  var phrase = Phrase {}
  people = source.leading_names()
  names = if kept.has(:whole_names) {
    whole_names(people)
  } else {
    people.map(name => name.surname)
  }

  phrase.add(note_names(names))
  if kept.has(:editors) { phrase.add_part(",", role(source)) }
  title = if kept.has(:title_and_date) { source.title } else { source.shortened_title() }
  add_title(edit phrase, ",", source, title)
  phrase.add(in_parentheses(kept_after_title(source, kept)))
  phrase.add_part(",", pages)
  phrase
}

pub fn ibid_citation(pages: Str, starts_sentence: Bool) -> Phrase {
  claim result.gist() == "ibid" + gist_of(pages)

  var phrase = Phrase {}
  phrase.add(if starts_sentence { "Ibid." } else { "ibid." })
  phrase.add_part(",", pages)
  phrase
}

pub fn bibliography_entry(source: Source) -> Phrase {
  var phrase = Phrase {}
  editors = join_names(editors_after_title(source))
  phrase.add(bibliography_names(source.leading_names()))
  phrase.add_part(",", role(source))
  add_title(edit phrase, ".", source, source.title)
  match source.kind {
    :book => {
      phrase.add_part(".", prefixed("Edited by ", editors))
      phrase.add_part(".", imprint(source))
    }
    :chapter => {
      add_book_of_chapter(edit phrase, ".", "In ", source)
      phrase.add_part(",", prefixed("edited by ", editors))
      phrase.add_part(",", source.pages)
      phrase.add_part(".", imprint(source))
    }
    :article => add_journal(edit phrase, ".", source, source.pages)
    :document => for part in [source.date[..], source.found_in] { phrase.add_part(".", part) }
  }

  phrase.punctuate(".")
  phrase
}
