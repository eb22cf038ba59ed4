// The student's list of sources.
import text_search
import unicode
import ./names { Name, parse_names }
import ./prose
import ./quotation_marks { is_double, opens_quotation }

pub table Kind | label: Str {
  book         | "Book"
  chapter      | "Chapter"
  article      | "Article"
  document     | "Document"
}

// Only the title is needed. A kind of source ignores the fields that it has no use for.
pub data Source {
  kind: Kind = :book,
  authors: Text = "",
  title: Text = "",
  short_title: Text = "",
  // The book that has a chapter, the journal that has an article, or where a document is kept.
  found_in: Text = "",
  editors: Text = "",
  volume: Text = "",
  place: Text = "",
  publisher: Text = "",
  date: Text = "",
  // The pages that a whole chapter or article takes up.
  pages: Text = "",
}

// In a book with editors and no author, the editors stand where the authors would.
pub fn Source.is_led_by_editors(self) -> Bool {
  @kind is :book and not parse_names(@editors).is_empty() and parse_names(@authors).is_empty()
}

// Returns the people that the source is cited and filed under.
pub fn Source.leading_names(self) -> List<Name> {
  parse_names(if @is_led_by_editors() { @editors[..] } else { @authors[..] })
}

fn without_article(title: Str) -> Str {
  (first_word, after) = unicode.split_prefix_where(title, c => not c.is_space())
  rest = unicode.trim(after)
  if first_word is "The" | "A" | "An" and not rest.is_empty() { rest } else { title }
}

// A subtitle follows the first colon and space that isn't between a pair of double marks.
fn without_subtitle(title: Str) -> Str {
  // Each quotation that's open has its mark, and how many of the colons came before it.
  var colons = List<Size>(), quotations = List<(Char, Size)>(), previous = ' '
  for (at, c) in unicode.char_indices(title) {
    rest = title[at + c.utf8_size()..]
    if c == ':' and rest.starts_with(" ") { colons.push(at) }
    if is_double(c) {
      if opens_quotation(previous, c, rest.chars.first() else ' ', quotations.last()?.0) {
        quotations.push((c, colons.size))
      } else if quotations.pop() is some((_, colons_before)) {
        colons.truncate(colons_before)
      }
    }

    previous = c
  }

  title[..colons.first() else title.size]
}

// Unless the student has chosen one, this is the title without its subtitle or leading article.
pub fn Source.shortened_title(self) -> Text {
  if not @short_title.is_empty() { return @short_title }
  plain_title = prose.with_plain_spaces(@title)
  main_title = without_subtitle(plain_title).trim()
  without_article(if main_title.is_empty() { @title[..] } else { main_title })
}

// Drops case, accents and punctuation, so that Évans files beside Evans, and O'Brien after Oakes.
fn filing_form(text: Str) -> Text {
  var kept = ""
  for c in text_search.fold(unicode.nfkd(unicode.fold_full(text))).chars {
    match c {
      'þ' => kept.add("th")
      // Unicode calls marks such as the ʿ of ʿAbbas letters.
      '\u{2b0}'..='\u{2ff}' => {}
      else => if unicode.is_letter(c) or c.is_digit() or c == ' ' { kept.push_char(c) }
    }
  }

  kept.words().list().join(" ")
}

// Sources file by their leading names, or by their title if they have none.
fn Source.filing_key(self) -> List<Text> {
  var key = List<Text>()
  for name in @leading_names() {
    key.push(filing_form(name.surname))
    key.push(filing_form(name.given))
    key.push(name.suffix)
  }

  // The empty text puts an author's own works before those that were written with others.
  if not key.is_empty() { key.push("") }
  (_, from_first_word) = unicode.split_prefix_where(@title, unicode.is_punctuation_or_symbol)
  key.push(filing_form(without_article(from_first_word)))
  key.push(@date)
  key
}

// Returns whether the source has every word of the query, whatever their case and accents.
pub fn Source.matches(self, query: Str) -> Bool {
  details = filing_form("{@authors} {@editors} {@title} {@short_title} {@found_in} {@date}")
  filing_form(query).words().all(word => details.contains(word))
}

pub type SourceId = index of Library.entries

type Entry { source: Frozen<Source>, is_removed: Bool = false }

// A removed source is hidden and not forgotten, because an undo or a paste can bring back a
// citation of it. So an id always finds its source.
pub type Library { entries: List<Entry> = [] }

pub fn Library.new() -> Library { Library {} }

pub fn Library.get(self, id: SourceId) -> read Source { @entries[id].source.value }

pub fn Library.add(edit self, take source: Source) -> SourceId {
  @entries.push(Entry { source: Frozen.of(source) })
  SourceId.at(@entries, @entries.size - 1)
}

pub fn Library.update(edit self, id: SourceId, take source: Source) {
  @entries[id].source = Frozen.of(source)
}

pub fn Library.remove(edit self, id: SourceId) { @entries[id].is_removed = true }

// Returns the student's list in the order that it was made. A source that's cited is always on it.
pub fn Library.listed(self, cited: Set<SourceId>) -> List<SourceId> {
  var ids = List<SourceId>()
  for id: SourceId, entry in @entries {
    if not entry.is_removed or cited.has(id) { ids.push(id) }
  }

  ids
}

pub fn Library.in_filing_order(self, ids: [SourceId]) -> List<SourceId> {
  claim is_permutation(result, ids)

  ids.map(id => (@get(id).filing_key(), id)).sorted().map(((_, id)) => id)
}
