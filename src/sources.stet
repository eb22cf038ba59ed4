// The student's list of sources.
part filing

import ./names { Name, parse_names }
import ./titles

pub table Kind | label: Str {
  book         | "Book"
  chapter      | "Chapter"
  article      | "Article"
  document     | "Document"
}

// Only the title is needed. A kind of source ignores the fields that it has no use for.
pub data Source {
  kind: Kind = :book,
  authors: Text = "",
  title: Text = "",
  short_title: Text = "",
  // The book that has a chapter, the journal that has an article, or where a document is kept.
  found_in: Text = "",
  editors: Text = "",
  volume: Text = "",
  place: Text = "",
  publisher: Text = "",
  date: Text = "",
  // The pages that a whole chapter or article takes up.
  pages: Text = "",
}

// In a book with editors and no author, the editors stand where the authors would.
pub fn Source.is_led_by_editors(self) -> Bool {
  @kind is :book and not parse_names(@editors).is_empty() and parse_names(@authors).is_empty()
}

// Returns the people that the source is cited and filed under.
pub fn Source.leading_names(self) -> List<Name> {
  parse_names(if @is_led_by_editors() { @editors[..] } else { @authors[..] })
}

pub fn Source.shortened_title(self) -> Text {
  if @short_title.is_empty() { titles.shortened(@title) } else { @short_title }
}

pub type SourceId = index of Library.entries

type Entry { source: Frozen<Source>, is_removed: Bool = false }

// A removed source is hidden and not forgotten, because an undo or a paste can bring back a
// citation of it. So an id always finds its source.
pub type Library { entries: List<Entry> = [] }

pub fn Library.new() -> Library { Library {} }

pub fn Library.get(self, id: SourceId) -> read Source { @entries[id].source.value }

pub fn Library.add(edit self, take source: Source) -> SourceId {
  @entries.push(Entry { source: Frozen.of(source) })
  SourceId.at(@entries, @entries.size - 1)
}

pub fn Library.update(edit self, id: SourceId, take source: Source) {
  @entries[id].source = Frozen.of(source)
}

pub fn Library.remove(edit self, id: SourceId) { @entries[id].is_removed = true }

// Returns the student's list in the order that it was made. A source that's cited is always on it.
pub fn Library.listed(self, cited: Set<SourceId>) -> List<SourceId> {
  var ids = List<SourceId>()
  for id: SourceId, entry in @entries {
    if not entry.is_removed or cited.has(id) { ids.push(id) }
  }

  ids
}
