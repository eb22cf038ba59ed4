// Puts a note into words, with each citation in the form that its place in the essay calls for. The
// screen and the exports all use this, so what the student sees is what they hand in.
part proofs/printer

import unicode
import ./chicago
import ./essay { Citation, Essay, Footnote, NoteCell }
import ./mentions { Mentions }
import ./phrase { Phrase, gist_of }
import ./prose
import ./sources { Library }
import ./twins { Twins }

pub type Printer { mentions: Mentions, library: read Library, twins: Twins }

pub fn Printer.new(paper: Essay) -> Printer {
  claim result.footnotes() == essay.footnotes(paper.body) and result.library == paper.library

  mentions = Mentions(paper.body)
  Printer { twins: Twins(paper.library, mentions.cited()), mentions, library: paper.library }
}

pub fn Printer.footnotes(self) -> [Footnote] { @mentions.footnotes }

// These end in a full stop without ending a sentence.
const signals: List<Text> = ["cf.", "cp.", "e.g.", "i.e.", "esp.", "viz."]

const quotes_and_brackets = "\"'“”‘’«»()[]"

fn starts_sentence(text_before: Str) -> Bool {
  words = unicode.trim_where(text_before, c => c.is_space() or quotes_and_brackets.contains("{c}"))
  if words.is_empty() { return true }
  (_, last_word) = unicode.split_suffix_where(words, c => unicode.is_letter(c) or c == '.')
  not signals.has(last_word.lower_ascii()) and [".", "?", "!"].any(stop => words.ends_with(stop))
}

fn is_alone_in_brackets(cells: [NoteCell], at: Size) -> Bool {
  previous = cells[..at].last_where(cell => not prose.is_space(cell)) else return false
  next = cells[at + 1..].first_where(cell => not prose.is_space(cell)) else return false
  (prose.char_of(previous), prose.char_of(next)) is (some('('), some(')')) | (some('['), some(']'))
}

// A citation that's alone in brackets belongs to the words before it, whatever they end in.
fn needs_capital(cells: [NoteCell], at: Size, text_before: Str) -> Bool {
  follows_words = text_before.chars.any(c => unicode.is_letter(c) or unicode.is_digit(c))
  starts_sentence(text_before) and not (follows_words and is_alone_in_brackets(cells, at))
}

// What the rules say that a citation prints, from its own source and its own pages.
spec fn Printer.citation_gist(self, index: Size, at: Size, citation: Citation) -> [u8] {
  require index < @footnotes().size, at < @footnotes()[index].note.cells.size

  Citation { source: id, pages } = citation
  if @mentions.is_repeat(index, at, id) {
    return if @mentions.has_same_pages(index, at, citation) {
      "ibid"
    } else {
      "ibid" + gist_of(pages)
    }
  }

  // A spec needs a value even for a call that panics, though then nothing is printed.
  if not @library.get(id) returns _ { return [] }
  source = @library.get(id)
  if @mentions.is_first_mention(index, at, id) {
    if not chicago.full_citation(source, pages) returns _ { return [] }
    chicago.full_citation(source, pages).gist()
  } else {
    if not chicago.short_citation(source, pages, @twins.kept(id)) returns _ { return [] }
    chicago.short_citation(source, pages, @twins.kept(id)).gist()
  }
}

// What they say that the first `count` cells of a note print.
spec fn Printer.cells_gist(self, index: Size, count: Int) -> [u8] {
  if index >= @footnotes().size or not 0 < count <= @footnotes()[index].note.cells.size {
    return []
  }

  @cells_gist(index, count - 1) + match @footnotes()[index].note.cells[count - 1] {
    :letter(c, _) => gist_of("{c}")
    :line_break(_) => []
    :embedded(citation) => @citation_gist(index, count - 1, citation)
  }
}

pub spec fn Printer.note_gist(self, index: Size) -> [u8] {
  if index >= @footnotes().size { return [] }
  @cells_gist(index, @footnotes()[index].note.cells.size)
}

fn Printer.citation(self, index: Size, at: Size, citation: Citation, before: Phrase) -> Phrase {
  claim result.gist() == @citation_gist(index, at, citation)

  source = @library.get(citation.source)
  cells = @mentions.footnotes[index].note.cells
  match @mentions.form(index, at, citation) {
    :full => chicago.full_citation(source, citation.pages)
    :short => chicago.short_citation(source, citation.pages, @twins.kept(citation.source))
    :ibid => chicago.ibid_citation(citation.pages, needs_capital(cells, at, before.text()))
    :ibid_alone => chicago.ibid_citation("", needs_capital(cells, at, before.text()))
  }
}

fn follows_citation(cells: [NoteCell], at: Size) -> Bool {
  at > 0 and cells[at - 1] is :embedded(_)
}

// Words the first `count` cells of the note at `index`.
fn Printer.cells(self, index: Size, count: Size) -> Phrase {
  claim result.gist() == @cells_gist(index, count)

  cells = @mentions.footnotes[index].note.cells[..count]
  var phrase = Phrase {}
  for at, cell in cells {
    match cell {
      :letter(c, is_italic) if c is '.' | ',' and follows_citation(cells, at) =>
        phrase.punctuate("{c}", at, is_italic)
      :letter(c, is_italic) => phrase.add("{c}", is_italic, at)
      :line_break(_) => phrase.add("\n", at: at)
      :embedded(citation) => {
        // Two citations with nothing between them would run together.
        if follows_citation(cells, at) { phrase.add("; ", at: at - 1) }
        cited = @citation(index, at, citation, phrase)
        phrase.append(cited, at)
      }
    }
  }

  phrase
}

// Returns the note at `index` as it's shown while it's being written.
pub fn Printer.draft(self, index: Size) -> Phrase {
  claim result.gist() == @note_gist(index)

  @cells(index, @mentions.footnotes[index].note.cells.size)
}

// Returns the finished note, which gets a full stop if it ends in a citation.
pub fn Printer.note(self, index: Size) -> Phrase {
  claim result.gist() == @note_gist(index)

  cells = @mentions.footnotes[index].note.cells
  last = cells.find_last_where(cell => not prose.is_space(cell)) else {
    proof spaces_print_nothing(self, index, 0, cells.size)
    return Phrase {}
  }

  proof spaces_print_nothing(self, index, last + 1, cells.size)
  var phrase = @cells(index, last + 1)
  if cells[last] is :embedded(_) { phrase.punctuate(".", last) }
  phrase
}
