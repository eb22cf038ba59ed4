// Puts a note into words, with each citation in the form that its place in the essay calls for. The
// screen and the exports all use this, so what the student sees is what they hand in.
import unicode
import ./chicago
import ./essay { Citation, Essay, Footnote, NoteCell }
import ./mentions { Mentions }
import ./phrase { Phrase }
import ./prose
import ./sources { Library, SourceId }

// `twins` are the cited sources that a reader couldn't tell apart by their usual short forms.
pub type Printer { mentions: Mentions, library: read Library, twins: Set<SourceId> }

pub fn Printer.new(paper: Essay) -> Printer {
  mentions = Mentions(paper.body)
  var by_short_form = Map<Text, SourceId>(), twins = Set<SourceId>()
  for id in mentions.cited() {
    short_form = unicode.name_key(chicago.short_citation(paper.library.get(id), "").text())
    if by_short_form.get(short_form) is some(other) { twins.extend([id, other]) }
    by_short_form[short_form] = id
  }

  Printer { mentions, library: paper.library, twins }
}

pub fn Printer.footnotes(self) -> [Footnote] { @mentions.footnotes }

// These end in a full stop without ending a sentence.
const signals: List<Text> = ["cf.", "e.g.", "i.e.", "esp.", "viz."]

fn starts_sentence(text_before: Str) -> Bool {
  last_word = text_before.words().last() else return true
  word = unicode.trim_where(last_word, c => c is '"' | '\'' | '”' | '’' | '(' | ')').lower_ascii()
  if word.is_empty() { return text_before.words().count() == 1 }
  not signals.has(word) and [".", "?", "!"].any(stop => word.ends_with(stop))
}

fn Printer.citation(self, index: Size, at: Size, citation: Citation, before: Phrase) -> Phrase {
  source = @library.get(citation.source)
  match @mentions.form(index, at, citation) {
    :full => chicago.full_citation(source, citation.pages)
    :short => chicago.short_citation(source, citation.pages, @twins.has(citation.source))
    :ibid => chicago.ibid_citation(citation.pages, starts_sentence(before.text()))
    :ibid_alone => chicago.ibid_citation("", starts_sentence(before.text()))
  }
}

fn follows_citation(cells: [NoteCell], at: Size) -> Bool {
  at > 0 and cells[at - 1] is :embedded(_)
}

// Returns the note at `index` as it's shown while it's being written.
pub fn Printer.draft(self, index: Size) -> Phrase {
  cells = @mentions.footnotes[index].note.cells
  var phrase = Phrase {}
  for at, cell in cells {
    match cell {
      :letter(c) if c is '.' | ',' and follows_citation(cells, at) => phrase.punctuate("{c}", at)
      :letter(c) => phrase.add("{c}", at: at)
      :embedded(citation) => {
        // Two citations with nothing between them would run together.
        if follows_citation(cells, at) { phrase.add("; ", at: at - 1) }
        cited = @citation(index, at, citation, phrase)
        for span in cited.spans { phrase.add(span.text, span.is_italic, at) }
      }
    }
  }

  phrase
}

// Returns the finished note, which gets a full stop if it ends in a citation.
pub fn Printer.note(self, index: Size) -> Phrase {
  cells = @mentions.footnotes[index].note.cells
  last = cells.find_last_where(cell => not prose.is_space(cell)) else return Phrase {}
  var phrase = @draft(index)
  phrase.spans.retain(span => span.at <= last)
  if cells[last] is :embedded(_) { phrase.punctuate(".", last) }
  phrase
}
