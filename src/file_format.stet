// An essay's file is JSON, so that a student can get at their words without this program.
import json { Json }
import ./essay { BodyCell, Citation, Essay, Note, NoteCell }
import ./prose { Cell, ParagraphStyle }
import ./sources { Library, Source, SourceId }

data SavedEssay { paragraphs: List<List<SavedPiece>>, sources: List<Source> }

// A paragraph begins with its style, unless it's ordinary.
type SavedPiece = text(Text) | italic(Text) | note(List<SavedNotePiece>) | style(ParagraphStyle)
type SavedNotePiece = text(Text) | italic(Text) | cite(SavedCitation)

// `source` is a position in the file's list of sources, from 0.
data SavedCitation { source: Int, pages: Text = "" }

SavedEssay is Json { is_saved = true }

pub data UnknownSource { position: Int }

UnknownSource is Shown {
  fn text(self) -> LogLine { "a note cites source {@position}, which isn't in its list" }
}

// Turns each run of upright or italic letters into one piece, and each embedded cell into another.
fn pieces<T, P: Owned>(
  cells: [Cell<T>],
  of_text: fn(Text, Bool) -> P,
  of_embedded: fn(T) -> P,
) -> List<P> {
  var found = List<P>()
  for run in cells.chunks_by(cell => prose.is_italic_letter(cell)) {
    var at = 0
    while at < run.size {
      if run[at] is :embedded(inside) {
        found.push(of_embedded(inside))
        at += 1
      } else {
        text = prose.leading_text(run[at..])
        at += text.char_count()
        found.push(of_text(text, prose.is_italic_letter(run[0])))
      }
    }
  }

  found
}

fn saved_note(note: Note, positions: Map<SourceId, Int>) -> List<SavedNotePiece> {
  pieces(
    note.cells,
    (text, is_italic) => if is_italic { SavedNotePiece.italic(text) } else { :text(text) },
    citation => {
      source = positions.get(citation.source) else panic("a cited source is always listed")
      SavedNotePiece.cite(SavedCitation { source, pages: citation.pages })
    },
  )
}

pub fn encode(paper: Essay) -> Text {
  listed = paper.listed_sources()
  var positions = Map<SourceId, Int>()
  for position, id in listed { positions[id] = position }

  var paragraphs = List<List<SavedPiece>>(), at = 0
  while at < paper.body.size {
    paragraph = prose.paragraph_at(paper.body, at)
    var saved_pieces = pieces(
      paper.body[paragraph.from..paragraph.to],
      (text, is_italic) => if is_italic { SavedPiece.italic(text) } else { :text(text) },
      note => SavedPiece.note(saved_note(note, positions)),
    )

    style = essay.style_of(paper.body, paragraph)
    if style is not :ordinary { saved_pieces.insert(0, :style(style)) }
    paragraphs.push(saved_pieces)
    at = paragraph.to + 1
  }

  saved = SavedEssay { paragraphs, sources: listed.map(id => copy paper.library.get(id)) }
  json.pretty(json.encode(saved)) + "\n"
}

fn read_note(saved: [SavedNotePiece], ids: [SourceId]) -> Note {
  var cells = List<NoteCell>()
  for piece in saved {
    match piece {
      :text(text) => cells.append(prose.from_text(text))
      :italic(text) => cells.append(prose.from_text(text, is_italic: true))
      :cite(citation) => {
        source = ids.get(citation.source) else fail UnknownSource { position: citation.source }
        cells.push(:embedded(Citation { source, pages: citation.pages }))
      }
    }
  }

  Note { cells }
}

// An empty file is an empty essay.
pub fn decode(contents: [u8]) -> Essay {
  if contents.is_empty() { return Essay.new() }
  saved = json.decode_saved<SavedEssay>(contents)
  var library = Library.new(), body = List<BodyCell>()
  ids = saved.sources.map(source => library.add(source))
  for paragraph in saved.paragraphs {
    var style = ParagraphStyle.ordinary
    for piece in paragraph {
      match piece {
        :text(text) => body.append(prose.from_text(text))
        :italic(text) => body.append(prose.from_text(text, is_italic: true))
        :note(note) => body.push(:embedded(Frozen.of(read_note(note, ids))))
        :style(given) => style = given
      }
    }

    body.push(:line_break(style))
  }

  if saved.paragraphs.is_empty() { body.push(:line_break(:ordinary)) }
  Essay { body: Frozen.of(body), library }
}

// An empty file doesn't count here, since it has no writing to lose.
pub fn is_essay(contents: [u8]) -> Bool {
  _ = json.decode_saved<SavedEssay>(contents) catch _ { return false }
  true
}
