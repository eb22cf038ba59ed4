// Builds essays for tests from a short notation. In "Text.[See <a12>.] More", the brackets hold a
// note, and <a12> cites page 12 of the first source below. A paragraph that begins with "# " is a
// title, with "## " a heading, and with "> " a quotation. Italics are between underscores.
import ./essay { BodyCell, Citation, Essay, Note, NoteCell }
import ./file_format
import ./prose { Cell, ParagraphStyle }
import ./sources { Library, Source, SourceId }

pub const hill = Source {
  authors: "Christopher Hill",
  title: "The World Turned Upside Down: Radical Ideas",
  place: "London",
  publisher: "Temple Smith",
  date: "1972",
}

pub const thompson = Source {
  kind: :article,
  authors: "Thompson, E. P.",
  title: "The Moral Economy",
  found_in: "Past & Present",
  volume: "50",
  date: "1971",
  pages: "76–136",
}

pub const carr = Source { authors: "E. H. Carr", title: "What Is History?", date: "1961" }

table prefix(style: ParagraphStyle) -> Str {
  :ordinary  => ""
  :quotation => "> "
  :heading   => "## "
  :title     => "# "
}

fn sample_text<T: Owned>(notation: Str) -> List<Cell<T>> {
  var cells = List<Cell<T>>()
  for index, text in notation.split('_').list() {
    cells.append(prose.from_text(text, is_italic: index % 2 == 1))
  }

  cells
}

pub fn sample_essay(notation: Str, list: [Source] = [hill, thompson, carr]) -> Essay {
  var library = Library.new(), body = List<BodyCell>()
  ids = list.map(source => library.add(source))
  for line in notation.split('\n') {
    style = ParagraphStyle.all.last_where(other => line.starts_with(prefix(other)))
      else panic("an ordinary paragraph needs no prefix")
    for part in line.trim_prefix(prefix(style)).split(']') {
      (text, note) = part.cut('[')
      body.append(sample_text(text))
      if note is some(inside) { body.push(:embedded(Frozen.of(sample_note(inside, ids)))) }
    }

    body.push(:line_break(style))
  }

  Essay { body: Frozen.of(body), library }
}

// Returns what that essay's file contains.
pub fn sample_file(notation: Str) -> Text { file_format.encode(sample_essay(notation)) }

fn sample_note(notation: Str, ids: [SourceId]) -> Note {
  var cells = List<NoteCell>()
  for part in notation.split('>') {
    (text, citation) = part.cut('<')
    cells.append(sample_text(text))
    if citation is some(inside) {
      cells.push(:embedded(Citation { source: ids[Int(inside[0] - 'a')], pages: inside[1..] }))
    }
  }

  Note { cells }
}

pub fn notation_of(body: [BodyCell]) -> Text {
  var lines = List<Text>(), text = ""
  for cell in body {
    match cell {
      :letter(c, is_italic) => text.add(if is_italic { "_{c}_" } else { "{c}" })
      :embedded(note) => text.add("[{note_notation(note)}]")
      :line_break(style) => lines.push(prefix(style) + replace(edit text, ""))
    }
  }

  lines.join("\n").replace("__", "")
}

fn note_notation(note: Note) -> Text {
  var text = ""
  for cell in note.cells {
    match cell {
      :letter(c, is_italic) => text.add(if is_italic { "_{c}_" } else { "{c}" })
      :line_break(_) => text.push('\n')
      :embedded(cited) => text.add("<{Char('a' + u8(Int(cited.source)))}{cited.pages}>")
    }
  }

  text
}

pub const example: [u8] = embed "../examples/riots.essay"

// An essay with a paragraph of each style, which cites these books.
pub const bread = """
  # Bread
  He wrote:
  > Riots had rules.[<a12>]
  So they did.
  ## Crowds[<a13>]
  Rudé agreed.[<b5>]
  """

pub const bread_sources: List<Source> = [
  Source {
    authors: "E. P. Thompson",
    title: "The Making of the English Working Class",
    short_title: "Making",
    place: "London",
    publisher: "Gollancz",
    date: "1963",
  },
  Source {
    authors: "George Rudé",
    title: "The Crowd in History",
    place: "New York",
    publisher: "Wiley",
    date: "1964",
  },
]
