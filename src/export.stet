// The finished essay, with its numbered notes and its bibliography.
import ./chicago
import ./essay { Essay }
import ./phrase { Phrase }
import ./printer { Printer }
import ./prose

type Piece = words(Text) | note(number: Int, Phrase)

// What both formats print.
type Manuscript { paragraphs: List<List<Piece>>, bibliography: List<Phrase> }

fn Manuscript.new(paper: Essay) -> Manuscript {
  printer = Printer(paper)
  var paragraphs = List<List<Piece>>(), next_note = 0
  for paragraph in prose.paragraphs(paper.body) {
    var pieces = List<Piece>(), at = paragraph.from
    while printer.footnotes().get(next_note) is some(footnote) and footnote.at < paragraph.to {
      if at < footnote.at {
        pieces.push(:words(prose.leading_text(paper.body[at..footnote.at])))
      }

      pieces.push(:note(footnote.number, printer.note(next_note)))
      at = footnote.at + 1
      next_note += 1
    }

    if at < paragraph.to {
      pieces.push(:words(prose.leading_text(paper.body[at..paragraph.to])))
    }

    paragraphs.push(pieces)
  }

  bibliography = paper.bibliography().map(id => chicago.bibliography_entry(paper.library.get(id)))
  Manuscript { paragraphs, bibliography }
}

// Each paragraph, note and entry is one line, and the notes come after the essay.
pub fn plain_text(paper: Essay) -> Text {
  manuscript = Manuscript(paper)
  var blocks = List<Text>(), notes = ""
  for pieces in manuscript.paragraphs {
    var line = ""
    for piece in pieces {
      match piece {
        :words(text) => line.add(text)
        :note(number, note) => {
          line.add("[{number}]")
          notes.add("{"{number}. {note.text()}".trim_end()}\n")
        }
      }
    }

    blocks.push("{line}\n")
  }

  if not notes.is_empty() { blocks.push("Notes\n\n{notes}") }
  entries = manuscript.bibliography.map(entry => "{entry.text()}\n").join("")
  if not entries.is_empty() { blocks.push("Bibliography\n\n{entries}") }
  blocks.join("\n")
}

fn rtf_escaped(text: Str) -> Text {
  var units = List<u16>(), escaped = ""
  units.extend_utf16(text)
  for unit in units {
    match u8.of(unit) {
      some(byte) if byte is '\\' | '{' | '}' => escaped.add("\\{Char(byte)}")
      some(byte) if byte is ' '..='~' => escaped.push_char(Char(byte))
      // RTF takes a signed number, and then a stand-in for readers that lack the character.
      else => escaped.add("\\u{i16.wrap(unit)}?")
    }
  }

  escaped
}

fn rtf_phrase(phrase: Phrase) -> Text {
  var text = ""
  for span in phrase.spans {
    escaped = rtf_escaped(span.text)
    text.add(if span.is_italic { `{\i ` + escaped + `}` } else { escaped })
  }

  text
}

// Rich Text Format, for a word processor. It's double-spaced, and the notes are real footnotes,
// which the word processor numbers and sets at the foot of each page.
pub fn rich_text(paper: Essay) -> Text {
  manuscript = Manuscript(paper)
  var lines: List<Text> = [`{\rtf1\ansi\deff0\uc1{\fonttbl{\f0\froman Times New Roman;}}\ftnbj`]
  for pieces in manuscript.paragraphs {
    var line = `\pard\plain\fs24\fi720\sl480\slmult1 ` + ""
    for index, piece in pieces {
      match piece {
        :words(text) => line.add(rtf_escaped(text))
        :note(_, note) => {
          // Without a comma, notes 1 and 2 side by side would read as 12.
          if index > 0 and pieces[index - 1] is :note(_, _) { line.add(`{\super ,}`) }
          line.add(
            `{\super\chftn}{\footnote\pard\plain\fs20{\super\chftn} ` + rtf_phrase(note) + `}`
          )
        }
      }
    }

    lines.push(line + `\par`)
  }

  if not manuscript.bibliography.is_empty() {
    lines.push(`\pard\plain\fs24\pagebb\qc\sa240{\b Bibliography}\par`)
  }

  for entry in manuscript.bibliography {
    lines.push(`\pard\plain\fs24\li720\fi-720\sa240 ` + rtf_phrase(entry) + `\par`)
  }

  lines.join("\n") + "}\n"
}
