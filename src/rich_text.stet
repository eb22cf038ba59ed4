// Prints a manuscript as FILE.rtf.
part of export

fn rtf_escaped(text: Str) -> Text {
  var units = List<u16>(), escaped = ""
  units.extend_utf16(controls_as_spaces(text))
  for unit in units {
    match u8.of(unit) {
      some(byte) if byte is '\\' | '{' | '}' => escaped.add("\\{Char(byte)}")
      some(byte) if byte is ' '..='~' => escaped.push_char(Char(byte))
      // RTF takes a signed number, and then a stand-in for readers that lack the character.
      else => escaped.add("\\u{i16.wrap(unit)}?")
    }
  }

  escaped
}

fn rtf_words(text: Str, is_italic: Bool) -> Text {
  if is_italic { `{\i ` + rtf_escaped(text) + `}` } else { rtf_escaped(text) }
}

// Each letter that's typed in a note is a span of its own, so spans are put together first.
fn rtf_phrase(phrase: Phrase) -> Text {
  runs = phrase.spans.chunks_by(span => span.is_italic)
  runs.map(spans => rtf_words(Phrase { spans }.text(), spans[0].is_italic)).join("")
}

// Lengths are in twentieths of a point, so 720 is half an inch. \sl480 is double spacing, and
// \keepn keeps a paragraph on the page of the next.
fn rtf_format(paragraph: Paragraph) -> Str {
  match paragraph.style {
    :ordinary if paragraph.follows_quotation => `\sl480\slmult1`
    :ordinary => `\fi720\sl480\slmult1`
    :quotation => `\li720\sl240\slmult1\sa240`
    :heading => `\ql\keepn\outlinelevel0\sl480\slmult1\b`
    :title => `\qc\keepn\sl480\slmult1\b`
  }
}

const rtf_opening = `{\rtf1\ansi\deff0\uc1{\fonttbl{\f0\froman Times New Roman;}}\ftnbj`
const rtf_page_numbers = `{\header\pard\plain\fs24\qr\chpgn\par}`

// Rich Text Format, for a word processor. It's double-spaced, and the notes are real footnotes,
// which the word processor numbers and sets at the foot of each page.
pub fn rich_text(paper: Essay) -> Text {
  manuscript = Manuscript(paper)
  var lines: List<Text> = [rtf_opening + rtf_page_numbers]
  for paragraph in manuscript.paragraphs {
    pieces = paragraph.pieces
    var line = `\pard\plain\fs24` + rtf_format(paragraph) + " "
    for index, piece in pieces {
      match piece {
        :words(text, is_italic) => line.add(rtf_words(text, is_italic))
        :note(_, note) => {
          // Without a comma, notes 1 and 2 side by side would read as 12.
          if index > 0 and pieces[index - 1] is :note(_, _) { line.add(`{\super ,}`) }
          line.add(
            `{\super\chftn}{\footnote\pard\plain\fs20{\super\chftn} ` + rtf_phrase(note) + `}`
          )
        }
      }
    }

    lines.push(line + `\par`)
  }

  if not manuscript.bibliography.is_empty() {
    lines.push(`\pard\plain\fs24\pagebb\qc\sa240{\b Bibliography}\par`)
  }

  for entry in manuscript.bibliography {
    lines.push(`\pard\plain\fs24\li720\fi-720\sa240 ` + rtf_phrase(entry) + `\par`)
  }

  lines.join("\n") + "}\n"
}
