import ./export
import ./samples { notation_of, sample_essay }

test "an essay reads back as it was written" {
  paper = sample_essay(each("", "\n", "\nA “b”[See <b1–2>; <a>.][]\n\né😀[x]\n"))
  expect decode(encode(paper)) == paper
}

type Part =
  | words(Text, is_italic: Bool)
  | line_break(ParagraphStyle)
  | note(Text, italic: Text, cited: List<(Bool, Text)>)

test "any essay reads back" (
  parts: List<Part>,
  last_style: ParagraphStyle,
  first: Source,
  second: Source,
) {
  var library = Library.new(), body = List<BodyCell>()
  ids = [library.add(first), library.add(second)]
  for part in parts {
    match part {
      :words(text, is_italic) => body.append(prose.from_text(text, is_italic: is_italic))
      :line_break(style) => body.push(:line_break(style))
      :note(text, italic, cited) => {
        var cells: List<NoteCell> = prose.from_text(text)
        cells.append(prose.from_text(italic, is_italic: true))
        for (is_first, pages) in cited {
          cells.push(:embedded(Citation { source: if is_first { ids[0] } else { ids[1] }, pages }))
        }

        body.push(:embedded(Frozen.of(Note { cells })))
      }
    }
  }

  body.push(:line_break(last_style))
  paper = Essay { body: Frozen.of(body), library }
  expect decode(encode(paper)) == paper
}

test "a removed source isn't saved, and the citations after it still find theirs" {
  var paper = sample_essay("A[<c1>][<b2>]")
  paper.library.remove(paper.listed_sources()[0])
  reread = decode(encode(paper))
  expect notation_of(reread.body) == "A[<b1>][<a2>]" and reread.listed_sources().size == 2
  expect export.plain_text(reread) == export.plain_text(paper)
}

test "a paragraph is saved with its style, and one without is ordinary, as in older essays" {
  saved = `{"paragraphs":[[{"style":"title"},{"text":"A"}],[{"text":"B"}]],"sources":[]}`
  expect notation_of(decode(saved).body) == "# A\nB"
  expect encode(decode(saved)) == json.pretty(saved) + "\n"
}

test "an empty file is an empty essay" { expect decode("") == Essay.new() }

test "a file with no paragraphs has an empty one to write in" {
  expect decode(`{"paragraphs":[],"sources":[]}`) == Essay.new()
}

test "a file that isn't an essay is refused" {
  expect decode(
    each("My essay", "\{}", `{"paragraphs":[],"sources":[],"more":1}`)
  ) fails json.Error { .. }
  for position in [-1, 0] {
    text = `{"paragraphs":[[{"note":[{"cite":{"source":N}}]}]],"sources":[]}`
    expect decode(text.replace("N", "{position}")) fails UnknownSource { position }
  }
}
