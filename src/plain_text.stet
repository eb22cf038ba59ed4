// Prints a manuscript as FILE.txt.
part of export

import unicode

fn plain_line(pieces: [Piece]) -> Text {
  claim result == marked(pieces)

  var line = ""
  for piece in pieces {
    match piece {
      :words(text, _) => line.add(text)
      :note(number, _) => line.add("[{number}]")
    }
  }

  line
}

fn underlined(line: Str, mark: Str) -> Text {
  claim if gist_of(mark).is_empty() { gist_of(result) == gist_of(line) }

  "{line}\n{mark.repeat(unicode.grapheme_count(line))}\n"
}

fn plain_paragraph(paragraph: Paragraph) -> Text {
  claim gist_of(result) == gist_of(marked(paragraph.pieces))
  claim if paragraph.style is :ordinary {
    result == controls_as_spaces(plain_line(paragraph.pieces)) + "\n"
  }

  // So an ordinary paragraph prints exactly, tabs included, unless it has other control characters.
  claim if paragraph.style is :ordinary and is_clean(plain_line(paragraph.pieces)) {
    result == marked(paragraph.pieces) + "\n"
  }

  line = controls_as_spaces(plain_line(paragraph.pieces))
  match paragraph.style {
    :ordinary => "{line}\n"
    :quotation => "    {line}\n"
    :heading => underlined(line, "-")
    :title => underlined(line, "=")
  }
}

// Each note comes just after its number.
spec fn listed(notes: [(Int, [u8])]) -> [u8] {
  notes.flat_map(((number, gist)) => gist_of(signed_decimal(number)) + gist)
}

fn plain_note(number: Int, note: Phrase) -> Text {
  claim gist_of(result) == listed([(number, note.gist())])

  line = "{number}. {controls_as_spaces(note.text())}"
  proof trimming_keeps_gist(line)
  "{line.trim_end()}\n"
}

fn plain_notes(pieces: [Piece]) -> Text {
  claim gist_of(result) == listed(notes_in(pieces))
  claim result.is_empty() == notes_in(pieces).is_empty()

  var lines = ""
  for at, piece in pieces {
    invariant lines.is_empty() == notes_in(pieces[..at]).is_empty()

    if piece is :note(number, note) { lines.add(plain_note(number, note)) }
  }

  lines
}

// Each paragraph, note and entry is one line, and the notes come after the essay.
pub fn plain_text(paper: Essay) -> Text {
  spec body = without_empty_notes(paper)
  spec all_notes = notes_by_rule(Printer(paper), markers_before(paper.body, paper.body.size))

  // But for empty notes, it has the whole essay and then all of its notes. Only a bibliography
  // follows.
  claim gist_of(result)
    == gist_of(numbered(body, 0, body.size))
      + (if all_notes.is_empty() { [] } else { "notes" + listed(all_notes) })
      + (if paper.bibliography().is_empty() {
        []
      } else {
        "bibliography" + Manuscript(paper).bibliography.flat_map(entry => entry.gist())
      })

  manuscript = Manuscript(paper)
  spec ranges = prose.paragraphs(body)
  var blocks = List<Text>(), notes = ""
  for index, paragraph in manuscript.paragraphs {
    invariant gist_of_all(blocks) == gist_of(numbered(body, 0, prose.end_of(ranges[..index])))
    invariant gist_of(notes)
      == listed(manuscript.paragraphs[..index].flat_map(done => notes_in(done.pieces)))
    invariant notes.is_empty()
      == manuscript.paragraphs[..index].flat_map(done => notes_in(done.pieces)).is_empty()

    proof spaces_add_no_gist(body, prose.end_of(ranges[..index]), ranges[index].from)
    proof numbered_joins(body, ranges[index].from, ranges[index].to)
    blocks.push(plain_paragraph(paragraph))
    notes.add(plain_notes(paragraph.pieces))
  }

  proof spaces_add_no_gist(body, prose.end_of(ranges), body.size)
  add_section(edit blocks, "Notes", notes)
  add_section(edit blocks, "Bibliography", plain_entries(manuscript.bibliography))
  prove gist_of("Notes") == "notes" and gist_of("Bibliography") == "bibliography"
  proof joining_keeps_gist(blocks)
  blocks.join("\n")
}

fn plain_entries(entries: [Phrase]) -> Text {
  claim gist_of(result) == entries.flat_map(entry => entry.gist())
  claim result.is_empty() == entries.is_empty()

  var lines = ""
  for entry in entries { lines.add("{controls_as_spaces(entry.text())}\n") }

  lines
}

// There's no heading with nothing under it.
fn add_section(edit blocks: List<Text>, heading: Str, lines: Str) {
  claim gist_of_all(blocks)
    == gist_of_all(old blocks)
      + if lines.is_empty() { [] } else { gist_of(heading) + gist_of(lines) }

  if not lines.is_empty() { blocks.push("{heading}\n\n{lines}") }
}
