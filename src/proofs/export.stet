part of export

proof fn spaces_have_no_markers(body: [BodyCell], from: Int, to: Int) {
  require 0 <= from <= to <= body.size, prose.has_only_spaces(body, from, to)
  claim markers_before(body, from) == markers_before(body, to)
}

proof fn notes_join(notes: [Phrase], middle: Int, to: Int) {
  require 0 <= middle <= to <= notes.size
  claim notes_between(notes, 0, middle) + notes_between(notes, middle, to)
    == notes_between(notes, 0, to)
}

proof fn nonempty_notes_remain(body: [BodyCell]) {
  claim notes_at_markers(body.filter(cell => holds_no_empty_note(cell)))
    == nonempty(notes_at_markers(body))
}

spec fn gist_of_all(blocks: [Text]) -> [u8] { blocks.flat_map(block => gist_of(block)) }

proof fn joining_keeps_gist(blocks: [Text]) {
  claim gist_of(blocks.join("\n")) == gist_of_all(blocks)
}

proof fn trimming_keeps_gist(line: Str) { claim gist_of(line.trim_end()) == gist_of(line) }

proof fn numbered_joins(body: [BodyCell], middle: Int, to: Int) {
  require 0 <= middle <= to <= body.size
  claim numbered(body, 0, middle) + numbered(body, middle, to) == numbered(body, 0, to)
}

proof fn spaces_add_no_gist(body: [BodyCell], from: Int, to: Int) {
  require 0 <= from <= to <= body.size, prose.has_only_spaces(body, from, to)
  claim gist_of(numbered(body, 0, to)) == gist_of(numbered(body, 0, from))

  if from < to { spaces_add_no_gist(body, from, to - 1) }
}
