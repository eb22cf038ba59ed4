// Decides whether each citation prints in full, shortened or as "ibid."
import ./essay { BodyCell, Citation, Footnote, NoteCell, cites }
import ./sources { SourceId }

// `ibid_alone` leaves out the pages, because they're the same as last time.
pub type Form = full | short | ibid | ibid_alone

spec fn cites_another(cells: [NoteCell], id: SourceId) -> Bool {
  any cell in cells { cell is :embedded(citation) and citation.source != id }
}

// Each source in these cells is recorded as first cited at `index` or before.
spec fn is_recorded(cells: [NoteCell], index: Int, first_notes: Map<SourceId, Size>) -> Bool {
  every cell in cells {
    if cell is :embedded(citation) {
      first_notes.get(citation.source) is some(first) and first <= index
    }
  }
}

// An essay's footnotes, with the index of the first one that cites each source.
pub type Mentions { pub readonly footnotes: List<Footnote>, first_notes: Map<SourceId, Size> }
  claim every index, footnote in @footnotes { footnote.number == index + 1 }
  claim every id, first in @first_notes {
    first < @footnotes.size and cites(@footnotes[first].note.cells, id)
  }
  claim every index, footnote in @footnotes {
    is_recorded(footnote.note.cells, index, @first_notes)
  }

pub fn Mentions.new(body: [BodyCell]) -> Mentions {
  claim result.footnotes == essay.footnotes(body)

  footnotes = essay.footnotes(body)
  var first_notes = Map<SourceId, Size>()
  for index, footnote in footnotes {
    for at, cell in footnote.note.cells {
      invariant every id, first in first_notes {
        first <= index and cites(footnotes[first].note.cells, id)
      }

      invariant every earlier in 0..index {
        is_recorded(footnotes[earlier].note.cells, earlier, first_notes)
      }

      invariant is_recorded(footnote.note.cells[..at], index, first_notes)

      if cell is :embedded(citation) and not first_notes.has(citation.source) {
        first_notes[citation.source] = index
      }
    }
  }

  Mentions { footnotes, first_notes }
}

pub fn Mentions.cited(self) -> List<SourceId> { @first_notes.keys() }

pub spec fn Mentions.is_first_mention(self, index: Size, at: Size, id: SourceId) -> Bool {
  not cites(@footnotes[index].note.cells[..at], id)
    and every earlier in 0..index { not cites(@footnotes[earlier].note.cells, id) }
}

// The previous note cites that same source and no other, and no other has come between them in
// this note.
pub spec fn Mentions.is_repeat(self, index: Size, at: Size, id: SourceId) -> Bool {
  index > 0
    and cites(@footnotes[index - 1].note.cells, id)
    and not cites_another(@footnotes[index - 1].note.cells, id)
    and not cites_another(@footnotes[index].note.cells[..at], id)
}

// Whichever citation in this note or the last a reader looks back to, it's the same as this one.
pub spec fn Mentions.has_same_pages(self, index: Size, at: Size, citation: Citation) -> Bool {
  index > 0
    and every cell in @footnotes[index - 1].note.cells + @footnotes[index].note.cells[..at] {
      if cell is :embedded(earlier) { earlier == citation }
    }
}

// Returns the form of `citation`, which is at position `at` in the footnote at `index`.
pub fn Mentions.form(self, index: Size, at: Size, citation: Citation) -> Form {
  require index < @footnotes.size, at < @footnotes[index].note.cells.size
  require @footnotes[index].note.cells[at] == :embedded(citation)

  spec id = citation.source
  claim (result is :full) == @is_first_mention(index, at, id)
  claim (result is :ibid | :ibid_alone) == @is_repeat(index, at, id)

  // The harm: pages that the student gave are never left out if that would mean other ones.
  claim if result is :ibid_alone { @has_same_pages(index, at, citation) }
  claim if result is :ibid { not @has_same_pages(index, at, citation) }

  source = citation.source
  earlier = essay.citations(@footnotes[index].note.cells[..at])
  if @first_notes.get(source) == index and not earlier.any(other => other.source == source) {
    return :full
  }

  if index == 0 { return :short }
  previous = essay.citations(@footnotes[index - 1].note.cells)
  recent = previous + earlier
  if previous.is_empty() or recent.any(other => other.source != source) { return :short }
  if recent.all(other => other.pages == citation.pages) { :ibid_alone } else { :ibid }
}
