import ./samples { sample_essay }

test "notes are numbered in reading order" {
  found = footnotes(sample_essay("A[x][]\nB[y]").body)
  expect found.map(footnote => (footnote.number, footnote.at)) == [(1, 1), (2, 2), (3, 5)]
  expect found.map(footnote => prose.leading_text(footnote.note.cells)) == ["x", "", "y"]
}

test "the bibliography has only the cited sources, once each and by surname" {
  sample = sample_essay("A[<b>; <a>] B[<b3>]")
  expect sample.bibliography().map(id => copy sample.library.get(id))
    == [samples.hill, samples.thompson]
  expect sample_essay("No citations.[None]").bibliography().is_empty()
}
