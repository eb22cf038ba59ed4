import ./samples { sample_essay }

// Returns the form of each citation, with a | between notes.
fn forms(notation: Str) -> Text {
  mentions = Mentions(sample_essay(notation).body)
  var notes = List<Text>()
  for index, footnote in mentions.footnotes {
    var names = List<Str>()
    for at, cell in footnote.note.cells {
      if cell is :embedded(citation) { names.push(mentions.form(index, at, citation).name) }
    }

    notes.push(names.join(" "))
  }

  notes.join("|")
}

test "a first mention is full, a repeat is ibid, and a later one is short" {
  expect forms("[<a1>][<a2>][<a2>][<b>][<a2>]") == "full|ibid|ibid_alone|full|short"
}

test "there's no ibid after a note that cites two sources, or none" {
  expect forms(each("[<a><b>][<a>]", "[<a><b>][<b>]")) == "full full|short"
  expect forms("[<a>][A remark.][<a>]") == "full||short"
}

test "there's no ibid after another source in the same note" {
  expect forms("[<a>][<b><a>]") == "full|full short"
  expect forms("[<a1>][<a2><b><a3>]") == "full|ibid full short"
}

test "a repeat within a note is ibid only if the previous note allows it" {
  expect forms("[<a1><a2>]") == "full short"
  expect forms("[<a1>][<a2><a1>]") == "full|ibid ibid"
}

test "ibid keeps its pages after a note that gave several" {
  expect forms("[<a1><a2>][<a2>]") == "full short|ibid"
}
