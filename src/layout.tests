import ./samples { sample_essay }

fn rows_of(notation: Str, width: Size, cursor: Size = 0, reach: Size = 99) -> List<Row> {
  body = sample_essay(notation).body
  essay_rows(body, essay.footnotes(body), cursor, reach, width)
}

fn lines(rows: [Row]) -> List<Text> {
  rows.map(
    row => " ".repeat(row.indent) + row.glyphs.map(glyph => glyph.text[..]).join("").trim_end()
  )
}

test "a paragraph is indented and wraps at spaces, and a marker stays with its word" {
  expect lines(rows_of("One two three.[x][y] Four\nFive", 14))
    == ["    One two", "three.[1][2]", "Four", "    Five"]
}

test "a word that's too long is split" {
  expect lines(rows_of("abcdefghijkl", 9)) == ["    abcd", "efghijkl"]
  expect lines(rows_of("歴史の本です", 9)) == ["    歴史", "の本です"]
}

test "only the paragraphs near the cursor are laid out, and their markers keep their numbers" {
  expect lines(rows_of("a[]\nb[]\nc[]\nd\ne", 20, cursor: 6, reach: 1))
    == ["    b[2]", "    c[3]", "    d"]
}

test "a position and its place on the screen lead to each other" {
  rows = rows_of("e\u{301}歴[x] two\n", 12)
  for (at, row, column) in [(0, 0, 4), (2, 0, 5), (3, 0, 7), (4, 0, 10), (8, 1, 3), (9, 2, 4)] {
    expect locate(rows, at) == (row, column)
    expect rows[row].position_at(column, each(true, false)) == at
  }

  expect rows[0].position_at(0, false) == 0 and rows[1].position_at(99, false) == 8
  expect rows[0].position_at(8, true) == 3 and rows[0].position_at(8, false) == 4
}

test "wrapping loses nothing, and a row fits unless it's one glyph" (text: Text, width: u8) {
  var phrase = Phrase {}
  phrase.add(text)
  rows = note_rows(phrase, 1, width)
  expect rows.flat_map(row => row.glyphs.map(glyph => glyph.text)).join("") == "{text} "
  expect rows.all(row => row.glyphs.size == 1 or row.glyphs.sum(glyph => glyph.width) <= width)
}

test "a title is centered, a heading is flush left, and all of a quotation is set in" {
  expect lines(rows_of("# Bread and the crowd\n## Rules\n> Riots had rules.", 18))
    == ["  Bread and the", "      crowd", "Rules", "        Riots had", "        rules."]
}

test "an ordinary paragraph isn't indented after a quotation, ignoring blank ones" {
  expect lines(rows_of("> a\n{each("", "\n", "##  \n\n")}b\nc", 20)).last_items(2) == ["b", "    c"]
  expect lines(rows_of(each("a\n>  \nb", "> a\n## h\nb"), 20)).last() == "    b"
  expect lines(rows_of("> a\n\n\nb", 20, cursor: 4, reach: 0)) == ["b"]
}
