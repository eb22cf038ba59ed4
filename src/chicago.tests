import ./samples { carr, hill, thompson }

// Shows italics between asterisks.
fn marked(phrase: Phrase) -> Text {
  parts = phrase.spans.map(span => if span.is_italic { "*{span.text}*" } else { span.text })
  parts.join("").replace("**", "")
}

// Returns the full form, the short form and the entry in the bibliography.
fn wordings(source: Source, pages: Str) -> List<Text> {
  [
    marked(full_citation(source, pages)),
    marked(short_citation(source, pages)),
    marked(bibliography_entry(source)),
  ]
}

test "a book" {
  expect wordings(hill, "12") == [
    "Christopher Hill, *The World Turned Upside Down: Radical Ideas* (London: Temple Smith, 1972), 12",
    "Hill, *World Turned Upside Down*, 12",
    "Hill, Christopher. *The World Turned Upside Down: Radical Ideas*. London: Temple Smith, 1972.",
  ]
}

test "an article" {
  expect wordings(thompson, "79") == [
    "E. P. Thompson, “The Moral Economy,” *Past & Present* 50 (1971): 79",
    "Thompson, “Moral Economy,” 79",
    "Thompson, E. P. “The Moral Economy.” *Past & Present* 50 (1971): 76–136.",
  ]
}

test "a chapter" {
  chapter = Source {
    kind: :chapter,
    authors: "Ann Ash; Bo Birch",
    title: "Bread",
    found_in: "Riots",
    editors: "Cy Cole",
    pages: "1–20",
    place: "Leeds",
    date: "1999",
  }

  expect wordings(chapter, "4") == [
    "Ann Ash and Bo Birch, “Bread,” in *Riots*, ed. Cy Cole (Leeds, 1999), 4",
    "Ash and Birch, “Bread,” 4",
    "Ash, Ann, and Bo Birch. “Bread.” In *Riots*, edited by Cy Cole, 1–20. Leeds, 1999.",
  ]
}

test "a document with no author" {
  petition = Source { kind: :document, title: "Petition", date: "3 May 1795", found_in: "HO 42/34" }
  expect wordings(petition, "fol. 2") == [
    "“Petition,” 3 May 1795, HO 42/34, fol. 2",
    "“Petition,” fol. 2",
    "“Petition.” 3 May 1795. HO 42/34.",
  ]
}

test "a title that's a question gets no full stop" {
  expect marked(bibliography_entry(carr)) == "Carr, E. H. *What Is History?* 1961."
}

test "a note names three authors at most, and the bibliography names them all" {
  expect wordings(Source { authors: "A Ash; B Birch; C Cole", title: "T" }, "")[1]
    == "Ash, Birch, and Cole, *T*"
  expect wordings(Source { authors: "A Ash; B Birch; C Cole; D Dean", title: "T" }, "")
    == ["A Ash et al., *T*", "Ash et al., *T*", "Ash, A, B Birch, C Cole, and D Dean. *T*."]
}

test "blank fields leave no stray punctuation" {
  expect wordings(Source { title: "T" }, "") == ["*T*", "*T*", "*T*."]
  expect wordings(Source { kind: each(:chapter, :article, :document), title: "T" }, "5")
    == ["“T,” 5", "“T,” 5", "“T.”"]
}

test "the pages are always printed" (source: Source, kept: List<Detail>) {
  expect full_citation(source, "123").text().ends_with("123")
  expect short_citation(source, "123", kept).text().ends_with("123")
  expect not bibliography_entry(source).spans.is_empty()
}

test "a name that ends in a comma is kept whole, even if it has another" {
  expect wordings(Source { authors: "Smith, Elder & Co.,", title: "T" }, "")
    == ["Smith, Elder & Co., *T*", "Smith, Elder & Co., *T*", "Smith, Elder & Co. *T*."]
  expect wordings(Source { authors: "Martin Luther King, Jr.,", title: "T" }, "")[0]
    == "Martin Luther King, Jr., *T*"
}

test "a comma or a full stop goes after a German closing mark, even that of a question" {
  expect wordings(Source { kind: :document, title: "„Wer zahlt?“" }, "3")
    == ["“‚Wer zahlt?‘,” 3", "“‚Wer zahlt?‘,” 3", "“‚Wer zahlt?‘.”"]
}
