// Text with italics, which the screen and each kind of export show in their own way.

pub data Span {
  text: Text,
  is_italic: Bool = false,
  // The position of the note's cell that this text stands for, so that the cursor can find it.
  at: Size = 0,
  // How many ’ before a final ” close quotations. The text can't tell them from apostrophes.
  inner_quotes: Size = 0,
}

pub data Phrase { spans: List<Span> = [] }

// A text's digits and English letters, in lower case. Claims about wording compare these, since
// punctuation and capitals are adjusted to suit what's around them.
pub spec fn gist_of(text: [u8]) -> [u8] {
  text.filter(byte => byte is 'a'..='z' | 'A'..='Z' | '0'..='9').map(byte => byte.lower_ascii())
}

pub spec fn Phrase.gist(self) -> [u8] { @spans.flat_map(span => gist_of(span.text)) }

pub spec fn Phrase.bytes(self) -> [u8] { @spans.flat_map(span => span.text.bytes) }

pub fn Phrase.add(
  edit self,
  text: Str,
  is_italic: Bool = false,
  at: Size = 0,
  inner_quotes: Size = 0,
) {
  claim @gist() == (old self).gist() + gist_of(text)
  claim @bytes() == (old self).bytes() + text

  if not text.is_empty() { @spans.push(Span { text, is_italic, at, inner_quotes }) }
}

// Adds all of another phrase, to stand for the one cell at `at`.
pub fn Phrase.append(edit self, other: Phrase, at: Size) {
  claim @gist() == (old self).gist() + other.gist()

  for span in other.spans { @add(span.text, span.is_italic, at, span.inner_quotes) }
}

pub fn Phrase.text(self) -> Text {
  claim result == @bytes() and gist_of(result) == @gist()

  @spans.map(span => span.text[..]).join("")
}

// Adds a comma or a full stop as Chicago sets them: inside closing quotation marks, and with no
// full stop after another one, or after a question or exclamation mark. The mark that's kept moves
// into the new span, so that a full stop that was typed always shows something.
pub fn Phrase.punctuate(edit self, mark: Str, at: Size = 0, is_italic: Bool = false) {
  claim @gist() == (old self).gist() + gist_of(mark)

  var last = @spans.pop() else return @add(mark, is_italic, at)
  spec whole = last.text
  prove (old self).gist() == @gist() + gist_of(whole)
  quotes = "’".repeat(last.inner_quotes) + "”"
  closing_quote = if last.text.ends_with(quotes) { quotes[..] } else { "" }
  last.text.truncate(last.text.size - closing_quote.size)
  prove gist_of(closing_quote).is_empty()

  kept = [".", "?", "!"].first_where(stop => mark == "." and last.text.ends_with(stop))
  if kept is not none { last.text.truncate(last.text.size - 1) }
  prove gist_of(kept else "").is_empty()
  prove gist_of(last.text) == gist_of(whole)
  @add(last.text, last.is_italic, last.at)
  if is_italic and kept is none {
    @add(mark, is_italic, at)
    return @add(closing_quote, at: at, inner_quotes: last.inner_quotes)
  }

  @add(
    "{kept else mark}{closing_quote}",
    last.is_italic and kept is not none,
    at,
    last.inner_quotes,
  )
}

// Starts the next part of a citation with a comma or a full stop, unless it's the first part.
pub fn Phrase.separate(edit self, mark: Str) {
  if @spans.is_empty() { return }
  @punctuate(mark)
  @add(" ")
}

// Adds a part of a citation, unless the student left it blank.
pub fn Phrase.add_part(edit self, mark: Str, text: Str, is_italic: Bool = false) {
  if text.is_empty() { return }
  @separate(mark)
  @add(text, is_italic)
}
