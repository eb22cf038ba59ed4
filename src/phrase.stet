// Text with italics, which the screen and each kind of export show in their own way.

// `at` is the position of the note's cell that this text stands for, so that the cursor can find
// it.
pub data Span { text: Text, is_italic: Bool = false, at: Size = 0 }

pub data Phrase { spans: List<Span> = [] }

pub fn Phrase.add(edit self, text: Str, is_italic: Bool = false, at: Size = 0) {
  if not text.is_empty() { @spans.push(Span { text, is_italic, at }) }
}

pub fn Phrase.text(self) -> Text { @spans.map(span => span.text[..]).join("") }

// Adds a comma or a full stop as Chicago sets them: inside a closing quotation mark, and with no
// full stop after another one, or after a question or exclamation mark. The mark that's kept moves
// into the new span, so that a full stop that was typed always shows something.
pub fn Phrase.punctuate(edit self, mark: Str, at: Size = 0) {
  var last = @spans.pop() else return @add(mark, at: at)
  closing_quote = if last.text.ends_with("”") { "”" } else { "" }
  last.text.truncate(last.text.size - closing_quote.size)

  kept = [".", "?", "!"].first_where(stop => mark == "." and last.text.ends_with(stop))
  if kept is not none { _ = last.text.pop() }
  @add(last.text, last.is_italic, last.at)
  @add("{kept else mark}{closing_quote}", last.is_italic and kept is not none, at)
}

// Starts the next part of a citation with a comma or a full stop, unless it's the first part.
pub fn Phrase.separate(edit self, mark: Str) {
  if @spans.is_empty() { return }
  @punctuate(mark)
  @add(" ")
}

// Adds a part of a citation, unless the student left it blank.
pub fn Phrase.add_part(edit self, mark: Str, text: Str, is_italic: Bool = false) {
  if text.is_empty() { return }
  @separate(mark)
  @add(text, is_italic)
}
