// The finished essay, with its numbered notes and its bibliography. A manuscript has what's to be
// printed, and plain_text and rich_text each print one in their own format.
part manuscript, plain_text, rich_text, proofs/export

import ./phrase { Phrase, gist_of }
import ./prose { ParagraphStyle, Range }

// Typing drops control characters, but a file that was edited by hand can have them anywhere.
fn controls_as_spaces(text: Str) -> Text {
  claim gist_of(result) == gist_of(text)
  claim if not text.chars.any(prose.is_control) { result == text }

  var printed = ""
  for c in text.chars {
    invariant gist_of(printed) + gist_of(_rest) == gist_of(text)
    invariant if not text.chars.any(prose.is_control) {
      printed + _rest == text and not _rest.chars.any(prose.is_control)
    }

    printed.push_char(if prose.is_control(c) and c != '\t' { ' ' } else { c })
  }

  printed
}
