// The finished essay, with its numbered notes and its bibliography. A manuscript has what's to be
// printed, and plain_text and rich_text each print one in their own format.
part manuscript, plain_text, rich_text, proofs/export

import ./phrase { Phrase, gist_of }
import ./prose { ParagraphStyle, Range }

// Whether the text has no control character, or none but tabs.
spec fn is_clean(text: Str) -> Bool {
  not text.chars.any(c => c is '\u{0}'..='\u{8}' | '\u{a}'..='\u{1f}' | '\u{7f}'..='\u{9f}')
}

// Typing drops control characters, but a file that was edited by hand can have them anywhere.
fn controls_as_spaces(text: Str) -> Text {
  claim gist_of(result) == gist_of(text)
  claim if is_clean(text) { result == text }

  var printed = ""
  for c in text.chars {
    invariant gist_of(printed) + gist_of(_rest) == gist_of(text)
    invariant if is_clean(text) { printed + _rest == text and is_clean(_rest) }

    printed.push_char(if prose.is_control(c) and c != '\t' { ' ' } else { c })
  }

  printed
}
