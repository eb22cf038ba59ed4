// The double quotation marks that a title can have.
//
// A straight mark doesn't show whether it opens, and the two functions below guess differently, on
// purpose. `opens_quotation` looks for pairs. It knows which quotations are open, and a mark that's
// never closed makes no pair, so it can afford to open after any punctuation. `nested` has to give
// every mark a shape, paired or not, from the character before it. After punctuation a mark usually
// closes, as in "Why?", so it only opens after a space or a bracket. The cost is that the marks in
// Bread—"Blood" are a pair, but both print as closing ones.
import unicode

// Each double mark, and the single one that stands for it inside a quotation.
table single_for(c: Char) -> Char? {
  '“'        => '‘'
  '”' or '"' => '’'
  '„'        => '‚'
  '\u{201f}' => '‛'
  else       => none
}

pub fn is_double(c: Char) -> Bool { single_for(c) is not none }

// Whether a double mark opens a quotation. `open` is the mark of the one that it's in, if any.
pub fn opens_quotation(previous: Char, mark: Char, next: Char, open: Char?) -> Bool {
  match mark {
    '„' | '\u{201f}' => true
    '“' => open != '„'
    _ if open is none => not unicode.is_letter(previous) and not previous.is_digit()
    else => mark == '"' and previous is ' ' | '(' | '[' and next != ' '
  }
}

// How a character prints inside quotation marks.
pub fn nested(c: Char, previous: Char) -> Char {
  opens = c == '"' and (previous.is_space() or previous is '(' | '[')
  if opens { '‘' } else { single_for(c) else c }
}
