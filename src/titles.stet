// Shortens a title, for a short citation or for filing.
import unicode
import ./prose
import ./quotation_marks { is_double, opens_quotation }

pub fn without_article(title: Str) -> Str {
  (first_word, after) = unicode.split_prefix_where(title, c => not c.is_space())
  rest = unicode.trim(after)
  if first_word is "The" | "A" | "An" and not rest.is_empty() { rest } else { title }
}

// A subtitle follows the first colon and space that isn't between a pair of double marks.
fn without_subtitle(title: Str) -> Str {
  // Each quotation that's open has its mark, and how many of the colons came before it.
  var colons = List<Size>(), quotations = List<(Char, Size)>(), previous = ' '
  for (at, c) in unicode.char_indices(title) {
    rest = title[at + c.utf8_size()..]
    if c == ':' and rest.starts_with(" ") { colons.push(at) }
    if is_double(c) {
      if opens_quotation(previous, c, rest.chars.first() else ' ', quotations.last()?.0) {
        quotations.push((c, colons.size))
      } else if quotations.pop() is some((_, colons_before)) {
        colons.truncate(colons_before)
      }
    }

    previous = c
  }

  title[..colons.first() else title.size]
}

// Returns the title without its subtitle or leading article.
pub fn shortened(title: Str) -> Text {
  plain_title = prose.with_plain_spaces(title)
  main_title = without_subtitle(plain_title).trim()
  without_article(if main_title.is_empty() { title } else { main_title })
}
