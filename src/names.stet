// Reads the names of authors and editors, as the student types them.
import unicode
import ./prose

pub data Name { surname: Text, given: Text = "", suffix: Text = "" }

const name_separators = ascii_set(", ")

// Reads "Hill, Christopher" or "Christopher Hill". A name that ends in a comma, such as
// "Bank of England,", is all surname.
fn parse_plain_name(typed: Str) -> Name {
  if typed.ends_with(",") {
    return Name { surname: typed.trim_end_chars(name_separators) }
  }

  if typed.cut(',') is (surname, some(given)) {
    return Name { surname: surname.trim(), given: given.trim() }
  }

  (given, some(surname)) = typed.cut_last(' ') else return Name { surname: typed }
  Name { surname, given: given.trim() }
}

// Reads a name that may end in Jr or Sr, with or without a comma before it and a full stop after.
fn parse_name(typed: Str) -> Name {
  for suffix in ["Jr", "Sr"] {
    before = typed.trim_suffix(".").strip_suffix(suffix) else continue
    if before.ends_with(" ") or before.ends_with(",") {
      return Name { ..parse_plain_name(before.trim().trim_suffix(",").trim()), suffix: "{suffix}." }
    }
  }

  parse_plain_name(typed)
}

fn split_names(typed: Str) -> List<Text> {
  prose.with_plain_spaces(typed).split(';').map(name => copy name.trim())
}

pub fn parse_names(typed: Str) -> List<Name> {
  split_names(typed).map(name => parse_name(name)).filter(name => not name.surname.is_empty())
}

// A word that would be taken for part of someone's given names or surname.
pub type StrayWord = conjunction | et_al | suffix

fn stray_word_in(name: Str) -> StrayWord? {
  if name.ends_with(",") { return none }
  spaced = name.replace(",", " ").replace(".", " ")
  var words = unicode.words(spaced)
  if not parse_name(name).suffix.is_empty() { _ = words.pop() }
  for at, word in words {
    match word {
      "and" | "&" => return :conjunction
      "et" if words.get(at + 1) == "al" => return :et_al
      "Jr" | "Sr" | "jr" | "sr" if at > 0 => return :suffix
      else => {}
    }
  }

  none
}

pub fn first_stray_word(typed: Str) -> StrayWord? {
  split_names(typed).filter_map(name => stray_word_in(name)).first()
}
