// Puts sources in the bibliography's order, and searches them.
part of sources

import text_search
import unicode

// Drops case, accents and punctuation, so that Évans files beside Evans, and O'Brien after Oakes.
fn filing_form(text: Str) -> Text {
  var kept = ""
  for c in text_search.fold(unicode.nfkd(unicode.fold_full(text))).chars {
    match c {
      'þ' => kept.add("th")
      // Unicode calls marks such as the ʿ of ʿAbbas letters.
      '\u{2b0}'..='\u{2ff}' => {}
      else => if unicode.is_letter(c) or c.is_digit() or c == ' ' { kept.push_char(c) }
    }
  }

  kept.words().list().join(" ")
}

// Sources file by their leading names, or by their title if they have none.
fn Source.filing_key(self) -> List<Text> {
  var key = List<Text>()
  for name in @leading_names() {
    key.push(filing_form(name.surname))
    key.push(filing_form(name.given))
    key.push(name.suffix)
  }

  // The empty text puts an author's own works before those that were written with others.
  if not key.is_empty() { key.push("") }
  (_, from_first_word) = unicode.split_prefix_where(@title, unicode.is_punctuation_or_symbol)
  key.push(filing_form(titles.without_article(from_first_word)))
  key.push(@date)
  key
}

pub fn Library.in_filing_order(self, ids: [SourceId]) -> List<SourceId> {
  claim is_permutation(result, ids)

  ids.map(id => (@get(id).filing_key(), id)).sorted().map(((_, id)) => id)
}

// Returns whether the source has every word of the query, whatever their case and accents.
pub fn Source.matches(self, query: Str) -> Bool {
  details = filing_form("{@authors} {@editors} {@title} {@short_title} {@found_in} {@date}")
  filing_form(query).words().all(word => details.contains(word))
}
