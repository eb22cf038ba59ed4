// Twins are cited sources that a reader couldn't tell apart by their usual short citations.
import unicode
import ./chicago { Detail }
import ./prose
import ./quotation_marks
import ./sources { Library, SourceId }

// What each twin's short citation keeps.
pub type Twins { details: Map<SourceId, List<Detail>> }

pub fn Twins.new(library: Library, cited: [SourceId]) -> Twins {
  var twins = Twins { details: Map() }

  // Each round gives a source a detail that it didn't have, or else is the last.
  loop {
    var is_settled = true
    for _, alike in cited.group_by(id => wording(library, id, twins.kept(id))) {
      if alike.size == 1 { continue }
      detail = twins.next_detail(library, alike) else continue
      for id in alike { twins.details.get_or_insert(id, []).push_unique(detail) }
      is_settled = false
    }

    if is_settled { return twins }
  }
}

pub fn Twins.kept(self, id: SourceId) -> [Detail] {
  if @details.get(id) is some(kept) { kept } else { [] }
}

fn plain_char(c: Char) -> Char {
  match c {
    '‘' | '’' | '‚' | '‛' | '\u{2bc}' => '\''
    _ if quotation_marks.is_double(c) => '"'
    _ if c.is_space() or prose.is_control(c) => ' '
    else => c
  }
}

// Evens out what a reader wouldn't tell two citations apart by: case, the shapes of marks,
// characters that don't show, and spacing.
fn as_read(citation: Str) -> Text {
  var plain = "", follows_word = false, has_gap = false
  for typed in citation.chars {
    if unicode.is_default_ignorable(typed) { continue }
    c = plain_char(typed)
    if c != ' ' {
      // A field may end or begin at one of these marks, so a space beside it doesn't count.
      is_word = c is not ('"' | '(' | ')' | ',')
      if follows_word and has_gap and is_word { plain.push(' ') }
      plain.push_char(c)
      follows_word = is_word
    }

    has_gap = c == ' '
  }

  unicode.name_key(plain)
}

fn wording(library: Library, id: SourceId, kept: [Detail]) -> Text {
  as_read(chicago.short_citation(library.get(id), "", kept).text())
}

// Twins always keep their title and date, and anything more only if they differ in it.
fn Twins.next_detail(self, library: Library, alike: [SourceId]) -> Detail? {
  if alike.any(id => @kept(id).is_empty()) { return :title_and_date }
  Detail.all.first_where(detail => {
    wordings = alike.map(id => wording(library, id, @kept(id) + [detail]))
    wordings.any(other => other != wordings[0])
  })
}
