// Twins are cited sources that a reader couldn't tell apart by their usual short citations.
import unicode
import ./chicago { Detail }
import ./sources { Library, SourceId }

// What each twin's short citation keeps.
pub type Twins { details: Map<SourceId, List<Detail>> }

pub fn Twins.new(library: Library, cited: [SourceId]) -> Twins {
  var twins = Twins { details: Map() }

  // Each round gives a source a detail that it didn't have, or else is the last.
  loop {
    var is_settled = true
    for _, alike in cited.group_by(id => wording(library, id, twins.kept(id))) {
      if alike.size == 1 { continue }
      detail = twins.next_detail(library, alike) else continue
      for id in alike { twins.details.get_or_insert(id, []).push_unique(detail) }
      is_settled = false
    }

    if is_settled { return twins }
  }
}

pub fn Twins.kept(self, id: SourceId) -> [Detail] {
  if @details.get(id) is some(kept) { kept } else { [] }
}

fn wording(library: Library, id: SourceId, kept: [Detail]) -> Text {
  unicode.name_key(chicago.short_citation(library.get(id), "", kept).text())
}

// Twins always keep their title and date, and anything more only if they differ in it.
fn Twins.next_detail(self, library: Library, alike: [SourceId]) -> Detail? {
  if alike.any(id => @kept(id).is_empty()) { return :title_and_date }
  Detail.all.first_where(detail => {
    wordings = alike.map(id => wording(library, id, @kept(id) + [detail]))
    wordings.any(other => other != wordings[0])
  })
}
