// Undo and redo. Every edit is one splice of the body, even an edit inside a note, which replaces
// that note's marker.
import ./essay { BodyCell }
import ./prose { Range }

// The cursor is at `head`, and what lies between that and `anchor` is selected.
pub data Selection { anchor: Size, head: Size }

pub fn Selection.at(position: Size) -> Selection { Selection { anchor: position, head: position } }

pub fn Selection.range(self) -> Range {
  Range { from: min(@anchor, @head), to: max(@anchor, @head) }
}

// Where the student is writing.
pub type Place = in_essay(Selection) | in_note(marker: Size, Selection)

// Replaces the cells in `range` with `cells`.
pub data Splice { range: Range, cells: List<BodyCell> }

// Returns the splice that undoes this one.
pub fn Splice.apply(self, edit body: Frozen<List<BodyCell>>) -> Splice {
  require @range.to <= body.size
  claim body.value == (old body)[..@range.from] + @cells + (old body)[@range.to..]

  // Applying the result would give back the old body.
  claim result.range.to <= body.size
  claim body[..result.range.from] + result.cells + body[result.range.to..] == (old body).value

  removed = copy body[@range.from..@range.to]
  body.edit_value(cells => cells.replace_range(@range.from, @range.to, @cells))
  Splice { range: Range { from: @range.from, to: @range.from + @cells.size }, cells: removed }
}

// An edit, which moved the cursor from `before` to `after`.
pub data Step { splice: Splice, before: Place, after: Place }

// These are frozen because the whole state is copied at each key.
type Steps = Frozen<List<Frozen<Step>>>

// Each list holds the steps that would take the body back or forward, with the next one last.
pub type History { past: Steps, future: Steps }

spec fn spliced(body: [BodyCell], splice: Splice) -> [BodyCell] {
  if splice.range.to > body.size { return body }
  body[..splice.range.from] + splice.cells + body[splice.range.to..]
}

// Whether each step lies inside the body that it would be applied to.
spec fn all_fit(steps: [Frozen<Step>], body: [BodyCell]) -> Bool {
  step = steps.last() else return true
  step.splice.range.to <= body.size and all_fit(steps[..steps.size - 1], spliced(body, step.splice))
}

pub spec fn History.fits(self, body: [BodyCell]) -> Bool {
  all_fit(@past, body) and all_fit(@future, body)
}

// The bodies that these steps would lead to, with the next one last.
spec fn versions(steps: [Frozen<Step>], body: [BodyCell]) -> [[BodyCell]] {
  claim result.size == steps.size

  step = steps.last() else return []
  next = spliced(body, step.splice)
  versions(steps[..steps.size - 1], next) + [next]
}

// All that undo would bring back if it were pressed again and again, with the next one last.
pub spec fn History.earlier(self, body: [BodyCell]) -> [[BodyCell]] { versions(@past, body) }

// The same for redo.
pub spec fn History.later(self, body: [BodyCell]) -> [[BodyCell]] { versions(@future, body) }

pub fn History.new() -> History { History { past: Frozen.of([]), future: Frozen.of([]) } }

fn Step.apply(self, edit body: Frozen<List<BodyCell>>) -> Step {
  Step { splice: @splice.apply(edit body), before: @after, after: @before }
}

// Makes an edit. With `extends_last`, it's undone together with the last one, as long as it carries
// on from there.
pub fn History.apply(edit self, step: Step, edit body: Frozen<List<BodyCell>>, extends_last: Bool) {
  require step.splice.range.to <= body.size
  proved require @fits(body)
  claim @fits(body)
  claim body.value
    == (old body)[..step.splice.range.from] + step.splice.cells + (old body)[step.splice.range.to..]

  spec earlier = (old self).earlier(old body)
  claim @earlier(body) == earlier + [(old body).value]
    or (extends_last and not earlier.is_empty() and @earlier(body) == earlier)
  claim @later(body).is_empty()

  var undo = step.apply(edit body)
  if extends_last
      and @future.is_empty()
      and @past.last() is some(last)
      and joined(last, undo) is some(both) {
    undo = both
    _ = @past.edit_value(steps => steps.pop())
  }

  @past.edit_value(steps => steps.push(Frozen.of(undo)))
  @future = Frozen.of([])
}

// Joins the undo steps of two edits, if the later changed only what the earlier had put in.
fn joined(earlier: Step, later: Step) -> Step? {
  added = earlier.splice.range
  replaced_end = later.splice.range.from + later.splice.cells.size
  if earlier.before != later.after or added.is_empty() { return none }
  if later.splice.range.from < added.from or replaced_end > added.to { return none }

  range = Range { from: added.from, to: later.splice.range.to + (added.to - replaced_end) }
  Step {
    splice: Splice { range, cells: earlier.splice.cells },
    before: later.before,
    after: earlier.after,
  }
}

fn travel(edit from: Steps, edit to: Steps, edit body: Frozen<List<BodyCell>>) -> Place? {
  proved require all_fit(from, body), all_fit(to, body)
  claim all_fit(from, body) and all_fit(to, body)
  claim (result is none) == (old from).is_empty()
  claim if result is none {
    body == old body and from == old from and to == old to
  } else {
    versions(from, body) + [body.value] == versions(old from, old body)
      and versions(to, body) == versions(old to, old body) + [(old body).value]
  }

  step = try from.edit_value(steps => steps.pop())
  opposite = step.value.apply(edit body)
  to.edit_value(steps => steps.push(Frozen.of(opposite)))
  step.after
}

// Returns where the cursor goes, or none if there's nothing to undo.
pub fn History.undo(edit self, edit body: Frozen<List<BodyCell>>) -> Place? {
  proved require @fits(body)

  travel(edit @past, edit @future, edit body)
}

pub fn History.redo(edit self, edit body: Frozen<List<BodyCell>>) -> Place? {
  proved require @fits(body)

  travel(edit @future, edit @past, edit body)
}
