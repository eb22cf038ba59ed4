// The form for adding or changing a source.
import extra/term_ui as ui
import extra/tui { Run, Style }
import ./chicago
import ./names { StrayWord }
import ./phrase { Phrase }
import ./prose
import ./sources { Kind, Source, SourceId }

table Field   | label: Str    | example: Str {
  authors     | "Authors"     | "e.g. Christopher Hill; de Vries, Jan"
  title       | "Title"       | ""
  short_title | "Short title" | "only if the one below won't do"
  book        | "In the book" | ""
  journal     | "Journal"     | ""
  archive     | "Found at"    | "an archive and its reference, or a URL"
  editors     | "Editors"     | ""
  volume      | "Volume"      | "e.g. 12, no. 3"
  place       | "Place"       | ""
  publisher   | "Publisher"   | ""
  date        | "Date"        | ""
  pages       | "Page range"  | "e.g. 76–136"
}

fn fields_of(kind: Kind) -> List<Field> {
  details: List<Field> = match kind {
    :book => [:editors, :place, :publisher, :date]
    :chapter => [:book, :editors, :pages, :place, :publisher, :date]
    :article => [:journal, :volume, :date, :pages]
    :document => [:date, :archive]
  }

  [Field.authors, :title, :short_title][..] + details
}

fn value_of(source: Source, field: Field) -> edit Text {
  match field {
    :authors => source.authors
    :title => source.title
    :short_title => source.short_title
    :book | :journal | :archive => source.found_in
    :editors => source.editors
    :volume => source.volume
    :place => source.place
    :publisher => source.publisher
    :date => source.date
    :pages => source.pages
  }
}

// `id` is none for a new source.
pub data Form { id: SourceId? = none, typed: Source = Source {}, was_refused: Bool = false }

// Leaves out what was typed in the fields of another kind of source.
pub fn Form.source(self) -> Source {
  var source = Source { kind: @typed.kind }
  for field in fields_of(source.kind) {
    value_of(edit source, field) = prose.clean_field(value_of(@typed, field))
  }

  source
}

table advice(stray: StrayWord) -> Str {
  :conjunction => "put ; between people, in place of “and” or “&”."
  :et_al       => "name everyone, with ; between them, in place of “et al.”"
  :suffix      => "put Jr. or Sr. last, with a capital, as in “King, Martin, Jr.”"
}

type Mistake { field: Field, message: Text }

// Returns why the source can't be saved, if it can't.
fn first_mistake(source: Source) -> Mistake? {
  if source.title.is_empty() {
    return Mistake { field: :title, message: "A source needs a title." }
  }

  for field in [Field.authors, :editors] {
    stray = names.first_stray_word(value_of(source, field)) else continue
    message = "{field.label}: {advice(stray)}\nTo keep a name whole, end it with a comma."
    return Mistake { field, message }
  }

  none
}

pub fn runs(phrase: Phrase) -> List<Run> {
  phrase.spans.map(span => Run { text: span.text, style: Style { italic: span.is_italic } })
}

fn labeled(label: Str, control: fn()) {
  ui.row(() => {
    ui.label(label, style: Style { color: :cyan }, width: :fixed(13))
    control()
  })
}

// Returns true when Enter is pressed in the last field.
fn show_fields(edit typed: Source) -> Bool {
  labeled("Kind", () => {
    var chosen: Size = Int(typed.kind)
    ui.tabs("kind", Kind.all.map(kind => kind.label), edit chosen)
    typed.kind = Kind.all[chosen]
  })

  var is_finished = false
  fields = fields_of(typed.kind)
  for field in fields {
    labeled(field.label, () => {
      if ui.text_input(field.name, edit value_of(edit typed, field), placeholder: field.example) {
        if fields.find(field) is some(at) and fields.get(at + 1) is some(next) {
          ui.focus(next.name)
        } else {
          is_finished = true
        }
      }
    })
  }

  if ui.has_focus("kind") and ui.is_pressed(:enter) { ui.focus(Field.authors.name) }
  is_finished
}

pub type Outcome = editing | accepted | canceled

pub fn show(edit form: Form) -> Outcome {
  var outcome = Outcome.editing
  ui.dialog(
    "source",
    if form.id is none { "New source" } else { "Edit source" },
    width: :fixed(76),
    () => {
      is_finished = show_fields(edit form.typed)
      source = form.source()
      ui.separator()

      // The reason takes the place of the previews, which could push it off the screen.
      mistake = first_mistake(source)
      if form.was_refused and mistake is some(found) {
        ui.text(found.message, style: ui.theme().error)
      } else if not source.title.is_empty() {
        labeled(
          "First note",
          () => ui.styled_text(runs(chicago.full_citation(source, "")), width: :fill),
        )
        labeled(
          "Later notes",
          () => ui.styled_text(runs(chicago.short_citation(source, "")), width: :fill),
        )
      }

      ui.label("← → kind  Enter next field  ↑ back  ^S save  Esc cancel", style: ui.theme().muted)
      if ui.is_pressed(:escape) { outcome = :canceled }
      if ui.is_pressed(:char('s'), mods: :ctrl) or is_finished {
        form.was_refused = mistake is not none
        if mistake is some(found) { ui.focus(found.field.name) } else { outcome = :accepted }
      }
    },
  )
  outcome
}
