// The form for adding or changing a source.
import extra/term_ui as ui
import extra/tui { Run, Style }
import ./chicago
import ./phrase { Phrase }
import ./prose
import ./sources { Kind, Source, SourceId }

table Field   | label: Str    | example: Str {
  authors     | "Authors"     | "e.g. Christopher Hill; de Vries, Jan"
  title       | "Title"       | ""
  short_title | "Short title" | "only if the one below won't do"
  book        | "In the book" | ""
  journal     | "Journal"     | ""
  archive     | "Found at"    | "an archive and its reference, or a URL"
  editors     | "Editors"     | ""
  volume      | "Volume"      | "e.g. 12, no. 3"
  place       | "Place"       | ""
  publisher   | "Publisher"   | ""
  date        | "Date"        | ""
  pages       | "Page range"  | "e.g. 76–136"
}

fn fields_of(kind: Kind) -> List<Field> {
  details: List<Field> = match kind {
    :book => [:editors, :place, :publisher, :date]
    :chapter => [:book, :editors, :pages, :place, :publisher, :date]
    :article => [:journal, :volume, :date, :pages]
    :document => [:date, :archive]
  }

  [Field.authors, :title, :short_title][..] + details
}

fn value_of(source: Source, field: Field) -> edit Text {
  match field {
    :authors => source.authors
    :title => source.title
    :short_title => source.short_title
    :book | :journal | :archive => source.found_in
    :editors => source.editors
    :volume => source.volume
    :place => source.place
    :publisher => source.publisher
    :date => source.date
    :pages => source.pages
  }
}

// `id` is none for a new source.
pub data Form { id: SourceId? = none, typed: Source = Source {}, lacks_title: Bool = false }

// Leaves out what was typed in the fields of another kind of source.
pub fn Form.source(self) -> Source {
  var source = Source { kind: @typed.kind }
  for field in fields_of(source.kind) {
    value_of(edit source, field) = prose.clean_field(value_of(@typed, field))
  }

  source
}

pub fn runs(phrase: Phrase) -> List<Run> {
  phrase.spans.map(span => Run { text: span.text, style: Style { italic: span.is_italic } })
}

fn labeled(label: Str, control: fn()) {
  ui.row(() => {
    ui.label(label, style: Style { color: :cyan }, width: :fixed(13))
    control()
  })
}

// Returns true when Enter is pressed in the last field.
fn show_fields(edit typed: Source) -> Bool {
  labeled("Kind", () => {
    var chosen: Size = Int(typed.kind)
    ui.tabs("kind", Kind.all.map(kind => kind.label), edit chosen)
    typed.kind = Kind.all[chosen]
  })

  var is_finished = false
  fields = fields_of(typed.kind)
  for field in fields {
    labeled(field.label, () => {
      if ui.text_input(field.name, edit value_of(edit typed, field), placeholder: field.example) {
        if fields.find(field) is some(at) and fields.get(at + 1) is some(next) {
          ui.focus(next.name)
        } else {
          is_finished = true
        }
      }
    })
  }

  if ui.has_focus("kind") and ui.is_pressed(:enter) { ui.focus(Field.authors.name) }
  is_finished
}

pub type Outcome = editing | accepted | canceled

pub fn show(edit form: Form) -> Outcome {
  var outcome = Outcome.editing
  ui.dialog(
    "source",
    if form.id is none { "New source" } else { "Edit source" },
    width: :fixed(76),
    () => {
      is_finished = show_fields(edit form.typed)
      source = form.source()
      ui.separator()
      if not source.title.is_empty() {
        labeled(
          "First note",
          () => ui.styled_text(runs(chicago.full_citation(source, "")), width: :fill),
        )
        labeled(
          "Later notes",
          () => ui.styled_text(runs(chicago.short_citation(source, "")), width: :fill),
        )
      } else if form.lacks_title {
        ui.label("A source needs a title.", style: ui.theme().error)
      }

      ui.label("← → kind  Enter next field  ↑ back  ^S save  Esc cancel", style: ui.theme().muted)
      if ui.is_pressed(:escape) { outcome = :canceled }
      if ui.is_pressed(:char('s'), mods: :ctrl) or is_finished {
        form.lacks_title = source.title.is_empty()
        if form.lacks_title { ui.focus(Field.title.name) } else { outcome = :accepted }
      }
    },
  )
  outcome
}
