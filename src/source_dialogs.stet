// The dialogs for keeping the list of sources, and for citing one.
import extra/term_ui as ui
import ./chicago
import ./editor { Editor }
import ./essay { Citation }
import ./prose
import ./source_form { Form, runs }
import ./sources { SourceId }

pub data Picker { query: Text = "", selected: Size = 0, warning: Text = "" }

pub type Dialog = pick(Picker) | form(Form) | pages(Citation) | remove(SourceId)

// What follows a run of a dialog.
type Next = stay | close | go_to(Dialog)

fn filed(editor: Editor) -> List<SourceId> {
  editor.paper.library.in_filing_order(editor.paper.listed_sources())
}

fn back_to_list(editor: Editor, id: SourceId?) -> Next {
  :go_to(:pick(Picker { selected: filed(editor).find_where(listed => listed == id) else 0 }))
}

fn show_picker(edit picker: Picker, editor: Editor) -> Next {
  library = editor.paper.library
  cited = essay.cited_sources(editor.paper.body)
  var next = Next.stay
  ui.dialog("sources", "Sources", width: :percent(94), height: :percent(75), () => {
    is_entered = ui.text_input("search", edit picker.query, placeholder: "Type to search")
    if ui.has_changed("query", picker.query) { (picker.selected, picker.warning) = (0, "") }
    ui.separator()

    found = filed(editor).filter(id => library.get(id).matches(picker.query))
    if found.is_empty() { ui.label("No sources here. Enter adds one.") }
    picker.selected = ui.list("found", found.size, picker.selected, takes_focus: false, index => {
      id = found[index]
      ui.row(() => {
        ui.label(if cited.has(id) { "• " } else { "  " }, width: :fixed(2))
        ui.styled_text(
          runs(chicago.bibliography_entry(library.get(id))),
          wraps: false,
          width: :fill,
        )
      })
    })

    chosen = found.get(picker.selected)
    if is_entered {
      next =
        :go_to(if chosen is some(source) { :pages(Citation { source }) } else { :form(Form {}) })
    }

    // The search field would take these keys.
    ui.intercept_keys(event => {
      picker.warning = ""
      match (event, chosen) {
        (:key(:escape, _), _) => next = :close
        (:key(:char('n'), :ctrl), _) => next = :go_to(:form(Form {}))
        (:key(:char('e'), :ctrl), some(id)) =>
          next = :go_to(:form(Form { id, typed: library.get(id) }))
        (:key(:char('d'), :ctrl), some(id)) if cited.has(id) =>
          picker.warning = "A note cites this source, so it can't be removed."
        (:key(:char('d'), :ctrl), some(id)) => next = :go_to(:remove(id))
        else => return false
      }

      true
    })

    if not picker.warning.is_empty() { ui.label(picker.warning, style: ui.theme().error) }
    ui.label(
      "Enter cite  ^N new  ^E edit  ^D remove  Esc close    • is cited",
      style: ui.theme().muted,
    )
  })

  next
}

fn show_form(edit form: Form, edit editor: Editor) -> Next {
  match source_form.show(edit form) {
    :editing => :stay
    :canceled => back_to_list(editor, form.id)
    :accepted => {
      if form.id is some(id) { editor.update_source(id, form.source()) }
      id = form.id else editor.add_source(form.source())
      back_to_list(editor, id)
    }
  }
}

fn show_pages(edit citation: Citation, edit editor: Editor) -> Next {
  var next = Next.stay
  ui.dialog("pages", "Which pages?", width: :fixed(60), () => {
    ui.styled_text(runs(chicago.short_citation(editor.paper.library.get(citation.source), "")))
    if ui.text_input(
      "pages",
      edit citation.pages,
      placeholder: "e.g. 12–14, or blank for the whole work",
    ) {
      editor.cite(Citation { source: citation.source, pages: prose.clean_field(citation.pages) })
      next = :close
    }

    ui.label("Enter cite  Esc cancel", style: ui.theme().muted)
    if ui.is_pressed(:escape) {
      // If the citation stayed selected, the next key would replace it.
      editor.move_to(editor.selection().head, selects: false)
      next = :close
    }
  })

  next
}

fn show_removal(id: SourceId, edit editor: Editor) -> Next {
  var next = Next.stay
  ui.dialog("remove", "Remove this source?", width: :fixed(60), () => {
    ui.styled_text(runs(chicago.bibliography_entry(editor.paper.library.get(id))))
    ui.label("Y remove  N keep", style: ui.theme().muted)
    if ui.is_pressed(:char('y')) or ui.is_pressed(:char('Y')) {
      editor.remove_source(id)
      next = back_to_list(editor, none)
    }

    if ui.is_pressed(:char('n')) or ui.is_pressed(:char('N')) or ui.is_pressed(:escape) {
      next = back_to_list(editor, id)
    }
  })

  next
}

// Draws the dialog that's open, if one is.
pub fn show(edit open: Dialog?, edit editor: Editor) {
  edit dialog = open else return
  next = match edit dialog {
    :pick(picker) => show_picker(edit picker, editor)
    :form(form) => show_form(edit form, edit editor)
    :pages(citation) => show_pages(edit citation, edit editor)
    :remove(id) => show_removal(id, edit editor)
  }

  match next {
    :stay => {}
    :close => open = none
    :go_to(following) => open = following
  }
}
