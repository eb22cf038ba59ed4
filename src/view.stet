// The whole screen: a title bar, the two panes, and a line of hints.
import extra/term_ui as ui
import extra/tui { Style }
import ./app { App, Request }
import ./keys { Shortcut }
import ./panes { Geometry }
import ./prose
import ./source_dialogs

// `warnings` are shown for as long as something is wrong with saving.
pub data FileStatus { name: Text, is_saved: Bool, warnings: List<Text> = [] }

fn title_bar(app: App, file: FileStatus) {
  words = prose.word_count(app.desk.editor.paper.body).with_noun("word", "words")
  notes = app.desk.note_count().with_noun("note", "notes")
  ui.row(gap: 2, padding: (1, 0), style: Style { reverse: true }, () => {
    ui.label(file.name, width: :fill)
    if app.desk.editor.types_italics() { ui.label("Typing italics") }
    ui.label("{words} · {notes} · {if file.is_saved { " Saved" } else { "Edited" }}")
  })
}

fn hints(app: App) -> Str {
  match app.desk.editor.place {
    :in_essay(_) => "^N note  ^R cite  Tab edit note  ^U/^D move ¶  ^E export  ^G help  ^Q quit"
    :in_note(_, _) => "^R cite  ^P pages  Enter back to the essay  ^G help  ^Q quit"
  }
}

fn show_message(text: Str) { ui.text(text, style: Style { bold: true }, width: :fill) }

fn help_line(keys: Str, help: Str) {
  ui.row(() => {
    ui.label(keys, style: Style { color: :cyan }, width: :fixed(16))
    ui.label(help)
  })
}

// At 80 by 24, another row would cover the message, which may be a warning about quitting.
fn show_help(edit app: App) {
  ui.dialog("help", "Keys (Esc closes this)", width: :fixed(72), () => {
    help_line("Tab", "Go between the essay and the nearest note")
    help_line("PgUp, PgDn", "In a note, go to the previous or next one")
    help_line("Shift-arrows", "Select")
    for alike in Shortcut.all.chunks_by(shortcut => shortcut.help) {
      names = alike.map(shortcut => "Ctrl-{"{shortcut.letter}".upper_ascii()}")
      help_line(names.join(", "), alike[0].help)
    }

    if ui.is_pressed(:escape) or ui.is_pressed(:enter) { app.shows_help = false }
  })
}

// This runs several times for each key. It returns a request only on the run that handles the key.
pub fn show(edit app: App, file: FileStatus) -> Request? {
  var request: Request? = none
  title_bar(app, file)
  ui.with_size((columns, rows) => {
    ui.intercept_keys(event => {
      if app.dialog is not none or app.shows_help {
        // Quitting would lose a form that's half filled in. Left to the library, Ctrl-C would quit
        // and Ctrl-Z would suspend.
        if event is :key(:char('q'), :ctrl) and app.dialog is not some(:form(_)) { request = :quit }
        return event is :key(:char('q' | 'c' | 'z'), :ctrl)
      }

      request = app.handle(event, Geometry(columns, rows))

      // Ctrl-L goes on to the library too, which redraws the screen.
      event is not :key(:char('l'), :ctrl)
    })

    ui.canvas((edit frame) => panes.draw(edit frame, app.desk.editor, edit app.desk.top))
  })

  for warning in file.warnings { ui.text(warning, style: Style { color: :red, bold: true }) }

  ui.row(padding: (1, 0), () => match app.message {
    :hints => ui.label(hints(app), style: Style { dim: true })
    :text(text) => show_message(text)
    :quit_warning => show_message("Press Ctrl-Q again to quit anyway, and print the essay's file.")
  })

  if app.shows_help { show_help(edit app) }
  source_dialogs.show(edit app.dialog, edit app.desk.editor)
  request
}
