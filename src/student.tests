// A Student types into the view and reads its screen, with no terminal and no files.
import extra/term_ui as ui
import ./app { App }
import ./essay { Essay }
import ./samples { notation_of, sample_essay }
import ./view { FileStatus }

pub data Student { app: App, session: ui.Session }

pub fn Student.new(notation: Str, size: (Int, Int) = (80, 24)) -> Student {
  Student.editing(sample_essay(notation), size)
}

pub fn Student.editing(take paper: Essay, size: (Int, Int) = (80, 24)) -> Student {
  Student { app: App(paper), session: ui.Session.new(size) }
}

// Returns the text on the screen afterward.
pub fn Student.press(edit self, keys: Str) -> ignorable Text {
  @session.send_keys(keys)
  frame = @session.render((edit provider) => with ui.View = edit provider {
    _ = view.show(edit @app, FileStatus { name: "essay", is_saved: true })
  })

  frame.text()
}

pub fn Student.notation(self) -> Text { notation_of(@app.desk.editor.paper.body) }

pub fn Student.essay_after(take self, keys: Str) -> Text {
  @press(keys)
  @notation()
}
