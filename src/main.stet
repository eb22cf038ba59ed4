// footnotes FILE [--export]
//
// Edits an essay with footnotes, and saves it in FILE as it changes.
import cli
import io
import screen_io { ScreenIo }
import terminal
import extra/term_ui as ui
import ./app { App }
import ./essay_file { EssayFile, ExportReport, Occasion }
import ./file_format
import ./notices
import ./view { FileStatus }

// Edits the essay in FILE, or starts one there.
data Options {
  file: cli.File,
  export: Bool,  // just write FILE.txt and FILE.rtf
}

Options is cli.Cli { file as "FILE" }

const save_interval = 1s

// How long the program has to finish after a signal such as SIGTERM.
const time_to_stop = 5s

type Failure { message: LogLine }

type State {
  app: App,
  file: EssayFile,
  // Why the last save failed, if it did.
  save_error: Text? = none,
}

// A kill could come between the save and the next frame, and a log line would be held back until
// the screen is gone, so this is printed at once.
fn print_backup_warning(cause: io.Error) {
  io.print_error("footnotes: saving with no backup: {cause}")
}

fn print_backup_warning_over_screen(cause: io.Error) {
  print_backup_warning(cause)
  ui.repaint()
}

// Writing goes on after a failure, and the save is tried again.
fn State.save(edit self, occasion: Occasion) {
  @file.save(@app.desk.editor.paper, occasion, print_backup_warning_over_screen) catch e {
    @save_error = "{e}"
    return
  }

  @save_error = none
}

fn State.file_status(self) -> FileStatus {
  var warnings = List<Text>()
  if notices.of_backup(@file) is some(notice) { warnings.push(notice.on_screen()) }
  if @save_error is some(reason) {
    warnings.push("Not saved: {reason}")
  } else if notices.of_copy(@file) is some(notice) {
    warnings.push(notice.on_screen())
  }

  FileStatus { name: @file.path.display(), is_saved: @file.holds(@app.desk.editor.paper), warnings }
}

fn State.export(edit self) {
  @save(:asked)
  var report = ExportReport {}
  var message = {
    @file.export(@app.desk.editor.paper, edit report, print_backup_warning_over_screen)
    "Exported to {@file.path.display()}.txt and .rtf"
  } catch e {
    "Can't export: {e}"
  }

  for notice in notices.of_export(report) { message.add("\n{notice.on_screen()}") }
  @app.message = :text(message)
}

fn State.quit(edit self, was_warned: Bool) {
  @save(:leaving)
  if @save_error is none or was_warned { return ui.quit() }
  @app.message = :quit_warning
}

fn State.show(edit self) {
  // The warning only counts while it's on the screen, and the next key takes it off.
  was_warned = @app.message is :quit_warning
  status = @file_status()
  match view.show(edit @app, status) {
    some(:export) => @export()
    some(:save) => @save(:asked)
    some(:quit) => @quit(was_warned)
    none => {}
  }

  if ui.every("save", save_interval) { @save(:timer) }
}

// The screen is gone by now, and may never have shown what happened in the last save.
fn State.log_missing_backup(self) {
  if notices.of_backup(@file) is some(notice) { Log.line(notice.in_log()) }
}

fn edit_essay(path: Path) {
  (file, paper) = essay_file.open(path) catch e {
    fail Failure { message: "can't open the essay: {e}" }
  }

  var state = State { app: App(paper), file }

  // With the mouse off, the terminal's own selecting and copying still work.
  options = ui.Options { uses_mouse: false }
  (_, received) = terminal.full_screen(time_to_stop, screen => with ScreenIo = screen.io() {
    ui.run(edit state, options, (edit draft, edit provider) => with ui.View = edit provider {
      draft.show()
    })
  }) catch e {
    state.log_missing_backup()
    fail Failure { message: "can't use the terminal: {e}" }
  }

  // If a signal stopped the program, it exits by that signal once main has returned.
  if received is some(signal) { Signals.exit_with_signal(signal) }

  state.file.save(state.app.desk.editor.paper, :leaving, print_backup_warning) catch e {
    Console.print(file_format.encode(state.app.desk.editor.paper))
    state.log_missing_backup()
    fail Failure { message: "can't save the essay, so its file is printed above: {e}" }
  }

  state.log_missing_backup()
  if notices.of_copy(state.file) is some(notice) { Log.line(notice.in_log()) }
}

fn export_essay(path: Path) -> u8 {
  var report = ExportReport {}, exit_code: u8 = 0
  essay_file.export_saved(path, edit report) catch e {
    exit_code = io.report(1, "footnotes: can't export: {e}")
  }

  for notice in notices.of_export(report) { Log.line(notice.in_log()) }
  exit_code
}

// This is public for the tests in scenes/.
pub fn main() -> u8 {
  options = cli.read<Options>("footnotes") catch e { return cli.report(e) }
  if options.export { return export_essay(options.file.path()) }
  edit_essay(options.file.path()) catch failure {
    return io.report(1, "footnotes: {failure.message}")
  }

  0
}
