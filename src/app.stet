// The state of the interface. There are no ports here, so whatever needs the disk is a Request.
import extra/tui { Event }
import ./editor { Editor }
import ./essay { Essay }
import ./keys { Desk, Shortcut }
import ./panes { Geometry }
import ./source_dialogs { Dialog, Picker }

pub type Request = export | save | quit

// What the bottom of the screen says.
pub type Message = hints | text(Text) | quit_warning

pub data App {
  desk: Desk,
  dialog: Dialog? = none,
  shows_help: Bool = false,
  // This is shown until the next key.
  message: Message = :hints,
}

pub fn App.new(take paper: Essay) -> App { App { desk: Desk { editor: Editor(paper) } } }

fn App.run(edit self, shortcut: Shortcut) -> Request? {
  edit writing = @desk.editor
  match shortcut {
    :add_note => writing.add_note()
    :cite => @dialog = :pick(Picker {})
    :change_pages => @dialog = :pages(writing.select_citation())
    :cut => writing.cut()
    :copy_selection => {
      writing.copy_selection()
      @message = :text("Copied.")
    }
    :cut_paragraph => writing.cut_paragraph()
    :paste => writing.paste()
    :paragraph_up => writing.move_paragraph(is_up: true)
    :paragraph_down => writing.move_paragraph(is_up: false)
    :change_style => @message = :text("Style: {writing.change_style().name}.")
    :switch_italics => writing.switch_italics()
    :select_all => writing.select_all()
    :erase_word => writing.erase(:word_left)
    :undo => writing.undo()
    :redo => writing.redo()
    :show_keys => @shows_help = true
    :export => return :export
    :save => return :save
    :quit => return :quit
  }

  none
}

// A marker is small and its note may be long, so the student is told when one goes.
fn loss_message(shortcut: Shortcut?, lost: Int) -> Text {
  notes = lost.with_noun("note", "notes")
  match shortcut {
    some(:cut | :cut_paragraph) => "Cut, with {notes}. Ctrl-V pastes."
    else => "Deleted {notes}. Ctrl-Z undoes that."
  }
}

pub fn App.handle(edit self, event: Event, geometry: Geometry) -> Request? {
  @message = :hints
  goal_column = @desk.goal_column.take()
  removed_before = @desk.editor.notes_removed
  shortcut = keys.shortcut_for(event)
  {
    if shortcut is some(chosen) {
      if @run(chosen) is some(request) { return request }
    } else if event is :key(key, mods) {
      @desk.press(key, mods, goal_column, geometry)
    } else if event is :paste(text) {
      @desk.editor.insert_text(text)
    }
  } catch refusal {
    @message = :text(refusal.message)
  }

  lost = @desk.editor.notes_removed - removed_before
  if lost > 0 { @message = :text(loss_message(shortcut, lost)) }
  none
}
