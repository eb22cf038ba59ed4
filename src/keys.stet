// What each key does while the student is writing.
import extra/tui { Event, Key, Mods }
import ./editor { Editor }
import ./essay
import ./layout
import ./panes { Geometry }

// Each of these is Ctrl and a letter, since every terminal can send those. Neighbors with the same
// help share a row of it.
pub table Shortcut | letter: Char | help: Str {
  add_note         | 'n'          | "Add a note at the cursor"
  cite             | 'r'          | "Cite a source, or add to and edit the list of them"
  change_pages     | 'p'          | "Change the pages of the nearest citation"
  cut              | 'x'          | "Cut the selection, or the marker by the cursor"
  copy_selection   | 'c'          | "Copy the selection, or the marker by the cursor"
  cut_paragraph    | 'k'          | "Cut this whole paragraph"
  paste            | 'v'          | "Paste"
  paragraph_up     | 'u'          | "Move this paragraph up or down (or Alt-Up, Alt-Down)"
  paragraph_down   | 'd'          | "Move this paragraph up or down (or Alt-Up, Alt-Down)"
  change_style     | 'l'          | "Change style: ordinary, quotation, heading, title"
  switch_italics   | 't'          | "Switch italics, for the selection or for typing"
  select_all       | 'a'          | "Select everything"
  erase_word       | 'w'          | "Erase the word before the cursor"
  undo             | 'z'          | "Undo and redo"
  redo             | 'y'          | "Undo and redo"
  export           | 'e'          | "Export as plain text and as RTF"
  save             | 's'          | "Save now (it's also saved every second)"
  show_keys        | 'g'          | "Show these keys (or F1)"
  quit             | 'q'          | "Save and quit"
}

pub fn shortcut_for(event: Event) -> Shortcut? {
  match event {
    :key(:char(c), :ctrl) => Shortcut.all.first_where(shortcut => shortcut.letter == c)
    :key(:up, :alt) => :paragraph_up
    :key(:down, :alt) => :paragraph_down
    :key(:function(1), _) => :show_keys
    else => none
  }
}

// The editor, and what depends on how it's laid out.
pub data Desk {
  editor: Editor,
  // The position of the first cell on the screen.
  top: Size = 0,
  // The column that a run of Ups and Downs keeps to.
  goal_column: Size? = none,
}

pub fn Desk.note_count(self) -> Int { @editor.paper.body.count(essay.is_marker) }

// Past the edge of a note, the cursor goes on to the next one.
fn Desk.move_by_rows(
  edit self,
  distance: Int,
  goal_column: Size?,
  selects: Bool,
  geometry: Geometry,
) {
  rows = panes.cursor_rows(@editor, geometry)
  (row, column) = layout.locate(rows, @editor.selection().head)
  is_backward = distance < 0
  target = (row + distance).clamp(0, rows.size - 1)
  if target != row {
    @goal_column = goal_column else column
    @editor.move_to(rows[target].position_at(goal_column else column, is_backward), selects)
  } else if @editor.place is :in_note(_, _) and not selects {
    @editor.open_neighbor(is_backward)
  } else {
    @editor.move(if is_backward { :start } else { :end }, selects)
  }
}

fn Desk.move_in_row(edit self, is_backward: Bool, selects: Bool, geometry: Geometry) {
  rows = panes.cursor_rows(@editor, geometry)
  (row, _) = layout.locate(rows, @editor.selection().head)
  @editor.move_to(
    rows[row].position_at(if is_backward { 0 } else { geometry.width }, is_backward),
    selects,
  )
}

// Handles a key that isn't a shortcut.
pub fn Desk.press(edit self, key: Key, mods: Mods, goal_column: Size?, geometry: Geometry) {
  selects = mods.has_shift
  goes_far = mods.has_ctrl or mods.has_alt
  is_in_note = @editor.place is :in_note(_, _)
  match key {
    :char(c) if not goes_far and not mods.has_super => @editor.type_char(c)
    // Some terminals send these for Backspace and Enter.
    :char('h') if mods is :ctrl => @editor.erase(:left)
    :char('j') if mods is :ctrl => @press(:enter, :plain, goal_column, geometry)
    :enter | :tab if is_in_note => @editor.close_note()
    :escape => @editor.close_note()
    :enter => @editor.type_char('\n')
    :tab => @editor.open_note()
    :backspace => @editor.erase(if mods.has_alt { :word_left } else { :left })
    :delete => @editor.erase(if goes_far { :word_right } else { :right })
    :left => @editor.move(if goes_far { :word_left } else { :left }, selects)
    :right => @editor.move(if goes_far { :word_right } else { :right }, selects)
    :home | :end if goes_far => @editor.move(if key is :home { :start } else { :end }, selects)
    :home | :end => @move_in_row(key is :home, selects, geometry)
    :up | :down => @move_by_rows(if key is :up { -1 } else { 1 }, goal_column, selects, geometry)
    :page_up | :page_down if is_in_note => @editor.open_neighbor(key is :page_up)
    :page_up => @move_by_rows(-geometry.essay_height, goal_column, selects, geometry)
    :page_down => @move_by_rows(geometry.essay_height, goal_column, selects, geometry)
    :char(_) | :insert | :function(_) => {}
  }
}
