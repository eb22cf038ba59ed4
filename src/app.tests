// Checks the rules from end to end. Keys go to the app and to the plain model in src/model.tests,
// and the screen and the exports have to be what the model says.
import extra/tui { Frame, Key, Mods }
import ./essay { Citation }
import ./export
import ./file_format
import ./model { Cite, Model, Token }
import ./prose
import ./rtf_reader { read_rtf }
import ./samples { sample_essay }

// Each `at` chooses a position in the essay, and each `note` one of its notes.
type Step =
  | write(at: u8)
  | space(at: u8)
  | switch_and_write(at: u8)
  | switch_italics(from: u8, size: Times)
  | switch_italics_of_note(note: u8)
  | write_in_note(note: u8)
  | split(Stretch)
  | annotate(at: u8, cites: List<Cite>)
  | add_empty_note(at: u8, has_space: Bool)
  | cite(at: u8, Cite)
  | cite_in_note(note: u8, Cite)
  | erase_in_note(note: u8)
  | erase(Stretch)
  | move(from: u8, size: Times, to: Stretch)
  | duplicate(from: u8, size: Times, to: Stretch)
  | move_paragraph(at: u8, is_up: Bool)
  | cut_paragraph(at: u8)
  | paste(Stretch)
  | paste_from_outside(Stretch)
  | change_style(Stretch, times: Times)
  | undo(times: Times)
  | redo(times: Times)

type Times = Int where 1 <= it <= 6

// A position, and how many cells after it are selected, if any are.
type Stretch { at: u8, selected: Times? = none }

// The letters differ, so that a marker can't leave its words unnoticed. RTF has to escape some.
const letters = `abcd{}\é😀`.char_list()

type Trial { app: App, model: Model = Model() }

fn Trial.press(edit self, key: Key, mods: Mods = :plain) {
  _ = @app.handle(:key(key, mods), Geometry(80, 24))
}

// Puts the cursor at a position that's drawn from `choice`, and returns that.
fn Trial.go_to(edit self, choice: u8) -> Size {
  at = Int(choice) % (@model.tokens.size + 1)
  @press(:escape)
  @app.desk.editor.move_to(at, selects: false)
  at
}

// Returns both ends of the selection.
fn Trial.select(edit self, stretch: Stretch) -> (Size, Size) {
  from = @go_to(stretch.at)
  to = min(from + (stretch.selected else 0), @model.tokens.size)
  for _ in from..to { @press(:right, :shift) }
  (from, to)
}

// Opens a note that's drawn from `choice`, and returns the position of its marker.
fn Trial.open_note(edit self, choice: u8) -> Size? {
  markers = @model.markers()
  if markers.is_empty() { return none }
  marker = markers[Int(choice) % markers.size]
  @press(:escape)
  @app.desk.editor.move_to(marker + 1, selects: false)
  @press(:tab)
  marker
}

fn Trial.write(edit self, choice: u8, c: Char, is_switched: Bool = false) {
  at = @go_to(choice)
  if is_switched { @press(:char('t'), :ctrl) }
  @press(:char(c))
  @model.write(at, c, is_switched)
}

fn Trial.write_in_note(edit self, marker: Size, text: Str) {
  for c in text.chars {
    @press(:char(c))
    @model.write_in_note(marker, c)
  }
}

// This is what the dialog for the pages does at Enter.
fn App.cite(edit self, cite: Cite) {
  source = @desk.editor.paper.listed_sources()[Int(cite.work)]
  @desk.editor.cite(Citation { source, pages: cite.pages.typed })
}

// A note's name shows that it's the same note wherever it goes.
fn Trial.annotate(edit self, at: Size, name: Int, cites: [Cite]) {
  @press(:char('n'), :ctrl)
  @model.replace(at, at, [:note([])])
  @write_in_note(at, "n{name}")
  for cite in cites {
    @write_in_note(at, " ")
    @app.cite(cite)
    @model.add_to_note(at, :cite(cite))
    @write_in_note(at, "!")
  }

  @press(:enter)
}

fn Trial.take_step(edit self, step: Step, name: Int) {
  match step {
    :write(at) => @write(at, letters[name % letters.size])
    :space(at) => @write(at, ' ')
    :switch_and_write(at) => @write(at, letters[name % letters.size], is_switched: true)
    :switch_italics(at, selected) => {
      (from, to) = @select(Stretch { at, selected })
      if from == to { return }
      @press(:char('t'), :ctrl)
      @model.switch_italics(from, to)
    }
    :switch_italics_of_note(choice) => {
      marker = @open_note(choice) else return
      @press(:char('a'), :ctrl)
      @press(:char('t'), :ctrl)
      @model.switch_italics_of_note(marker)
    }
    :write_in_note(choice) => @write_in_note(@open_note(choice) else return, " w")
    :split(stretch) => {
      (from, to) = @select(stretch)
      @press(:enter)
      @model.enter(from, to)
    }
    :annotate(at, cites) => @annotate(@go_to(at), name, cites)
    :add_empty_note(choice, has_space) => {
      at = @go_to(choice)
      @press(:char('n'), :ctrl)
      @model.replace(at, at, [:note([])])
      if has_space { @write_in_note(at, " ") }
    }
    :cite(choice, cite) => {
      at = @go_to(choice)
      @app.cite(cite)
      @model.replace(at, at, [:note([:cite(cite)])])
    }
    :cite_in_note(choice, cite) => {
      marker = @open_note(choice) else return
      @app.cite(cite)
      @model.add_to_note(marker, :cite(cite))
    }
    :erase_in_note(choice) => {
      marker = @open_note(choice) else return
      @press(:backspace)
      var note = @model.note_at(marker)
      if note.pop() is not none { @model.replace(marker, marker + 1, [:note(note)]) }
    }
    :erase(stretch) => {
      (from, to) = @select(stretch)
      @press(:backspace)
      if to > 0 { @model.replace(min(from, to - 1), to, []) }
    }
    :move(at, selected, to) | :duplicate(at, selected, to) => {
      (from, end) = @select(Stretch { at, selected })
      if from == end { return }
      @press(:char(if step is :move(_, _, _) { 'x' } else { 'c' }), :ctrl)
      @model.copy_piece(from, end)
      if step is :move(_, _, _) { @model.replace(from, end, []) }
      @take_step(:paste(to), name)
    }
    :move_paragraph(choice, is_up) => {
      at = @go_to(choice)
      @press(if is_up { :up } else { :down }, :alt)
      @model.move_paragraph(at, is_up)
    }
    :cut_paragraph(choice) => {
      at = @go_to(choice)
      @press(:char('k'), :ctrl)
      @model.cut_paragraph(at)
    }
    :paste(stretch) => {
      (from, to) = @select(stretch)
      @press(:char('v'), :ctrl)
      @model.paste(from, to)
    }
    :paste_from_outside(stretch) => {
      (from, to) = @select(stretch)
      text = ["p", "p\nq", "\np\n"][name % 3]
      _ = @app.handle(:paste(text), Geometry(80, 24))
      var tokens = text.char_list().map(c => Token.letter(c))
      if text.starts_with("p") and @model.follows_italics(from) { tokens[0] = :italic('p') }
      @model.replace(from, to, tokens)
    }
    :change_style(stretch, times) => {
      (from, to) = @select(stretch)
      for _ in 0..times {
        @press(:char('l'), :ctrl)
        @model.change_style(from, to)
      }
    }
    :undo(times) => for _ in 0..times {
      @press(:char('z'), :ctrl)
      @model.undo()
    }
    :redo(times) => for _ in 0..times {
      @press(:char('y'), :ctrl)
      @model.redo()
    }
  }
}

fn Trial.check_plain_text(self) {
  notes = @model.printed_notes()
  heading: List<Text> = if notes.is_empty() { [] } else { ["Notes"] }
  expected = @model.plain_lines() + heading + notes + @model.bibliography()
  exported = export.plain_text(@app.desk.editor.paper)
  expect exported.lines().filter(line => line != "").join("\n")
    == expected.join("\n").replace("_", "")
}

fn Trial.check_rich_text(self) {
  document = read_rtf(export.rich_text(@app.desk.editor.paper))

  // Markers that touch have a raised comma between them.
  paragraphs = @model.printed_paragraphs().map(paragraph => paragraph.replace("][", "][,]["))
  expect document.paragraphs == paragraphs + @model.bibliography()
  notes = document.footnotes.map(note => "{note.replace("[", "").replace("]", ".").trim_end()}")
  expect notes == @model.printed_notes()
}

const opening: List<Step> = [
  :annotate(0, [Cite { work: :ash, pages: :one }]),
  :change_style(Stretch { at: 0 }, 2),
  :split(Stretch { at: 1 }),
  :switch_and_write(2),
  :annotate(3, [Cite { work: :ash, pages: :one }]),
  :change_style(Stretch { at: 2 }, 1),
  :split(Stretch { at: 4 }),
  :annotate(5, [Cite { work: :cole }]),
]

// Where the rows wrap has tests of its own.
fn without_spaces(rows: [Text]) -> Text { rows.join("").replace(" ", "").replace("__", "") }

fn rows_with_italics(frame: Frame) -> List<Text> {
  frame.runs().map(
    runs => runs.map(run => if run.style.italic { "_{run.text}_" } else { copy run.text }).join("")
  )
}

// The screen is tall enough for all of the essay and its notes.
fn Trial.check_screen(self) {
  notes = @model.notes()
  essay_lines = @model.text().split('\n').map(line => copy line)
  var frame = Frame.new((80, 3 * (notes + essay_lines).sum(line => line.size / 40 + 1)))

  // An open note doesn't have its last full stop yet.
  var editor = copy @app.desk.editor, top: Size = 0
  editor.close_note()
  panes.draw(edit frame, editor, edit top)

  [upper, lower] = rows_with_italics(frame).split_where(row => row.contains("─ Notes ─"))[..]
    else panic("there are two panes")
  expect without_spaces(upper) == without_spaces(essay_lines)
  expect without_spaces(lower) == without_spaces(notes)
}

// An export leaves out blank lines, so the essay itself is compared too.
fn Trial.check(self) {
  expect @app.desk.editor.paper.reachable().map(cell => prose.char_of(cell) else '*')
    == @model.tokens.map(token => if token is :letter(c) | :italic(c) { c } else { '*' })
  expect @app.desk.editor.paper.body.filter_map(cell => if cell is :line_break(style) {
    style.name
  } else {
    none
  }) == @model.styles.map(style => style.name)

  expect @app.desk.editor.paper.reachable().map(cell => cell is :letter(_, true))
    == @model.tokens.map(token => token is :italic(_))
  expect @app.desk.editor.paper.empty_note_count()
    == @model.notes().size - @model.printed_notes().size
  @check_plain_text()
  @check_rich_text()
}

fn run_steps(steps: [Step]) {
  var trial = Trial { app: App(sample_essay("", model.works)) }
  for name, step in opening + steps {
    trial.take_step(step, name)
    trial.check()
  }

  // Drawing is slow, and only depends on the essay as it is now.
  trial.check_screen()

  paper = trial.app.desk.editor.paper
  expect file_format.decode(file_format.encode(paper)) == paper
}

test "however an essay is rearranged, the screen and the exports follow the rules" (
  steps: List<Step>,
) {
  run_steps(steps)
}

// Drawn steps seldom line up like this. The second cut may take a blank line.
test "any paragraph can be cut, pasted anywhere, and brought back by undo" {
  cuts: List<Step> = [:split(Stretch { at: 1 }), :cut_paragraph(u8(each(0..8))), :cut_paragraph(2)]
  run_steps(
    cuts + [
      :paste(Stretch { at: u8(each(0..6)) }),
      :undo(3),
      :redo(2),
      :paste(Stretch { at: 0 }),
      :redo(1),
      :undo(2),
    ]
  )
}
