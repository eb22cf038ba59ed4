// Checks the rules from end to end. Keys go to the app and to a plain model, which is written from
// the spec alone, and the export has to be what the model says.
import extra/tui { Key, Mods }
import ./export
import ./samples { sample_essay }
import ./sources { Source }

const works: List<Source> = [
  Source { authors: "A Ash", title: "Alder: One" },
  Source { authors: "B Birch", title: "Beech: Two" },
  Source { authors: "C Cole", title: "Cedar: Three" },
]

table Wording | full: Str              | short: Str     | entry: Str {
  ash         | "A Ash, Alder: One"    | "Ash, Alder"   | "Ash, A. Alder: One."
  birch       | "B Birch, Beech: Two"  | "Birch, Beech" | "Birch, B. Beech: Two."
  cole        | "C Cole, Cedar: Three" | "Cole, Cedar"  | "Cole, C. Cedar: Three."
}

// A note's name shows that it's the same note wherever it goes.
type Token = letter | line_break | note(name: Int, cites: List<Wording>)

type Step =
  | write(at: u8)
  | split(at: u8)
  | annotate(at: u8, cites: List<Wording>)
  | erase(at: u8)
  | move(from: u8, size: u8, to: u8)
  | duplicate(from: u8, size: u8, to: u8)
  | move_paragraph(at: u8, is_up: Bool)

fn model_notes(tokens: [Token]) -> List<Text> {
  var lines = List<Text>(), mentioned = List<Wording>(), previous = List<Wording>()
  for token in tokens {
    :note(name, cites) = token else continue
    var line = "{lines.size + 1}. n{name}"
    for index, work in cites {
      is_repeat =
        not previous.is_empty() and (previous + cites[..index]).all(other => other == work)
      line.add(
        " {if not mentioned.has(work) { work.full } else if is_repeat { "ibid." } else { work.short }}!"
      )
      mentioned.push(work)
    }

    lines.push(line)
    previous = cites
  }

  lines
}

// The lines of the export that aren't blank.
fn model_export(tokens: [Token]) -> List<Text> {
  var body = "", number = 0, cited = List<Wording>()
  for token in tokens {
    match token {
      :letter => body.add("x")
      :line_break => body.add("\n")
      :note(_, cites) => {
        number += 1
        body.add("[{number}]")
        cited.extend(cites)
      }
    }
  }

  var lines = filled_lines(body)
  if number > 0 { lines.append(["Notes"] + model_notes(tokens)) }
  if not cited.is_empty() { lines.push("Bibliography") }
  for work in Wording.all {
    if cited.has(work) { lines.push(work.entry) }
  }

  lines
}

fn filled_lines(text: Str) -> List<Text> {
  text.lines().filter(line => line != "").map(line => copy line)
}

fn model_move_paragraph(edit tokens: List<Token>, at: Size, is_up: Bool) {
  var paragraphs = tokens.split_where(token => token is :line_break).map(part => copy part)
  own = tokens[..at].count(token => token is :line_break)
  filled = List
    .filled_by(paragraphs.size, index => index)
    .filter(index => not paragraphs[index].is_empty())
  rank = filled.find(own) else return
  paragraphs.swap(own, filled.get(if is_up { rank - 1 } else { rank + 1 }) else return)
  tokens = paragraphs.join([Token.line_break])
}

fn App.press(edit self, key: Key, mods: Mods = :plain) {
  _ = @handle(:key(key, mods), Geometry(80, 24))
}

fn App.type_text(edit self, text: Str) {
  for c in text.chars { @press(:char(c)) }
}

// Puts the cursor at a position that's drawn from `choice`, and returns that.
fn App.go_to(edit self, choice: u8) -> Size {
  at = Int(choice) % (@desk.editor.paper.body.size + 1)
  @desk.editor.move_to(at, selects: false)
  at
}

fn take_step(edit app: App, edit tokens: List<Token>, step: Step, name: Int) {
  match step {
    :write(at) => {
      tokens.insert(app.go_to(at), :letter)
      app.type_text("x")
    }
    :split(at) => {
      tokens.insert(app.go_to(at), :line_break)
      app.press(:enter)
    }
    :annotate(at, cites) => {
      tokens.insert(app.go_to(at), :note(name, cites))
      app.press(:char('n'), :ctrl)
      app.type_text("n{name}")
      for work in cites {
        app.type_text(" ")
        app.desk.editor.cite(essay.Citation {
          source: app.desk.editor.paper.listed_sources()[Int(work)],
        })

        app.type_text("!")
      }

      app.press(:enter)
    }
    :erase(choice) => {
      at = app.go_to(choice)
      if at > 0 { tokens.remove(at - 1) }
      app.press(:backspace)
    }
    :move(choice, size, to) | :duplicate(choice, size, to) => {
      from = app.go_to(choice)
      piece = copy tokens[from..].first_items(Int(size) % 6 + 1)
      if piece.is_empty() { return }
      for _ in piece { app.press(:right, :shift) }
      app.press(:char(if step is :move(_, _, _) { 'x' } else { 'c' }), :ctrl)
      if step is :move(_, _, _) { tokens.remove_range(from, from + piece.size) }
      at = app.go_to(to)
      tokens.replace_range(at, at, piece)
      app.press(:char('v'), :ctrl)
    }
    :move_paragraph(at, is_up) => {
      model_move_paragraph(edit tokens, app.go_to(at), is_up)
      app.press(if is_up { :up } else { :down }, :alt)
    }
  }
}

test "however an essay is rearranged, its export follows the rules" (steps: List<Step>) {
  var app = App(sample_essay("", works)), tokens = List<Token>()
  opening: List<Step> = [
    :annotate(0, [:ash]),
    :split(1),
    :write(2),
    :annotate(3, [:ash]),
    :split(4),
    :annotate(5, [:cole]),
  ]
  for name, step in opening + steps {
    take_step(edit app, edit tokens, step, name)

    // Capitals have tests of their own.
    exported = export.plain_text(app.desk.editor.paper).replace("Ibid.", "ibid.")
    expect filled_lines(exported) == model_export(tokens)
  }
}
