// A plain model of an essay, which is written from the spec alone and shares no code with the
// program. src/app.tests gives it and the app the same keys.
import ./sources { Source }

pub const works: List<Source> = [
  Source { authors: "A Ash", title: "Alder: One" },
  Source { authors: "B Birch", title: "Beech: Two" },
  Source { authors: "C Cole", title: "Cedar: Three" },
]

// Italics are between underscores.
pub table Work | full: Str                | short: Str       | entry: Str {
  ash          | "A Ash, _Alder: One_"    | "Ash, _Alder_"   | "Ash, A. _Alder: One_."
  birch        | "B Birch, _Beech: Two_"  | "Birch, _Beech_" | "Birch, B. _Beech: Two_."
  cole         | "C Cole, _Cedar: Three_" | "Cole, _Cedar_"  | "Cole, C. _Cedar: Three_."
}

// There are few, so that citations often give the same ones.
pub table Pages | typed: Str {
  whole         | ""
  one           | "7"
  several       | "7–9"
}

pub data Cite { work: Work, pages: Pages = :whole }

pub type NoteToken = letter(Char) | italic(Char) | cite(Cite)
pub type Token = letter(Char) | italic(Char) | note(List<NoteToken>)

fn is_break(token: Token) -> Bool { token is :letter('\n') }

fn is_blank(paragraph: Paragraph) -> Bool {
  paragraph.tokens.all(token => token is :letter(' ') | :italic(' '))
}

fn is_empty_note(token: Token) -> Bool {
  token is :note(note) and note.all(inside => inside is :letter(' ') | :italic(' '))
}

// These are in the order that Ctrl-L goes through them.
pub type Style = ordinary | quotation | heading | title

type Paragraph { style: Style = :ordinary, tokens: List<Token> = [] }

type Clipboard = empty | piece(List<Paragraph>) | paragraph(Paragraph)

type Cursor = in_essay(at: Size) | end_of_note(marker: Size)

// Undo and redo keep whole copies of the essay.
pub type Model {
  pub readonly tokens: List<Token> = [],
  // There's one for each paragraph.
  pub readonly styles: List<Style> = [:ordinary],
  clipboard: Clipboard = :empty,
  past: List<List<Paragraph>> = [],
  future: List<List<Paragraph>> = [],
  // Where the last edit left the cursor, if it was a typed character.
  typed_to: Cursor? = none,
}

pub fn Model.new() -> Model { Model {} }

fn Model.paragraphs(self) -> List<Paragraph> {
  parts = @tokens.split_where(is_break)
  List.filled_by(parts.size, index => Paragraph { style: @styles[index], tokens: parts[index] })
}

fn Model.restore(edit self, paragraphs: [Paragraph]) {
  @tokens = paragraphs.map(paragraph => paragraph.tokens).join([Token.letter('\n')])
  @styles = paragraphs.map(paragraph => paragraph.style)
}

fn Model.set_paragraphs(edit self, paragraphs: [Paragraph]) {
  @past.push(@paragraphs())
  @restore(paragraphs)
  @future.clear()
  @typed_to = none
}

fn Model.index_at(self, at: Size) -> Size { @tokens[..at].count(is_break) }

// Returns the part of each paragraph that's between two positions.
fn Model.between(self, from: Size, to: Size) -> List<Paragraph> {
  parts = @tokens[from..to].split_where(is_break)
  styles = @styles[@index_at(from)..]
  List.filled_by(parts.size, index => Paragraph { style: styles[index], tokens: parts[index] })
}

// Takes out what's between two positions. `fill` is given what's left of the paragraphs at each
// end, and returns the paragraphs that stand in their place.
fn Model.rewrite(
  edit self,
  from: Size,
  to: Size,
  fill: fn(Paragraph, Paragraph) -> List<Paragraph>,
) {
  (above, below) = (@between(0, from), @between(to, @tokens.size))
  @set_paragraphs(above[..above.size - 1] + fill(above[above.size - 1], below[0]) + below[1..])
}

fn joined_style(head: Paragraph, tail: Paragraph) -> Style {
  if head.tokens.is_empty() { tail.style } else { head.style }
}

// The tokens take the style of where they land.
pub fn Model.replace(edit self, from: Size, to: Size, tokens: [Token]) {
  @rewrite(from, to, (head, tail) => {
    all = head.tokens + tokens + tail.tokens
    all.split_where(is_break)
      .map(part => Paragraph { style: joined_style(head, tail), tokens: part })
  })
}

pub fn Model.enter(edit self, from: Size, to: Size) {
  @rewrite(from, to, (head, tail) => {
    style = joined_style(head, tail)
    (upper, lower) = (Paragraph { ..head, style }, Paragraph { ..tail, style })
    if tail.tokens.is_empty() { return [upper, Paragraph {}] }
    if head.tokens.is_empty() { [Paragraph {}, lower] } else { [upper, lower] }
  })

  @typed_to = :in_essay(from + 1)
}

pub fn Model.change_style(edit self, from: Size, to: Size) {
  var chosen: List<Size> = if from == to { [@index_at(from)] } else { [] }
  for at in from..to {
    if not is_break(@tokens[at]) { chosen.push(@index_at(at)) }
  }

  first = chosen.first() else return
  var paragraphs = @paragraphs()
  for index in chosen {
    paragraphs[index].style = Style.all[(Int(@styles[first]) + 1) % 4]
  }

  @set_paragraphs(paragraphs)
}

pub fn Model.switch_italics(edit self, from: Size, to: Size) {
  has_upright = @tokens[from..to].any(token => token is :letter(c) and c != '\n')
  var switched = Model { tokens: @tokens, styles: @styles }
  for at in from..to {
    match @tokens[at] {
      :letter(c) if c != '\n' => switched.tokens[at] = :italic(c)
      :italic(c) if not has_upright => switched.tokens[at] = :letter(c)
      else => {}
    }
  }

  if switched.tokens != @tokens { @set_paragraphs(switched.paragraphs()) }
}

pub fn Model.switch_italics_of_note(edit self, marker: Size) {
  note = @note_at(marker)
  has_upright = note.any(token => token is :letter(_))
  switched = note.map(token => match token {
    :letter(c) => NoteToken.italic(c)
    :italic(c) if not has_upright => NoteToken.letter(c)
    else => token
  })

  if switched != note { @replace(marker, marker + 1, [:note(switched)]) }
}

pub fn Model.undo(edit self) {
  earlier = @past.pop() else return
  @future.push(@paragraphs())
  @restore(earlier)
}

pub fn Model.redo(edit self) {
  later = @future.pop() else return
  @past.push(@paragraphs())
  @restore(later)
}

// Typing is undone a word at a time.
fn Model.continues_word(self, cursor: Cursor, c: Char) -> Bool {
  @typed_to == cursor and @future.is_empty() and c != ' '
}

pub fn Model.follows_italics(self, at: Size) -> Bool { @tokens.get(at - 1) is some(:italic(_)) }

pub fn Model.write(edit self, at: Size, c: Char, is_switched: Bool) {
  continues_word = @continues_word(:in_essay(at), c)
  @replace(at, at, [if @follows_italics(at) != is_switched { :italic(c) } else { :letter(c) }])
  if continues_word { _ = @past.pop() }
  @typed_to = :in_essay(at + 1)
}

pub fn Model.write_in_note(edit self, marker: Size, c: Char) {
  continues_word = @continues_word(:end_of_note(marker), c)
  is_italic = @note_at(marker).last() is some(:italic(_))
  @add_to_note(marker, if is_italic { :italic(c) } else { :letter(c) })
  if continues_word { _ = @past.pop() }
  @typed_to = :end_of_note(marker)
}

pub fn Model.add_to_note(edit self, marker: Size, token: NoteToken) {
  @replace(marker, marker + 1, [:note(@note_at(marker) + [token])])
}

pub fn Model.note_at(self, marker: Size) -> List<NoteToken> {
  :note(note) = @tokens[marker] else panic("that isn't a marker")
  note
}

pub fn Model.markers(self) -> List<Int> {
  List.filled_by(@tokens.size, at => Int(at)).filter(at => @tokens[at] is :note(_))
}

pub fn Model.move_paragraph(edit self, at: Size, is_up: Bool) {
  var paragraphs = @paragraphs()
  own = @index_at(at)
  filled =
    List.filled_by(paragraphs.size, index => index).filter(index => not is_blank(paragraphs[index]))
  rank = filled.find(own) else return
  paragraphs.swap(own, filled.get(if is_up { rank - 1 } else { rank + 1 }) else return)
  @set_paragraphs(paragraphs)
}

pub fn Model.copy_piece(edit self, from: Size, to: Size) { @clipboard = :piece(@between(from, to)) }

pub fn Model.cut_paragraph(edit self, at: Size) {
  if @paragraphs() == [Paragraph {}] { return }
  var paragraphs = @paragraphs()
  own = @index_at(at)
  if not is_blank(paragraphs[own]) { @clipboard = :paragraph(paragraphs[own]) }
  paragraphs.remove(own)
  if paragraphs.is_empty() { paragraphs.push(Paragraph {}) }
  @set_paragraphs(paragraphs)
}

// The cursor is at `to`.
pub fn Model.paste(edit self, from: Size, to: Size) {
  match copy @clipboard {
    :empty => {}
    :piece(parts) if parts.size == 1 => @replace(from, to, parts[0].tokens)
    :piece(parts) => @rewrite(from, to, (head, tail) => {
      var pasted = copy parts
      last = parts.size - 1
      if not head.tokens.is_empty() {
        pasted[0] = Paragraph { ..head, tokens: head.tokens + parts[0].tokens }
      }

      if not tail.tokens.is_empty() {
        pasted[last] = Paragraph { ..tail, tokens: parts[last].tokens + tail.tokens }
      }

      pasted
    })
    :paragraph(whole) => {
      var paragraphs = @paragraphs()
      own = @index_at(to)
      paragraphs.insert(if to == 0 or is_break(@tokens[to - 1]) { own } else { own + 1 }, whole)
      @set_paragraphs(paragraphs)
    }
  }
}

// `recent` has the citations of the previous note, and those of this one so far.
fn wording(cite: Cite, is_first: Bool, recent: [Cite], before: Str) -> Text {
  pages = if cite.pages is :whole { "" } else { ", {cite.pages.typed}" }
  if is_first { return "{cite.work.full}{pages}" }
  if recent.is_empty() or recent.any(other => other.work != cite.work) {
    return "{cite.work.short}{pages}"
  }

  starts_sentence =
    before.is_blank() or before.trim().ends_with("!") or before.trim().ends_with(".")
  ibid = if starts_sentence { "Ibid." } else { "ibid." }
  if recent.all(other => other == cite) { ibid } else { "{ibid}{pages}" }
}

// Returns each note with its number.
pub fn Model.notes(self) -> List<Text> {
  var lines = List<Text>(), mentioned = List<Work>(), previous = List<Cite>()
  for marker in @markers() {
    var line = "", cites = List<Cite>(), follows_cite = false
    var note = @note_at(marker)
    while note.last() is some(:letter(' ') | :italic(' ')) { _ = note.pop() }
    for token in note {
      match token {
        :italic(c) => line.add("_{c}_")
        :letter(c) => line.push_char(c)
        :cite(cite) => {
          if follows_cite { line.add("; ") }
          recent = if previous.is_empty() { List<Cite>() } else { previous + cites }
          line.add(wording(cite, not mentioned.has(cite.work), recent, line.replace("_", "")))
          mentioned.push(cite.work)
          cites.push(cite)
        }
      }

      follows_cite = token is :cite(_)
    }

    stop = if follows_cite and not line.trim_end().ends_with(".") { "." } else { "" }
    lines.push("{lines.size + 1}. {line}".replace("__", "").trim_end() + stop)
    previous = cites
  }

  lines
}

// Returns the essay with a number for each marker.
pub fn Model.text(self) -> Text {
  var text = "", number = 0
  for token in @tokens {
    match token {
      :letter(c) => text.push_char(c)
      :italic(c) => text.add("_{c}_")
      :note(_) => {
        number += 1
        text.add("[{number}]")
      }
    }
  }

  text.replace("__", "")
}

// The notes that aren't empty are exported in the same words, and numbered from 1.
pub fn Model.printed_notes(self) -> List<Text> {
  var lines = List<Text>()
  markers = @markers()
  for index, line in @notes() {
    if is_empty_note(@tokens[markers[index]]) { continue }
    lines.push("{lines.size + 1}{line.trim_prefix("{index + 1}")}")
  }

  lines
}

fn Model.printed_text(self) -> Text {
  Model { tokens: @tokens.filter(token => not is_empty_note(token)) }.text()
}

pub fn Model.printed_paragraphs(self) -> List<Text> {
  @printed_text()
    .lines()
    .filter(line => not line.replace("_", "").is_blank())
    .map(line => copy line)
}

// Returns the lines of the plain text that have the essay.
pub fn Model.plain_lines(self) -> List<Text> {
  var lines = List<Text>()
  for index, line in @printed_text().replace("_", "").lines() {
    if line.is_blank() { continue }
    style = @styles[index]
    lines.push(if style is :quotation { "    {line}" } else { "{line}" })
    if style is :heading { lines.push("-".repeat(line.char_count())) }
    if style is :title { lines.push("=".repeat(line.char_count())) }
  }

  lines
}

fn Model.cites(self, work: Work) -> Bool {
  @markers().any(at => @note_at(at).any(token => token is :cite(cite) and cite.work == work))
}

// Returns the heading and the entries, or nothing if no source is cited.
pub fn Model.bibliography(self) -> List<Text> {
  entries = Work.all.filter(work => @cites(work)).map(work => copy work.entry)
  if entries.is_empty() { entries } else { ["Bibliography"] + entries }
}
