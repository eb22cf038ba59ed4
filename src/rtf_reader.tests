// Reads RTF as a word processor would, so that a test can check what the student's reader will see.
// It knows just the commands that an essay needs, and panics at any other, or at a stray brace.

type Target = essay | footnote | header | nowhere

// What a pair of braces puts back when it closes.
type Group {
  target: Target = :essay,
  is_italic: Bool = false,
  is_raised: Bool = false,
  // The other commands that are in force, with their numbers.
  layout: List<Text> = [],
  font: List<Text> = [],
}

pub type Document {
  // Italics are between underscores, and whatever is raised is in brackets.
  pub readonly paragraphs: List<Text> = [],
  pub readonly footnotes: List<Text> = [],
  // The page's number is a #.
  pub readonly header: Text = "",
  // All the text in the order that it's read, with the layout and font of each stretch.
  pub readonly looks: List<(Text, Text)> = [],
}

type Reader {
  document: Document = Document {},
  groups: List<Group> = [],
  paragraph: Text = "",
  // The first half of a character that takes two \u commands.
  high_unit: Int? = none,
}

const opening_commands = "rtf ansi deff uc f froman ftnbj"
const layout_commands = "fi li sl slmult sa ql qc qr pagebb keepn outlinelevel"

fn Reader.group(self) -> edit Group { @groups[@groups.size - 1] }

fn Reader.show(edit self, text: Str) {
  group = copy @group()
  shown = if group.is_raised { "[{text}]" } else if group.is_italic { "_{text}_" } else { "{text}" }
  match group.target {
    :essay => @paragraph.add(shown)
    :footnote => @document.footnotes[@document.footnotes.size - 1].add(shown)
    :header => @document.header.add(shown)
    :nowhere => return
  }

  look = (group.layout + group.font).sorted().join(" ")
  if @document.looks.last()?.1 != look { @document.looks.push(("", look)) }
  @document.looks[@document.looks.size - 1].0.add(text)
}

fn Reader.show_unit(edit self, signed: Int) {
  if not -32768 <= signed <= 32767 { panic("RTF's numbers have 16 bits") }
  var code = signed.floor_mod(65536)
  if code is 0xd800..=0xdbff {
    @high_unit = code
    return
  }

  if @high_unit.take() is some(high) { code = 0x10000 + (high - 0xd800) * 1024 + (code - 0xdc00) }
  @show("{Char.of(u32(code)) else panic("that's no character")}")
}

fn Reader.obey(edit self, command: Str, number: Int?) {
  whole = command + (number.map(given => "{given}") else "")
  match command {
    "fonttbl" => @group().target = :nowhere
    "footnote" => {
      @group().target = :footnote
      @document.footnotes.push("")
    }
    // A marker comes just before its footnote.
    "chftn" => @show("{@document.footnotes.size + if @group().target is :essay { 1 } else { 0 }}")
    "i" => @group().is_italic = true
    "super" => @group().is_raised = true
    "plain" => @group() = Group { target: @group().target, layout: @group().layout }
    "header" => @group().target = :header
    "chpgn" => @show("#")
    "b" | "fs" => @group().font.push(whole)
    "pard" => @group().layout.clear()
    _ if layout_commands.words().has(command) => @group().layout.push(whole)
    "par" if @group().target is :header => {}
    "par" => @document.paragraphs.push(replace(edit @paragraph, ""))
    "u" => @show_unit(number else panic("a character has a number"))
    else => if not opening_commands.words().has(command) { panic("{command} isn't a command") }
  }
}

// Reads what follows a backslash, and returns the rest.
fn Reader.read_command(edit self, rtf: Str) -> Str {
  if rtf[0] is '\\' | '{' | '}' {
    @show(rtf[..1])
    return rtf[1..]
  }

  name_end = rtf.skip(0, ascii_set_where(c => c is 'a'..='z'))
  end = rtf.skip(name_end, ascii_set("-0123456789"))
  @obey(rtf[..name_end], rtf[name_end..end].to_int())

  // One space may end a command, and \u is followed by a stand-in.
  rest = rtf[end..].trim_prefix(" ")
  if rtf[..name_end] == "u" { rest[1..] } else { rest }
}

pub fn read_rtf(rtf: Str) -> Document {
  if not rtf.starts_with(`{\rtf1`) or not rtf.is_ascii() { panic("that isn't RTF") }
  var reader = Reader { groups: [Group {}] }, rest = rtf[1..]
  while not reader.groups.is_empty() {
    (next, after) = (rest[..1], rest[1..])
    rest = after
    match next {
      "\{" => reader.groups.push(reader.group())
      "}" => _ = reader.groups.pop()
      "\\" => rest = reader.read_command(after)
      "\n" => {}
      else => reader.show(next)
    }
  }

  if not rest.is_blank() or reader.paragraph != "" { panic("something follows the last paragraph") }
  Document {
    ..reader.document,
    paragraphs: reader.document.paragraphs.map(text => text.replace("__", "")),
    footnotes: reader.document.footnotes.map(text => text.replace("__", "")),
  }
}

test "the reader numbers footnotes, and knows italics and escapes" {
  document = read_rtf(`{\rtf1 \{a{\super\chftn}{\footnote{\super\chftn} {\i b\u233?}c}\par}`)
  expect document.paragraphs == ["\{a[1]"] and document.footnotes == ["[1] _bé_c"]
}
