# Drafting With Footnotes

A terminal editor for essays. A note travels with its marker, the notes renumber themselves, and citations switch between full, short and "ibid." as paragraphs move. The style is Chicago's notes and bibliography.

    stet build -o tmp/footnotes
    cp examples/riots.essay tmp/
    tmp/footnotes tmp/riots.essay            # edits it, or starts an essay if there's no such file
    tmp/footnotes tmp/riots.essay --export   # just exports it

In that example, press Ctrl-D to move the first paragraph down, and watch note 5 become "Ibid."

An immediate repeat with no pages is a bare "Ibid.", and a reader will take that to mean the previous note's pages. If you mean others, give them.

| Key | What it does |
|-|-|
| Ctrl-N | Adds a note at the cursor. Write it in the lower pane, and press Enter to go back |
| Tab | Goes between the essay and the nearest note |
| Ctrl-R | Cites a source. In its list, Ctrl-N adds a source, Ctrl-E edits one and Ctrl-D removes one |
| Ctrl-P | Changes the pages of the nearest citation |
| Ctrl-X, Ctrl-C, Ctrl-V | Cut, copy and paste what you select with Shift and the arrows, or else the marker by the cursor |
| Ctrl-K | Cuts the whole paragraph |
| Ctrl-U, Ctrl-D | Move the paragraph up or down |
| Ctrl-Z, Ctrl-Y | Undo and redo |
| Ctrl-E | Exports |
| Ctrl-G | Lists the shortcuts |
| Ctrl-Q | Quits |

Each essay keeps its own sources. The essay and its sources are saved in the one file, as JSON, every second and at the end. An export replaces two files beside it, each with numbered notes and a bibliography of the sources cited: FILE.txt is plain text, and FILE.rtf has italics and real footnotes, for a word processor.

Type authors as `Christopher Hill` or `de Vries, Jan`, with a `;` between them, and editors the same way. A name can end in Jr. or Sr., as in `Martin Luther King Jr.`, `Martin Luther King, Jr.` or `King, Martin Luther, Jr.` No other word is a suffix. End a name with a comma to keep it whole, as in `Bank of England,` or `George III,`. For an edited collection, fill in a book's Editors and leave Authors blank.

## What's proved
- The list of notes has each marker's own note, numbered from 1 in reading order with no gaps.
- A citation is chosen to be in full just when it's the first mention of its source.
- It's chosen to be "ibid." just when the previous note cites that source and no other, and no other comes before it in its own note. "Ibid." drops its pages only if those citations all gave the same ones.
- The bibliography's list has each source that a note cites, once, and no other.
- What you cut from the essay with Ctrl-X goes on the clipboard whole, with its notes, and pasting it in the essay puts in exactly that.
- Moving a paragraph doesn't lose, add or change a letter or a note.

## What's only tested
- Turning those lists and choices into words, on the screen and in the exports, and the bibliography's order. The plain text is compared with a simple model after random rearrangements. The RTF is checked as text, and hasn't been opened in a word processor.
- Reading names and their suffixes, putting editors in place of authors, and searching the sources. These are compared with a simple model, on random people whose names are typed in each way.
- Where a moved paragraph lands, Ctrl-K and pasting what it cut, copying, editing inside a note, undo, and the keys.
- Saving, including kills, power cuts, a full disk and two windows at once.
- A thesis of 100,000 words and 3,000 notes, where a key takes about 15 ms.
