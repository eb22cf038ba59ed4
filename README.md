# Drafting With Footnotes

A terminal editor for essays. A note travels with its marker, the notes renumber themselves, and citations switch between full, short and "ibid." as paragraphs move. The style is Chicago's notes and bibliography.

    stet build -o tmp/footnotes
    cp examples/riots.essay tmp/
    tmp/footnotes tmp/riots.essay            # edits it, or starts an essay if there's no such file
    tmp/footnotes tmp/riots.essay --export   # just exports it

In that example, press Ctrl-D to move the first paragraph down, and watch note 5 become "Ibid."

An immediate repeat with no pages is a bare "Ibid.", and a reader will take that to mean the previous note's pages. If you mean others, give them.

| Key | What it does |
|-|-|
| Ctrl-N | Adds a note at the cursor. Write it in the lower pane, and press Enter to go back |
| Tab | Goes between the essay and the nearest note |
| Ctrl-R | Cites a source. In its list, Ctrl-N adds a source, Ctrl-E edits one and Ctrl-D removes one |
| Ctrl-P | Changes the pages of the nearest citation |
| Ctrl-X, Ctrl-C, Ctrl-V | Cut, copy and paste what you select with Shift and the arrows, or else the marker by the cursor |
| Ctrl-K | Cuts the whole paragraph |
| Ctrl-U, Ctrl-D | Move the paragraph up or down |
| Ctrl-L | Takes the paragraph, or the selected ones, from ordinary to quotation, heading, title and back |
| Ctrl-T | Makes the selected text italic, or upright if it's all italic. With no selection, it switches what you type next |
| Ctrl-Z, Ctrl-Y | Undo and redo |
| Ctrl-E | Exports |
| Ctrl-G | Lists the shortcuts |
| Ctrl-Q | Quits |

Each essay keeps its own sources. The essay and its sources are saved in the one file, as JSON, every second and at the end. An export writes two files beside it. Each has numbered notes and a bibliography of the sources cited: FILE.txt is plain text, and FILE.rtf has italics, page numbers and real footnotes, for a word processor.

A note with no citation, and no text but spaces, is empty. It stays in the essay as a reminder, with its number on the screen, but both exports leave it out with its marker, and the export says so, as in "Left out 2 empty notes." The other notes are worded as on the screen, and numbered from 1 with no gaps.

Type authors as `Christopher Hill` or `de Vries, Jan`, with a `;` between them, and editors the same way. A name can end in Jr. or Sr., as in `Martin Luther King Jr.`, `Martin Luther King, Jr.` or `King, Martin Luther, Jr.` No other word is a suffix. End a name with a comma to keep it whole, as in `Bank of England,` or `George III,`. The form refuses any other name that has `and`, `&` or `et al.` in it, or after its first word a Jr. or Sr. that's misplaced or in small letters, and says how to put it right. For an edited collection, fill in a book's Editors and leave Authors blank.

Type a title with its own quotation marks. In the title or short title of an article, chapter or document, double marks print as single ones, so `Notes on "Bread"` gives “Notes on ‘Bread.’” The titles of books and journals print as typed.

## Styles and italics
| Style | On the screen | In the plain text | In the RTF |
|-|-|-|-|
| Ordinary | Its first line is indented, except after a quotation | As typed | Double-spaced, and indented as on the screen |
| Quotation | Every line is set in further | Begins with four spaces | Single-spaced, and set in half an inch |
| Heading | Bold and flush left | Has a line of `-` under it | Bold, flush left, in the outline, and kept with what follows |
| Title | Bold, underlined and centered | Has a line of `=` under it | Bold, centered, and kept with what follows |

A paragraph keeps its style when it's moved, cut whole or split, but Enter at its end or start adds an ordinary one. Joined paragraphs have the first one's style, or the last one's if nothing of the first is left. Pasted text takes the style of where it lands, except that a selection with line breaks brings the style of each paragraph that it makes by itself.

What you type is italic if the character before it is, and then the title bar says "Typing italics". Italics go with text that you cut, copy or move. Ctrl-T leaves markers and citations alone, and the plain text doesn't show italics.

## What's kept
Before a window first replaces the file that it opened, it keeps that file as it was. That happens once a window, and not for a new essay or one that you only read. If it can't be kept, the essay is still saved, and a warning says that there's no backup.

Before an export replaces FILE.txt or FILE.rtf, it keeps that file and says where, unless it's exactly what the program last exported there or is about to write. It tells by its record in FILE.exported, and keeps the file if it can't tell. If a file can't be kept, it isn't replaced, and the export fails.

Once the program has found the essay's file missing or with no bytes, the exports may be the last copy of your work. So those that are there are kept before they're replaced, though they're its own, even if you save first or export in a later sitting. After that, exports are replaced as usual.

Files are kept byte for byte in the folder FILE.kept, as `1-draft`, `2-draft.txt` and so on, each numbered one above the highest there. The program never replaces or removes them, so clear them out when you like.

If only an essay's owner can read it, the same goes for every file that's kept, copied or exported from it.

To get a kept essay back, copy it to a new name and open that. The highest number is the latest.

    cp draft.kept/1-draft recovered
    tmp/footnotes recovered

It's the essay as you opened it, so text that you wrote and removed in one sitting isn't in it. If you open a kept essay where it is and edit it, it's left alone, and your work is saved beside it, as in `1-draft.copy`. That window goes on saving there, and you can export it as often as you like.

## Limits
- A change to a source can't be undone, and changing its kind drops the fields that the new kind lacks.
- A source that's entered twice is two sources, so it's cited in full twice and is in the bibliography twice.
- After an empty note, a note's number in the exports is lower than on the screen, so a "see note 7" that you typed may point elsewhere. A repeat that follows an empty note is a short citation, not "ibid.", even in the exports.
- "Ibid." has a capital only at the start of a sentence. It has a small letter after `cf.`, `cp.`, `e.g.`, `i.e.`, `esp.` and `viz.`, but any other abbreviation's full stop is taken to end a sentence, so you get "Hay et al. Ibid., 5." It also has one if it's alone, but for spaces, in round or square brackets after any word, number or citation in its note. So it's `Bread rose. (ibid., 6)`, but `Bread rose. (Ibid., 6.)`
- A typed "[1]" looks like a marker in the plain text, though not in the RTF.
- Sources that would shorten alike get longer short citations, whatever the kind or number of spaces between their words, and whether their apostrophes and quotation marks are straight or curly. They keep their whole title and date, and if need be the first other thing that differs, as in "Sidney Webb, Diary (1926)".
- An ordinary paragraph that follows a quotation isn't indented, on the screen or in the RTF, even if you meant a new paragraph or left a blank line.
- Guillemets don't count as double marks. They print as typed inside a quoted title, and a title is still shortened at a colon between them.
- A title is also shortened at a colon inside single marks. A first `A` or `An` is dropped even if it isn't an article, so `An Lushan and the Tang` shortens to "Lushan and the Tang".
- In a quoted title, a straight mark after a dash closes, and `12"` prints with a single mark.
- A search for `E.P. Thompson` misses `E. P. Thompson`.
- Numbers file as text, so "Volume 10" comes before "Volume 2". Initials file by their spacing, so `Edward Thompson` comes between `E. P. Thompson` and `E.P. Thompson`.
- A note of only a zero-width space isn't empty, so it's exported as a bare number.
- Canceling Ctrl-P from the essay leaves the cursor in the note. Ctrl-J is Enter in the essay, but not in the source dialogs.
- If you put an older essay in a lost one's place before the program has found and recorded the loss, its exports are replaced as usual.
- A file counts as kept if its name begins with digits and `-`, and its folder's name ends in `.kept`, either as you typed it or with all links followed. So `backups/1-draft` isn't protected under that name, even if `draft.kept` is a link to `backups`. And `1-draft.copy` counts as kept when you open it again, so that sitting's work goes to `1-draft.copy.copy`.
- Only an essay that its owner alone can read counts as private. If its group can read it too, its backups, copies and exports get the usual permissions for a new file.
- An essay that has styles or italics can't be opened by an earlier version of this program.

## What's proved
The proofs are about commands that finish. Indexes and the cursor's bounds are checked at run time, and a key that fails such a check is dropped. A "source" is one entry in your list, so a book that you enter twice counts as two.

**Notes and citations**
- The list of notes has each marker's own note, numbered from 1 in reading order with no gaps.
- A citation is in full just when it's the first mention of its source.
- It's "ibid." just when the previous note cites that source and no other, and no other comes before it in its own note. An empty note counts as the previous note, even in the exports.
- "Ibid." leaves out the pages that you gave just when every citation before it, in its own note and the previous one, has those same pages.
- The bibliography's list has each source that a note cites, once, and no other.

**Editing**

These are about the essay's text and notes. That a command leaves your list of sources alone isn't proved.
- Ctrl-X in the essay cuts just the selection, or else the marker by the cursor. That goes on the clipboard whole, with its notes, as does a selection that you copy. Pasting it in the essay puts in exactly those words, italics and notes. Which styles the paragraphs have after either is only tested.
- Ctrl-K takes just the cursor's paragraph, and puts it on the clipboard unless it's blank. In the essay, it's pasted whole, above or below the cursor's paragraph.
- A paragraph that moves changes places with the nearest one that isn't blank. The move is refused only if there's none, or the paragraph is blank itself.
- Moving a paragraph, or cutting it with Ctrl-K and pasting it in the essay, never breaks up a paragraph or runs two together, so no marker leaves its words. Every paragraph keeps its style and italics.
- Ctrl-L changes nothing in the essay and its notes but styles. Ctrl-T changes nothing but italics, and in the essay it leaves the notes alone.
- While the cursor stays in a note, no command but undo or redo changes the essay or another note. Editing a source still rewords every note that cites it.
- Undo brings back the essay and its notes, with their styles and italics, exactly as they were before each edit, all the way to the first, and redo reverses it. Only a typed character can be undone together with the edit before it.

**What's printed**

The proofs about a note's wording and about the plain text compare only digits and English letters, whatever their case. Spaces, punctuation, accented letters and other alphabets are only tested there.
- A note has your words and each citation in order. Each citation is full, short or "ibid." as the rules above say, and is made from its own source and pages. What a full or short citation or a bibliography entry says is only tested.
- A paragraph that's wrapped for the screen keeps all of its text, and each marker's own number. A wrapped note keeps its number and its wording. Scrolling and drawing them are only tested.
- What's gathered for an export leaves out the empty notes and their markers. It has every other note once, with its wording, at its own marker, and numbered from 1 with no gaps. It has every paragraph that isn't left blank, with its style, and an entry for each cited source.
- The plain text has those paragraphs, then each of those notes after its number, then those entries. That the RTF has them is only tested, as is writing either file.

## What's only tested
- The exact text of both panes and both exports, with its punctuation, capitals, italics and other alphabets. It's compared with a simple model after drawn runs of typing, citing, cutting, pasting, moving, changing styles and italics, undo and redo. A small reader in the tests reads the RTF back, but it hasn't been opened in a word processor.
- What an export says of empty notes, that it leaves them in the essay, and that the example, which has none, exports as it used to.
- That the control characters in a hand-edited essay are exported as spaces, wherever they are.
- Which paragraphs Ctrl-L changes and which text Ctrl-T does, the styles after Enter, erasing and pasting, and when typing is italic. These are compared with the same model.
- That italics never change a note's capitals or punctuation, on random notes.
- How each style looks on the screen and in the RTF, and the page numbers.
- Which rows and notes are in sight as the essay scrolls, and the note's number on the dividing line.
- The words of a full citation, a short one and an entry, even that they give the author, title and pages, and where a title is shortened.
- The quotation marks inside a quoted title, and the punctuation after it, on random titles.
- Telling apart sources that shorten alike, however their spaces and marks are typed, and the bibliography's order.
- Reading names and their suffixes, putting editors in place of authors, and searching the sources. These are compared with a simple model, on random people whose names are typed in each way.
- Which names the source's form refuses, on random names.
- Which command each key runs, where the cursor goes, what typing, erasing, adding a note and citing do, cutting and pasting inside a note, that typing is undone a word at a time, and the messages.
- Saving and reading back, including styles and italics, kills, power cuts, a full disk, a file that's deleted or replaced while it's open, and two windows that save or export.
- Keeping files. What an export keeps is compared with a simple model, also after the essay's file is removed or emptied, and the backup is looked for after random sittings. Both are tried with kills, power cuts, a failing disk and several windows at once.
- That a kept file is never replaced, after random saves and exports in a folder that's been renamed or linked.
- That what's made from a private essay is private, after random saves and exports.
- A thesis of 100,000 words and 3,000 notes, where a key takes 15 to 30 ms, depending on the machine.
