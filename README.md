# Drafting With Footnotes

This is a terminal editor for history essays, which tend to be rearranged right up to the deadline. You attach each note to a point in the text, and cite sources from a list that you keep. When you move a paragraph, its notes go with it and are renumbered, and each citation becomes full, short or "ibid." to suit its new place. You can then export the essay with its numbered notes and a bibliography, in Chicago's notes and bibliography style.

## Write your first essay
Build the program, and give it the name of a file. If there's no such file, it starts a new essay.

    stet build -o tmp/footnotes
    tmp/footnotes tmp/bread.essay

1. **Start the essay.** Type `Bread was dear in 1795.`
2. **Add a note.** Press Ctrl-N, and the cursor goes to note 1 in the lower pane. Type `See` and a space.
3. **Enter a source.** Press Ctrl-R for your list of sources, and Ctrl-N to add one. Enter goes from each field to the next, so press it once to leave the kind as Book. Type `Roger Wells` for Authors and `Wretched Faces` for Title, and leave Short title and Editors blank. Type `Gloucester` for Place, `Sutton` for Publisher and `1988` for Date. Enter in that last field saves the book.
4. **Cite it.** The book is now selected in the list, so press Enter. Type `12` for the page, and press Enter. Press Enter again to go back to the essay.
5. **Cite it again.** Press Enter to start a paragraph, and type `The crowd set its own price.` Press Ctrl-R and Enter, type `30`, and press Enter twice. That adds note 2, which reads "Ibid., 30."
6. **Move a paragraph.** Press Ctrl-U to move this paragraph up. Its note becomes number 1 and gives the book in full, and the other note now has the "ibid."
7. **Export.** Press Ctrl-E, and then Ctrl-Q to quit. The essay saves itself as you go.

To see the result, run `cat tmp/bread.essay.txt`, which prints this:

    The crowd set its own price.[1]

    Bread was dear in 1795.[2]

    Notes

    1. Roger Wells, Wretched Faces (Gloucester: Sutton, 1988), 30.
    2. See ibid., 12.

    Bibliography

    Wells, Roger. Wretched Faces. Gloucester: Sutton, 1988.

Beside it is tmp/bread.essay.rtf, for a word processor. To export without opening the editor, run `tmp/footnotes tmp/bread.essay --export`. There's a longer essay to try in examples/riots.essay, which you can copy to tmp/ and open.

## Keys
| Key | What it does |
|-|-|
| Ctrl-N | Adds a note at the cursor. Write it in the lower pane, and press Enter to go back |
| Tab | Goes between the essay and the nearest note |
| Ctrl-R | Cites a source. In its list, Ctrl-N adds a source, Ctrl-E edits one and Ctrl-D removes one |
| Ctrl-P | Changes the pages of the nearest citation |
| Ctrl-X, Ctrl-C, Ctrl-V | Cut, copy and paste what you select with Shift and the arrows, or else the marker by the cursor |
| Ctrl-K | Cuts the whole paragraph |
| Ctrl-U, Ctrl-D | Move the paragraph up or down |
| Ctrl-L | Takes the paragraph, or the selected ones, from ordinary to quotation, heading, title and back |
| Ctrl-T | Makes the selected text italic, or upright if it's all italic. With no selection, it switches what you type next |
| Ctrl-Z, Ctrl-Y | Undo and redo. Typing is undone a word at a time |
| Ctrl-E | Exports |
| Ctrl-S | Saves now |
| Ctrl-G | Lists the shortcuts |
| Ctrl-Q | Quits |

## Sources and citations
Each essay keeps its own sources, and each is a book, a chapter, an article or a document. The first citation of a source prints in full, later ones are shortened, and an immediate repeat becomes "ibid." A repeat with no pages is a bare "Ibid.", and a reader will take that to mean the previous note's pages. If you mean others, give them.

Type authors as `Christopher Hill` or `de Vries, Jan`, with a `;` between them, and editors the same way. A name can end in Jr. or Sr., as in `Martin Luther King Jr.`, `Martin Luther King, Jr.` or `King, Martin Luther, Jr.` No other word is a suffix. End a name with a comma to keep it whole, as in `Bank of England,` or `George III,`. The form refuses any other name that has `and`, `&` or `et al.` in it, or after its first word a Jr. or Sr. that's misplaced or in small letters, and says how to put it right. For an edited collection, fill in a book's Editors and leave Authors blank.

Type a title with its own quotation marks. In the title or short title of an article, chapter or document, double marks print as single ones, so `Notes on "Bread"` gives “Notes on ‘Bread.’” The titles of books and journals print as typed.

## Styles and italics
| Style | On the screen | In the plain text | In the RTF |
|-|-|-|-|
| Ordinary | Its first line is indented, except after a quotation | As typed | Double-spaced, and indented as on the screen |
| Quotation | Every line is set in further | Begins with four spaces | Single-spaced, and set in half an inch |
| Heading | Bold and flush left | Has a line of `-` under it | Bold, flush left, in the outline, and kept with what follows |
| Title | Bold, underlined and centered | Has a line of `=` under it | Bold, centered, and kept with what follows |

A paragraph keeps its style when it's moved, cut whole or split, but Enter at its end or start adds an ordinary one. Joined paragraphs have the first one's style, or the last one's if nothing of the first is left. Pasted text takes the style of where it lands, except that a selection with line breaks brings the style of each paragraph that it makes by itself.

What you type is italic if the character before it is, and then the title bar says "Typing italics". Italics go with text that you cut, copy or move. Ctrl-T leaves markers and citations alone, and the plain text doesn't show italics.

## Saving and exporting
The essay and its sources are saved in the one file, as JSON, every second and when you quit. This page calls that file FILE. An export writes two files beside it, each with numbered notes and a bibliography of the sources that you cited. FILE.txt is plain text, and FILE.rtf has italics, page numbers and real footnotes.

A note with no citation, and no text but spaces, is empty. It stays in the essay as a reminder, with its number on the screen, but both exports leave it out with its marker, and the export says so, as in "Left out 2 empty notes." The other notes are worded as on the screen, and numbered from 1 with no gaps.

## Backups and kept files
Before a window first replaces the file that it opened, it keeps that file as it was. That happens once a window, and not for a new essay or one that you only read. If it can't be kept, the essay is still saved, and a warning says that there's no backup.

Before an export replaces FILE.txt or FILE.rtf, it keeps that file and says where, unless it's exactly what the program last exported there or is about to write. It tells by its record in FILE.exported, and keeps the file if it can't tell. If a file can't be kept, it isn't replaced, and the export fails.

Once the program has found the essay's file missing or with no bytes, the exports may be the last copy of your work. So those that are there are kept before they're replaced, though they're its own, even if you save first or export in a later sitting. After that, exports are replaced as usual.

Files are kept byte for byte in the folder FILE.kept, as `1-draft`, `2-draft.txt` and so on, each numbered one above the highest there. The program never replaces or removes them, so clear them out when you like.

If only an essay's owner can read it, the same goes for every file that's kept, copied or exported from it.

To get a kept essay back, copy it to a new name and open that. The highest number is the latest.

    cp draft.kept/1-draft recovered
    tmp/footnotes recovered

It's the essay as you opened it, so text that you wrote and removed in one sitting isn't in it.

## What's proved
The proofs are about commands that finish. Indexes and the cursor's bounds are checked at run time, and a key that fails such a check is dropped. A "source" is one entry in your list, so a book that you enter twice counts as two.

**Notes and citations**
- The list of notes has each marker's own note, numbered from 1 in reading order with no gaps.
- A citation is in full just when it's the first mention of its source.
- It's "ibid." just when the previous note cites that source and no other, and no other comes before it in its own note. An empty note counts as the previous note, even in the exports.
- "Ibid." leaves out the pages that you gave just when every citation before it, in its own note and the previous one, has those same pages.
- The bibliography's list has each source that a note cites, once, and no other.

**Editing**

These are about the essay's text and notes. That a command leaves your list of sources alone isn't proved.
- Ctrl-X in the essay cuts just the selection, or else the marker by the cursor. That goes on the clipboard whole, with its notes, as does a selection that you copy. Pasting it in the essay puts in exactly those words, italics and notes. Which styles the paragraphs have after either is only tested.
- Ctrl-K takes just the cursor's paragraph, and puts it on the clipboard unless it's blank. In the essay, it's pasted whole, above or below the cursor's paragraph.
- A paragraph that moves changes places with the nearest one that isn't blank. The move is refused only if there's none, or the paragraph is blank itself.
- Moving a paragraph, or cutting it with Ctrl-K and pasting it in the essay, never breaks up a paragraph or runs two together, so no marker leaves its words. Every paragraph keeps its style and italics.
- Ctrl-L changes nothing in the essay and its notes but styles. Ctrl-T changes nothing but italics, and in the essay it leaves the notes alone.
- While the cursor stays in a note, no command but undo or redo changes the essay or another note. Editing a source still rewords every note that cites it.
- Undo brings back the essay and its notes, with their styles and italics, exactly as they were before each edit, all the way to the first, and redo reverses it. Only a typed character can be undone together with the edit before it.

**What's printed**

The proofs about a note's wording and about the whole plain text compare only digits and English letters, whatever their case. Spaces, punctuation, accented letters and other alphabets are only tested there.
- A note has your words and each citation in order. Each citation is full, short or "ibid." as the rules above say, and is made from its own source and pages. What a full or short citation or a bibliography entry says is only tested.
- A paragraph that's wrapped for the screen keeps all of its text, and each marker's own number. A wrapped note keeps its number and its wording. Scrolling and drawing them are only tested.
- What's gathered for an export leaves out the empty notes and their markers. It has every other note once, with its wording, at its own marker, and numbered from 1 with no gaps. It has every paragraph that isn't left blank, with its style, and an entry for each cited source.
- The plain text has those paragraphs, then each of those notes after its number, then those entries. That the RTF has them is only tested, as is writing either file.
- The step that prints an ordinary paragraph as plain text gives exactly its characters and its markers' numbers, tabs included, as long as it has no other control character.

## What's only tested
Many of these tests compare the program with a simple model, on inputs or runs of commands that are drawn at random.

**Editing and the screen**
- Tests check which command each key runs, where the cursor goes, and what the messages say. They also check typing, erasing, adding a note, citing, cutting and pasting inside a note, and that typing is undone a word at a time.
- The model says which paragraphs Ctrl-L changes and which text Ctrl-T does, what the styles are after Enter, erasing and pasting, and when typing is italic.
- Tests check how each style looks on the screen, which rows and notes are in sight as the essay scrolls, and the note's number on the dividing line.

**The wording of sources**
- Tests give the words of a full citation, a short one and an entry, and where a title is shortened. Even that they have the author, title and pages is only tested.
- Reading names and their suffixes, putting editors in place of authors, and searching the sources are compared with a model, on random people whose names are typed in each way. The names that the source's form refuses are tried at random too.
- Random titles check the quotation marks inside a quoted title, and the punctuation after it. Random notes check that italics never change a note's capitals or punctuation.
- Tests check the bibliography's order, and that sources that shorten alike are told apart, however their spaces and marks are typed.

**Exports**
- The exact text of both panes and both exports, with its punctuation, capitals, italics and other alphabets, is compared with the model after runs of typing, citing, cutting, pasting, moving, changing styles and italics, undo and redo.
- A small reader in the tests reads the RTF back, with each style's look and the page numbers. The RTF hasn't been opened in a word processor.
- Tests check what an export says of empty notes, that it leaves them in the essay, and that the example, which has none, exports as it always has.
- The control characters in a hand-edited essay are tried in every place, to see that they're exported as spaces.

**Your files**
- Saving and reading back are tested with styles and italics, kills, power cuts, a full disk, a file that's deleted or replaced while it's open, and two windows that save or export.
- What an export keeps is compared with a model, also after the essay's file is removed or emptied, and the backup is looked for after random sittings. Both are tried with kills, power cuts, a failing disk and several windows at once.
- Random saves and exports check that a kept file is never replaced, even in a folder that's been renamed or linked, and that what's made from a private essay is private.

**The whole program**
- A test follows the seven steps at the top of this page, and another edits and exports a thesis of 100,000 words and 3,000 notes. There a key takes 15 to 30 ms, depending on the machine.

To check all of this yourself, run `stet prove --thorough` and `stet test --thorough --scripts`.

## Limits and rare cases

**Writing and editing**
- An ordinary paragraph that follows a quotation isn't indented, on the screen or in the RTF, even if you meant a new paragraph or left a blank line.
- A typed "[1]" looks like a marker in the plain text, though not in the RTF.
- Canceling Ctrl-P from the essay leaves the cursor in the note. Ctrl-J is Enter in the essay, but not in the source dialogs.

**Notes and "ibid."**
- After an empty note, a note's number in the exports is lower than on the screen, so a "see note 7" that you typed may point elsewhere. A repeat that follows an empty note is a short citation, not "ibid.", even in the exports.
- A note of only a zero-width space isn't empty, so it's exported as a bare number.
- "Ibid." has a capital only at the start of a sentence. It has a small letter after `cf.`, `cp.`, `e.g.`, `i.e.`, `esp.` and `viz.`, but any other abbreviation's full stop is taken to end a sentence, so you get "Hay et al. Ibid., 5." It also has a small letter if it's alone, but for spaces, in round or square brackets after any word, number or citation in its note. So it's `Bread rose. (ibid., 6)`, but `Bread rose. (Ibid., 6.)`

**Sources**
- Undo doesn't cover the list of sources, so a change to a source can't be undone. Changing its kind drops the fields that the new kind lacks.
- A source that's entered twice is two sources, so it's cited in full twice and is in the bibliography twice.
- A search for `E.P. Thompson` misses `E. P. Thompson`.
- Numbers file as text, so "Volume 10" comes before "Volume 2". Initials file by their spacing, so `Edward Thompson` comes between `E. P. Thompson` and `E.P. Thompson`.
- Sources that would shorten alike get longer short citations, whatever the kind or number of spaces between their words, and whether their apostrophes and quotation marks are straight or curly. They keep their whole title and date, and if need be the first other thing that differs, as in "Sidney Webb, Diary (1926)".

**Titles**
- Guillemets don't count as double marks. They print as typed inside a quoted title, and a title is still shortened at a colon between them.
- A title is also shortened at a colon inside single marks. A first `A` or `An` is dropped even if it isn't an article, so `An Lushan and the Tang` shortens to "Lushan and the Tang".
- In a quoted title, a straight mark after a dash closes, and `12"` prints with a single mark.

**Files**
- If you put an older essay in a lost one's place before the program has found and recorded the loss, its exports are replaced as usual.
- If you open a kept essay where it is and edit it, it's left alone, and your work is saved beside it, as in `1-draft.copy`. That window goes on saving there, and you can export it as often as you like.
- A file counts as kept if its name begins with digits and `-`, and its folder's name ends in `.kept`, either as you typed it or with all links followed. So `backups/1-draft` isn't protected under that name, even if `draft.kept` is a link to `backups`. And `1-draft.copy` counts as kept when you open it again, so that sitting's work goes to `1-draft.copy.copy`.
- Only an essay that its owner alone can read counts as private. If its group can read it too, its backups, copies and exports get the usual permissions for a new file.
- An essay that has styles or italics can't be opened by an earlier version of this program.
