# Notes

## Rules that must always hold
1. My notes run from 1 upward in reading order, with no gaps, on the screen and in both exports.
2. When I cut and paste a marker, its note goes with it. When I move a paragraph, or cut it whole and paste it, every paragraph keeps its style, its italics and its notes, and no marker is parted from its words.
3. The first mention of a source is in full, and no later one is. "Ibid." appears only when the previous note cites that same source and no other, and never after another source in its own note.
4. The bibliography lists each source that I cite once, and nothing else.
5. I don't lose my writing. An edit to the essay or a note can be undone, a crash leaves a whole essay on disk, and one window never saves or exports over another's work. An export never destroys anything but the program's own untouched export, even if it's killed partway, and losing or emptying my essay's file never costs me its exports too.
6. Whatever I do in a sitting, I can get the essay back as it was when I opened it, or was told that there's no backup. The program never replaces or removes a kept file, even with two windows open.
7. A note with any words or any citation is always in both exports, at its own marker. Exporting never changes my essay or removes an empty note from it.
8. Changing a style or italics never changes my words, or any note's number or wording, or the bibliography. Undo, redo, and saving and reopening bring back styles and italics exactly.
9. A book with editors and no author is cited and filed under its editors, everywhere that it's shown.
10. "Jr." or "Sr." at the end of a name is never printed or filed as a surname or a given name, whichever of the three ways I type it.
11. A title that's printed in quotation marks never has double ones inside it.
12. Spacing or an apostrophe's shape never hides that two sources shorten alike.

## Other rules

### Writing and editing
- A note can mix the student's words with any number of citations. It's one paragraph, and can't have a note of its own.
- The lower pane lists the notes whose markers are on the screen.
- Deleting a marker deletes its note, and says so. Copying one makes a separate note.
- Enter starts a paragraph. Blank lines aren't exported, and a paragraph that moves skips them.
- A paragraph that was cut whole is pasted above the cursor's paragraph if the cursor is at its start, and otherwise below.
- The undo history and the clipboard end with the program.

### Styles and italics
- An empty paragraph has a style too. Cutting the only paragraph with Ctrl-K leaves an ordinary one.
- Typing, Enter or text from another program first erases the selection, which joins its paragraphs. But when a selection with line breaks is pasted over one, what's left at each end keeps its own style.
- The empty paragraph after a pasted selection that ends in a line break has the style of the paragraph that the selection ended at the start of.
- Text from another program is as if it were typed, so its first line is italic if typing would be, and the rest is upright.
- With no selection, Ctrl-T's switch lasts until the cursor is somewhere else, so Backspace and Enter end it, and Delete and Ctrl-L don't.
- A line break isn't text, and is never italic. Ctrl-L is refused if only line breaks are selected, and Ctrl-T if no text is.
- Ctrl-L also redraws the screen.
- A comma or full stop that's typed after a citation can be italic, but the citation's own marks never change, even where its full stop stands for a typed one.

### Sources and names
- A source needs only a title. Removing one asks first. One that's cited can't be removed, and a removed one is listed again while an undo or a paste has a note citing it.
- A search of the sources finds any of them by its editors, as by its authors.
- Editors who stand in for a book's authors are followed by "ed." or "eds.", except in a short citation, and aren't named again after the title. In a chapter they always follow the title.
- A suffix is the separate word `Jr` or `Sr`, in just those letters, after the rest of a name. By itself it's a name.
- A suffix prints with its full stop: "Martin Luther King Jr.", or turned round "King, Martin Luther, Jr." A short citation leaves it out.
- The form looks for `and`, `&`, `et al`, `Jr`, `Sr`, `jr` and `sr` in just those letters, so `Metin And` is saved. Spaces, commas and full stops all separate words, so `et.al.` is refused. The cursor goes to the field at fault, and the reason replaces the previews.
- A source that's already saved with such a name prints with the word as part of it, so `King Jr., Martin Luther` has the surname "King Jr." Its form won't save any change until the name is put right.
- A no-break or thin space in a name or a title is read as a plain one.
- People file by surname, then given names, then suffix: none, Jr., Sr.

### Citations and titles
- A note that ends in a citation gets a full stop.
- A short citation has the surname, and the title without its subtitle or leading article, unless the student gives a short title.
- A subtitle starts at the first colon and space that isn't between a pair of double quotation marks, in any kind of source. Pairs can be straight, curly or German, and can nest. A mark that's never closed makes no pair, nor does the one in `12"`.
- Sources that are still alike with their whole title and date keep the first of these that differs: whole names, where it's found, volume, editors (or "ed."), place, publisher. So a petition may be "“Petition” (HO 42/34, 1795)".
- Short citations are also alike if they differ only in case, in characters that don't show, or in a space beside a comma, a round bracket or a double mark. The longer forms print each field's spaces as they were typed.
- In a quoted title, a straight `"` opens at the start or after any space, `(` or `[`, and otherwise closes. German „Brot“ prints as ‚Brot‘.
- A comma or full stop goes inside all the closing double marks that a quoted title ends in, with no full stop after `.`, `?` or `!`. It stays outside an apostrophe or a single mark that was typed.
- A German closing mark is the exception: a comma or full stop goes after it, even if the quotation ends in `.`, `?` or `!`. So `Über „Brot“` gives “Über ‚Brot‘.” and `„Wer zahlt?“` gives “‚Wer zahlt?‘.”

### What an export prints
- The text on either side of an empty note stays as typed, spaces included. A paragraph of only spaces and empty notes is blank.
- The count of empty notes is the last thing that an export says, and `--export` says it on standard error. An export that fails doesn't say it.
- An underline in the plain text is as long as what's printed above it. A letter and its combining accents count as one character.
- Both exports print each control character but a tab as one space, though a line break in the essay's text starts a paragraph. The essay's file keeps them, and citations are worded as on the screen. A note of just an escape character isn't empty, so it's exported as a bare number.

### Saving and backups
- A file that isn't an essay is refused and left alone.
- Ctrl-S, Ctrl-E and quitting check that the file still holds the essay, and save it again if it's gone or been changed. The save every second only follows an edit, and quitting a window that only read the essay writes nothing.
- If something else changes the file while it's open, that's left alone, and saves and exports go to FILE.copy from then on. Ctrl-E is refused if it can't read the file to find out.
- If the essay can't be saved, a warning stays on the screen. Quitting then takes a second Ctrl-Q straight after the first, prints the file's contents and exits with 1.
- A window keeps the file as it opened it, even an empty one, just before it first saves an edit. It does so even if the file has since been removed or changed, unless whatever changed it has kept the same bytes.
- The warning that there's no backup is printed on standard error before the file is replaced. It then stays on the screen, and is printed again at quitting. The backup is tried again only if the save failed too.

### What an export replaces
- An export is refused if FILE.txt or FILE.rtf is itself an essay or leads to a kept file, or can't be read to find out. The program's own untouched export among kept files, such as `1-draft.copy.txt`, isn't one of them, and is replaced as usual.
- FILE.txt is kept and written before FILE.rtf, so an export that fails at FILE.rtf has still made FILE.txt, and says what it kept. It also fails at a file that changes while it's being kept.
- If FILE.exported is damaged, or is some other file, it's left alone, and every export that would change is kept until it's removed.
- An essay's file is found missing or empty at opening, at a save and at an export, even an `--export` that fails for that. Each time counts, so the blank exports of a file that's still empty are kept too.
- After that, an export that comes out the same keeps nothing yet. The file is kept by the first one that changes it.
- If FILE.exported can't be read or written to record such a loss, FILE stays missing or empty. Work is saved in FILE.copy, and FILE's exports aren't replaced.

### Kept and private files
- Only a name of digits and then `-` counts towards the next number in FILE.kept.
- Two exports that run at the same moment may each keep the same file, under numbers of their own.
- A private essay's export is private even if the file that it replaces wasn't. So are FILE.exported, a new FILE.kept, and the essay itself if it has to be made again. A window that has opened or saved a private essay treats it so until it closes. A private FILE.txt or FILE.rtf is kept privately beside any essay.
