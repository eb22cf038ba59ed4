# Reviews

## 2027-01-06, at a1ee1a2
I read the code and drove the built program in a terminal. I tried:
- Empty notes in each kind of place, "ibid." at its edges, sources that shorten alike, odd names and titles, and pasting lines into a source's fields.
- 36,000 random keys on screens of four sizes. Each plain text had the saved essay's paragraphs and markers, each RTF had as many footnotes, and undo led back to the start.
- Two windows, signals, a closed terminal, links, and an essay that's cut short, removed or replaced.
- A paste of 5 MB, 20,000 empty notes, and 3,000 notes on 1,000 sources with one title.

I found three bugs. None is in leaving out empty notes.

### Bugs, worst first
**1. If the essay's file has gone, a stale window exports over another window's work.**
- Input: copy the example to `draft`, and open it in windows A and B. In A, type `AAA `, and press Ctrl-E and Ctrl-Q. Remove `draft`, so that the exports are all that's left of A's work. Press Ctrl-E in B.
- Right answer: A's exports survive, in place or kept. Rule 6 in NOTES.md says that one window never saves or exports over another's work, though rule 10 by itself would allow this. They do survive if `draft` is still there.
- What it did: it said "Exported to draft.txt and .rtf", and replaced both with the older essay. It kept neither, and `AAA` is now in no file.

**2. A kept essay is replaced if its folder is a link, or has been renamed.**
- Input: copy the example to `draft`, and run `mkdir backups; ln -s backups draft.kept`. Open `draft`, type a word and quit. Open `draft.kept/1-draft`, and press Ctrl-A, `x` and Ctrl-Q.
- Right answer: `1-draft` is left alone, and the work goes to `1-draft.copy`, as README.md says. Rule 11 says that a kept file is never replaced.
- What it did: `1-draft` now has just `x`, and nothing was said. So README.md's way to get an essay back gives the wrong one. The old bytes are still in `draft.kept/1-draft.kept/1-1-draft`.
- The same happens with no link. After the first sitting, run `mv draft final; mv draft.kept final.kept`, and edit `final.kept/1-draft`.

**3. A title that ends in a German closing mark is punctuated wrongly.**
- Input: a document with only the title `„Wer zahlt?“`, cited at 3 and exported.
- Right answer: the note is `“‚Wer zahlt?,‘” 3.` and the entry is `“‚Wer zahlt?‘”`. NOTES.md counts German marks as double ones, and puts a comma or full stop inside all that a title ends in, with no full stop after `?`. That works for `“Wer zahlt?”`.
- What it did: the note is `“‚Wer zahlt?‘,” 3.` and the entry is `“‚Wer zahlt?‘.”` Likewise `Über „Brot“` gives `“Über ‚Brot‘.”`

### For the owner to decide
I saw each of these. They follow the rules as written, but could hurt a student.
- **An essay that's been cut to no bytes wipes out its exports.** Export the example, run `: > draft`, and run `--export` again. It exits with 0, says nothing, and blanks both exports without keeping them. A file that's cut partway is refused.
- **A typed cross-reference goes wrong after an empty note.** If note 2 is empty, note 3 on the screen is exported as 2, and a typed "See note 3." stays as it is. The message doesn't say that numbers changed.
- **An empty note stops an "Ibid." in the exports,** where it can't be seen. They have `1. Ann Lee, Bread, 1.` and then `2. Lee, Bread, 2.`, though SPEC.md says that an immediate repeat becomes "ibid."
- **An export that fails at FILE.rtf doesn't mention empty notes,** though it has written a FILE.txt that lacks them.
- **A title is shortened inside single marks,** which British titles often have. The article `‘Bread: A Right’ Revisited` shortens to `“‘Bread,”`, which is never closed.
- **A straight mark after a dash closes.** The article `Bread—"Blood"` prints as `“Bread—’Blood,’”`.
- **Numbers file as text.** `Capital: Volume 10` comes before `Volume 2`, and letters with one title file as 1 June 1801, 10 May 1795, 9 May 1795.
- **A note of only a zero-width space isn't empty,** so it's exported as a bare number, and isn't counted.

These limits are already settled, and still behave as README.md says:
- Text that's written in a sitting, cut with Ctrl-K and not pasted is gone at quitting, with no warning.
- Changing a book to a document drops its place and publisher, and Ctrl-Z doesn't bring them back.
- An essay that only its owner and group can read (mode 640) gets exports that anyone can read (644).
- A repeat with no pages is a bare "Ibid.", which reads as the previous note's pages.

## 2027-01-06, a second review, at 676b1d9
The code hasn't changed since the review above, so its three bugs are still open. I read the code, and drove the built program in a terminal where that review didn't. I tried:
- The dialogs: searching, editing and then citing, keys typed ahead, a title of 500 characters, Ctrl-P, and pasting back a citation of a removed source.
- Sources that look alike but are typed differently, "ibid." inside a student's own sentence, and filing foreign letters and initials.
- Saving under steady typing and with a dialog open, then a kill. A folder that's missing or renamed, a folder or pipe in the essay's place, a limit on file size, JSON that isn't an essay, and 12 exports at once.
- Resizing down to 1 by 1 while editing, a paste that stalls or isn't UTF-8, and odd Unicode through saving and both exports.
- A note of 10,000 words, a paragraph of 96,000, and a search of 5,000 sources.

I found two bugs, both in how a citation is worded. Neither loses any writing.

### Bugs, worst first
**1. A no-break space in a title gives two sources the same short citation.**
- Input: add two books dated `1926`, by `Sidney Webb` and by `Beatrice Webb`. Give both the title `War Diary`, but paste Sidney's with a no-break space (U+00A0). Cite each at 3, and then each at 4, in four notes.
- Right answer: notes 3 and 4 are `Sidney Webb, War Diary (1926), 4.` and `Beatrice Webb, War Diary (1926), 4.`, as they are with plain spaces. NOTES.md says that a no-break or thin space in a title is read as a plain one, and that sources that are still alike keep their whole names.
- What it did: both read `Webb, War Diary (1926), 4.`, on the screen and in the export, so a reader can't tell whose diary is cited.
- The same happens with a thin space (U+2009), and to two documents that differ only in where they're found. It also happens with a short title: Ann Lee's `George III at Home`, given the short title `George III` with a no-break space, and her `George III: A Life` both become `Lee, George III`.

**2. "Ibid." gets a capital in the middle of a sentence.**
- Input: cite a book. In the next note, type `She asks “Who pays?” (`, cite it again at 5, and type `) and gives no answer.`
- Right answer: `She asks “Who pays?” (ibid., 5) and gives no answer.` NOTES.md says that it has a capital only at the start of a sentence.
- What it did: `She asks “Who pays?” (Ibid., 5) and gives no answer.`, on the screen and in both exports.
- Likewise after an abbreviation: `The price was 3s. 6d. (Ibid., 3) in May.`, `As Hay et al. (Ibid., 5) say.` and `Cp. Ibid., 4.` It's right after `Cf.`

### For the owner to decide
I saw each of these. No written rule forbids them, but they could hurt a student.
- **A search can miss a source, and invite a duplicate.** In the example, `E.P. Thompson` and `moral-economy` find nothing, and the list says "No sources here. Enter adds one." A source that's added again is cited in full twice, and is in the bibliography twice.
- **Other small differences also leave short citations alike.** `The King's Peace: Kent` and `The King’s Peace: Essex`, by one author, shorten to forms that differ only in the apostrophe's shape. A doubled space does the same, as does a no-break space in a date.
- **Authors typed with "and" or "et al." become one person.** `Douglas Hay and Peter Linebaugh` looks right in the first note, but is entered as `Linebaugh, Douglas Hay and Peter.` `Ann Lee et al.` shortens to `al.` README.md does ask for `;`.
- **A first word `A` or `An` is dropped even when it isn't an article.** `An Lushan and the Tang` shortens to `Lushan and the Tang`, and `A la recherche du temps perdu` to `la recherche du temps perdu`. With no author, `A to Z of London` files under T, which a short title doesn't mend.
- **Inches become feet in a quoted title.** The article `The 12" Gun` prints as `“The 12’ Gun,”`.
- **Initials file by their spacing.** `Thompson, Edward` comes between `Thompson, E. P.` and `Thompson, E.P.`
- **Canceling Ctrl-P from the essay leaves the cursor in the note.** In the example, Ctrl-P, Esc and `hello` make note 1 end in `78hello`.
- **Ctrl-J is Enter in the essay, but does nothing in the source dialogs.** A terminal that sends it for Enter can't cite a source.

These named limits still behave as README.md and NOTES.md say:
- The article `«Pain: un droit» revisité` shortens to `“«Pain,”`, which is never closed.
- A typed `[1]` can't be told from a marker in the plain text.
- After FILE.exported is cut short, every changed export keeps two more files, and doesn't say why.
