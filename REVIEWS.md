# Reviews

## 2027-01-06, at a1ee1a2
I read the code and drove the built program in a terminal. I tried:
- Empty notes in each kind of place, "ibid." at its edges, sources that shorten alike, odd names and titles, and pasting lines into a source's fields.
- 36,000 random keys on screens of four sizes. Each plain text had the saved essay's paragraphs and markers, each RTF had as many footnotes, and undo led back to the start.
- Two windows, signals, a closed terminal, links, and an essay that's cut short, removed or replaced.
- A paste of 5 MB, 20,000 empty notes, and 3,000 notes on 1,000 sources with one title.

I found three bugs. None is in leaving out empty notes.

### Bugs, worst first
**1. If the essay's file has gone, a stale window exports over another window's work.**
- Input: copy the example to `draft`, and open it in windows A and B. In A, type `AAA `, and press Ctrl-E and Ctrl-Q. Remove `draft`, so that the exports are all that's left of A's work. Press Ctrl-E in B.
- Right answer: A's exports survive, in place or kept. Rule 6 in NOTES.md says that one window never saves or exports over another's work, though rule 10 by itself would allow this. They do survive if `draft` is still there.
- What it did: it said "Exported to draft.txt and .rtf", and replaced both with the older essay. It kept neither, and `AAA` is now in no file.

**2. A kept essay is replaced if its folder is a link, or has been renamed.**
- Input: copy the example to `draft`, and run `mkdir backups; ln -s backups draft.kept`. Open `draft`, type a word and quit. Open `draft.kept/1-draft`, and press Ctrl-A, `x` and Ctrl-Q.
- Right answer: `1-draft` is left alone, and the work goes to `1-draft.copy`, as README.md says. Rule 11 says that a kept file is never replaced.
- What it did: `1-draft` now has just `x`, and nothing was said. So README.md's way to get an essay back gives the wrong one. The old bytes are still in `draft.kept/1-draft.kept/1-1-draft`.
- The same happens with no link. After the first sitting, run `mv draft final; mv draft.kept final.kept`, and edit `final.kept/1-draft`.

**3. A title that ends in a German closing mark is punctuated wrongly.**
- Input: a document with only the title `„Wer zahlt?“`, cited at 3 and exported.
- Right answer: the note is `“‚Wer zahlt?,‘” 3.` and the entry is `“‚Wer zahlt?‘”`. NOTES.md counts German marks as double ones, and puts a comma or full stop inside all that a title ends in, with no full stop after `?`. That works for `“Wer zahlt?”`.
- What it did: the note is `“‚Wer zahlt?‘,” 3.` and the entry is `“‚Wer zahlt?‘.”` Likewise `Über „Brot“` gives `“Über ‚Brot‘.”`

### For the owner to decide
I saw each of these. They follow the rules as written, but could hurt a student.
- **An essay that's been cut to no bytes wipes out its exports.** Export the example, run `: > draft`, and run `--export` again. It exits with 0, says nothing, and blanks both exports without keeping them. A file that's cut partway is refused.
- **A typed cross-reference goes wrong after an empty note.** If note 2 is empty, note 3 on the screen is exported as 2, and a typed "See note 3." stays as it is. The message doesn't say that numbers changed.
- **An empty note stops an "Ibid." in the exports,** where it can't be seen. They have `1. Ann Lee, Bread, 1.` and then `2. Lee, Bread, 2.`, though SPEC.md says that an immediate repeat becomes "ibid."
- **An export that fails at FILE.rtf doesn't mention empty notes,** though it has written a FILE.txt that lacks them.
- **A title is shortened inside single marks,** which British titles often have. The article `‘Bread: A Right’ Revisited` shortens to `“‘Bread,”`, which is never closed.
- **A straight mark after a dash closes.** The article `Bread—"Blood"` prints as `“Bread—’Blood,’”`.
- **Numbers file as text.** `Capital: Volume 10` comes before `Volume 2`, and letters with one title file as 1 June 1801, 10 May 1795, 9 May 1795.
- **A note of only a zero-width space isn't empty,** so it's exported as a bare number, and isn't counted.

These limits are already settled, and still behave as README.md says:
- Text that's written in a sitting, cut with Ctrl-K and not pasted is gone at quitting, with no warning.
- Changing a book to a document drops its place and publisher, and Ctrl-Z doesn't bring them back.
- An essay that only its owner and group can read (mode 640) gets exports that anyone can read (644).
- A repeat with no pages is a bare "Ibid.", which reads as the previous note's pages.
