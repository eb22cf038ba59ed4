# Notes

## Open questions about the spec
- **Which citation style?** The spec names none. This is Chicago's notes and bibliography, which history departments usually ask for.
- **An immediate repeat that gives no pages** becomes a bare "Ibid.", as the spec says, though a reader may take that to mean the previous note's pages.
- **Is the list of sources shared between essays?** Here each essay keeps its own, in its file.

## Rules that must always hold
1. My notes run from 1 upward in reading order, with no gaps.
2. When I cut and paste a marker, or move its paragraph, its note goes with it.
3. "Ibid." appears only when the previous note cites that same source and no other, and never after another source in its own note.
4. The first mention of a source is in full, and no later one is.
5. The bibliography lists each source that I cite once, and nothing else.
6. I don't lose my writing: an edit can be undone, a crash leaves a whole essay on disk, and one window never saves over another's work.
