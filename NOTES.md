# Notes

## Open questions
- **What should happen at the limit?** The spec follows combinations "up to a limit". Part of a booklet would have turn-to numbers that lead nowhere, so a story over the limit gets no booklet, and `--limit` raises it.
- **Should a draft with loose ends be bound?** It is, so that the circle can read it. Each unfinished thread says so in the booklet.
- **Do unreachable words count for their author?** The report gives both figures: the words written, and those that are in the booklet.
- **The spec gives no notation.** README.md has the one that was chosen.

## Rules that must always hold
1. Every turn-to number leads to a passage that exists.
2. Whatever I choose, the booklet tells me just what the story would have, had I kept a score sheet.
3. Versions are combined only when their text and onward choices agree.
4. My words are counted once, however many versions contain them.
5. Writing is called unreachable exactly when no reader can get to it, and every loose end that a reader can meet is reported.
6. A story with too many combinations is refused, and never bound in part.
7. Another writer's file can't pull anything from outside the story's folder into the booklet.
