# Notes

## Open questions
- **What should happen at the limit?** The spec follows combinations "up to a limit". Part of a booklet would have turn-to numbers that lead nowhere, so a story over the limit gets no booklet, and `--limit` raises it.
- **Do silent jumps count toward the limit?** They do, since jumps that only change facts could run on for years inside one passage. A run of them may be as long as `--limit` plus the story's steps, of which a line makes a few. So a story with few passages can still be refused, and a higher `--limit` binds it.
- **Should time and memory be limited too?** They aren't. Each combination has its own copy of its passage and its own run of silent jumps, and each include its own copy of the file's opening. Within the default limit, a contrived story of 1 KB takes a minute or more, and one of 150 KB takes 5 GB. A budget for the whole story would stop that, but would refuse some that are bound today.
- **Should a draft with loose ends be bound?** It is, so that the circle can read it. Each unfinished thread says so in the booklet.
- **Do unreachable words count for their author?** The report gives both figures: the words written, and those that are in the booklet.
- **Should a writer's own "Turn to 99." be refused?** It's a loose end, but is still printed, since it may be innocent, as in "turn to 90 degrees". Writing the number in words clears it. Other wordings, such as "go to 99" or "turn to page 99", aren't noticed.
- **Should a mark in the middle of a line be reported?** It isn't. "You run. -> Cellar", "* Go [if lamp]", "[if lamp] // note" and "*Go" are printed as they're written, and the report may be clean. Reporting them would also flag some fair prose.
- **Is a `@set` that no reader gets to unreachable writing?** Only paragraphs and choices are. So a `@set` just below a `->` does nothing, and the report may be clean. It could be listed as a loose end.
- **May a writer include any file in the story's folder?** Yes, even a hidden one, so a story that's kept directly in a home folder can print `.ssh/` files. Includes could be held to names that end in `.story`.
- **The spec gives no notation.** README.md has the one that was chosen.

## Rules that must always hold
1. Every turn-to number that Binder adds leads to a passage that exists, and one that a writer typed is reported.
2. Whatever I choose, the booklet tells me just what the story would have, had I kept a score sheet.
3. Versions are combined only when their text and onward choices agree.
4. My words are counted once, however many versions contain them.
5. Writing is called unreachable exactly when no reader can get to it, and every loose end that a reader can meet is reported.
6. A story with too many combinations is refused, and never bound in part. One that's within the limit isn't refused for its size.
7. Another writer's file can't pull anything from outside the story's folder into the booklet.

## Other rules
- The text after a rejoin mark or a jump begins a new passage, so that shared text isn't printed again for each thread. Choices or an ending with no text before them stay in the passage that led there.
- Passages are numbered by how few turns they are from the beginning. Lines are wrapped at spaces, to 72 columns.
- A choice gets a full stop before its "Turn to" unless it ends in punctuation or a symbol.
- Words are divided by spaces and dashes, but not hyphens, and need a letter or a digit. A language that's written without spaces is undercounted, and isn't wrapped.
- The words of choices count. Titles, chapter names, conditions and comments don't.
- An included file doesn't inherit an author. Writing with none is listed as "(unsigned)".
- A file may be included many times, by any name, and its words and chapters count once. It can't include itself, even through others. Repeated includes may not outnumber `--limit`.
- A file that's hard-linked into two folders is refused if one of its includes names a different file in each.
- Choices in an included file aren't offered together with those next to its `@include`. If they end its opening, the including file can `@rejoin` them.
- If the main file has no chapters and nothing happens in it, the story begins at the first included chapter.
- A loose end is listed once, though a ring may be listed at several of its lines. A loose thread comes with up to the last eight choices of one reader who meets it. A thread in unreachable writing isn't a loose end.
- `@unset` doesn't count as setting a fact.
- Names ignore invisible characters and the kind of space. Invisible characters at the start of a line are dropped, unless a backslash comes first.
- Story files are UTF-8, and their lines end with LF or CR LF. A line that isn't blank can't have another line separator, a direction override, or any control character but a tab.
- Lines of one choice have to be indented by the same spaces or tabs.
- A choice with `->` on its own line can't have lines indented below it.
