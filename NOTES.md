# Notes

## Rules that must always hold
1. Every turn-to number that Binder adds leads to a passage that exists, and one that a writer typed is reported.
2. Whatever I choose, the booklet tells me just what the story would have, had I kept a score sheet.
3. Versions are combined only when their text and onward choices agree.
4. My words are counted once, however many versions contain them, and even if files are saved during the run.
5. Writing is called unreachable exactly when no reader can get to it, and every loose end that a reader can meet is reported.
6. A story with too many combinations is refused, and never bound in part, since some numbers would then lead nowhere. One that's within the limit isn't refused for its size.
7. No include reads a hidden file, or one outside the story's folder.
8. A `@set` or `@unset` is listed as not carried out exactly when no reader carries it out.
9. Reporting a loose end never changes the booklet, or holds it back.
10. Whatever I choose, following my own number, the compact booklet gives me just the paragraphs, choices and ending that the full one does.
11. With `--compact`, no paragraph of a story's files is printed twice.
12. A folder's files give just the booklet and word counts that they would if I had listed them, in order of their names, in a file and included that.
13. The booklet doesn't depend on the order in which files were put into a folder.
14. One file's text is never printed in place of another's. While files are being saved unchanged, a run gives the usual booklet and report, or else names a file that changed and gives no booklet.

## Other rules
- Silent jumps count toward the limit. A run of them may be as long as `--limit` plus the story's steps, of which a line makes a few. So a story with few passages can still be refused, and a higher `--limit` binds it.
- Time and memory have no limit. Each combination has its own copy of its passage and its own run of silent jumps, and each include its own copy of the file's opening. A folder is gone through again for each line that includes it, before repeats are counted.
- A draft with loose ends is bound, so that the circle can read it. Each unfinished thread says so in the booklet.
- The report gives two figures for each author: the words written, reachable or not, and those that are in the booklet.
- A writer's own "Turn to 99." is a loose end, but is still printed, since it may be innocent.
- The text after a rejoin mark or a jump begins a new passage, so that shared text isn't printed again for each thread. Choices or an ending with no text before them stay in the passage that led there.
- Passages are numbered by how few turns they are from the beginning. Lines are wrapped at spaces, to 72 columns.
- `--compact` cuts the versions before any are combined. For cutting, a paragraph is one place in one file, however often it's included, and the same words written elsewhere are another paragraph.
- Two paragraphs are cut apart unless, wherever either appears in any version, the other is next to it on the same side.
- A paragraph is cut from the choices or ending after it, unless it's always followed by the same choices' words in the same order, or by the same ending. "(This thread is unfinished.)" is an ending of its own. What's cut off is a passage with no paragraphs.
- At a cut, the earlier part ends with a plain turn to the later one. Parts that agree are then combined, and passages that differ only in their turn-to numbers share a heading.
- In the compact booklet, the turns at cuts count toward a passage's distance from the beginning, and each passage then moves up to follow the earlier ones of its heading.
- Under a shared heading, a turn has an arrow for each number, unless they all lead to one passage. Arrows are indented six spaces, three apart and as many as fit in 72 columns, with numbers as wide as the booklet's highest. If any heading is shared, two lines before the first heading explain this.
- `--compact` adds a second line to the report, which counts every line of both booklets, blank or not. It changes neither the rest of the report nor the exit code, and cuts don't count toward `--limit`.
- A choice gets a full stop before its "Turn to" unless it ends in punctuation or a symbol.
- Words are divided by spaces and dashes, but not hyphens, and need a letter or a digit. A language that's written without spaces is undercounted, and isn't wrapped.
- The words of choices count. Titles, chapter names, conditions and comments don't.
- An included file doesn't inherit an author. Writing with none is listed as "(unsigned)".
- A file may be included many times, by any name, and its words and chapters count once. It can't include itself, even through others. Repeated includes may not outnumber `--limit`.
- An include of a hidden name is refused as hidden, whether or not the file is there. A symbolic link is judged by where it leads, and a hard link by its own name.
- Messages and the report name a linked main file by where the link leads, unless it leads to no file.
- Saving by renaming a copy over a link, hard or symbolic, makes it a separate file, whose words count separately from then on.
- A file that's hard-linked into two folders is refused if one of its includes names a different file in each.
- A folder's include is refused if the folder, or one of its `.story` files that isn't passed over, is hidden, is outside the story's folder or can't be read. So is one with a plainly named `.story` link that leads nowhere. The message has the `@include`'s line, and names the file.
- A folder's include passes over every entry whose own name begins with a dot, and never follows or reads it. It also passes over a link to a subfolder, and the including file under any of its names, even if it's hidden. If that leaves nothing, the folder "has no .story files".
- Each of a folder's files counts as one include toward `--limit`, and the folder itself as none.
- Choices in an included file aren't offered together with those next to its `@include`. If they end its opening, the including file can `@rejoin` them.
- If the main file has no chapters and nothing happens in it, the story begins at the first included chapter.
- A loose end is listed once, though a ring may be listed at several of its lines. A loose thread comes with up to the last eight choices of one reader who meets it. A thread in unreachable writing isn't a loose end.
- Loose ends are sorted by file and line. A misplaced mark, or a `@set` or `@unset` that isn't carried out, comes after any others on its line.
- Misplaced marks are judged a line at a time, so `*emphasis` that opens a line and closes on the next is listed.
- A title or an author's name may begin with a mark, which is a loose end and not a mistake. One that's only a backslash is a mistake, as such a paragraph is.
- `@unset` doesn't count as setting a fact.
- A `@set` or `@unset` is carried out by any reader who gets to it, even if it changes nothing. Otherwise it's listed, even in an unreachable chapter. In a file that's included several times, it's listed only if no copy is carried out.
- An invisible character doesn't divide a typed turn's words, so "Return to 12" isn't one even with a soft hyphen after "Re", and nor is "Turn to 12" with a zero-width space in place of a real one.
- Names ignore invisible characters and the kind of space. Invisible characters at the start of a line are dropped, unless a backslash comes first.
- Story files are UTF-8, and their lines end with LF or CR LF. A line that isn't blank can't have another line separator, a direction override, or any control character but a tab.
- Lines of one choice have to be indented by the same spaces or tabs.
- A choice with `->` on its own line can't have lines indented below it.
