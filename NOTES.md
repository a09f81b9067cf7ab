# Notes

## Rules that must always hold
1. Every turn-to number that Binder adds leads to a passage that exists, and one that a writer typed is reported.
2. Whatever I choose, the booklet tells me just what the story would have, had I kept a score sheet.
3. Versions are combined only when their text and onward choices agree.
4. My words are counted once, however many versions contain them, however often and by whatever name my file is included, and even if files are saved during the run.
5. Writing is called unreachable exactly when no reader can get to it, and a `@set` or `@unset` is listed as not carried out exactly when no reader carries it out.
6. Every loose end that a reader can meet is reported, and that never changes the booklet or holds it back.
7. A story with too many combinations is refused, and never bound in part, since some numbers would then lead nowhere. One that's within the limit isn't refused for its size.
8. No include reads a hidden file, or one outside the story's folder.
9. Whatever I choose, following my own number, the compact booklet gives me just the paragraphs, choices and ending that the full one does. It prints no paragraph of a story's files twice.
10. A folder's files, in whatever order they were put there, give just the booklet and word counts that they would if I had listed them, in order of their names, in a file and included that.
11. One file's text is never printed in place of another's. While files are being saved unchanged, a run gives the usual booklet and report, or else names a file that changed and gives no booklet.

## Other rules
- **Characters.** Story files are UTF-8, and their lines end with LF or CR LF. A line that isn't blank can't have another line separator, a direction override, or any control character but a tab.
- **Invisible characters** are dropped at the start of a line, unless a backslash comes first. Names ignore the kind of space, as they do these. They don't divide a typed turn's words, so "Return to 12" isn't one even with a soft hyphen after "Re", and nor is "Turn to 12" with a zero-width space in place of a real one.
- **A choice's lines** have to be indented by the same spaces or tabs. A choice with `->` on its own line can't have any.
- **A title or an author's name** may begin with a mark, which is a loose end and not a mistake. One that's only a backslash is a mistake, as such a paragraph is.
- **An included file** adds its chapters once, however often it's included, and can't include itself, even through others. Its choices aren't offered together with those next to its `@include`, but if they end its opening, the including file can `@rejoin` them. If the main file has no chapters and nothing happens in it, the story begins at the first included chapter.
- **A hidden name** is refused as hidden, whether or not the file is there.
- **Links.** A symbolic link is judged by where it leads, and a hard link by its own name. Messages and the report name a linked main file by where the link leads, unless it leads to no file. A file that's hard-linked into two folders is refused if one of its includes names a different file in each.
- **A folder's include** never follows or reads an entry whose name begins with a dot. It also passes over a link to a subfolder, and the including file under any of its names, even if it's hidden. If that leaves nothing, the folder "has no .story files". It's refused if the folder, or a `.story` entry that's left, is hidden, is outside the story's folder, leads nowhere or can't be read. The message has the `@include`'s line, and names the file.
- **The limit.** Repeated includes may not outnumber `--limit`. Each of a folder's files counts as one include, and the folder itself as none. A run of silent jumps may be as long as `--limit` plus the story's steps, of which a line makes a few. So a story with few passages can still be refused, and a higher `--limit` binds it.
- **Passages** are numbered by how few turns they are from the beginning. The text after a rejoin mark or a jump begins a new one, so that shared text isn't printed again for each thread. Choices or an ending with no text before them stay in the passage that led there.
- **Layout.** Lines are wrapped at spaces, to 72 columns. A choice gets a full stop before its "Turn to" unless it ends in punctuation or a symbol.
- **Cuts.** `--compact` cuts the versions before any are combined. For this, a paragraph is one place in one file, however often it's included, and the same words written elsewhere are another. Two paragraphs are cut apart unless, wherever either appears in any version, the other is next to it on the same side. A paragraph is cut from the choices or ending after it, which become a passage with no paragraphs, unless it's always followed by the same choices' words in the same order, or by the same ending. "(This thread is unfinished.)" is an ending of its own. At a cut, the earlier part ends with a plain turn to the later one.
- **Shared headings.** After the cuts, parts that agree are combined, and passages that differ only in their turn-to numbers share a heading. The turns at cuts count toward a passage's distance from the beginning, and each passage then moves up to follow the earlier ones of its heading.
- **Arrows.** Under a shared heading, a turn has an arrow for each number, unless they all lead to one passage. Arrows are indented six spaces, three apart and as many as fit in 72 columns, with numbers as wide as the booklet's highest. If any heading is shared, two lines before the first heading explain this.
- **The report's "Compact:" line** counts every line of both booklets, blank or not. `--compact` changes neither the rest of the report nor the exit code.
- **Words** are divided by spaces and dashes, but not hyphens, and need a letter or a digit. Those of choices count, but titles, chapter names, conditions and comments don't. An included file doesn't inherit an author, and writing with none is listed as "(unsigned)".
- **Loose ends** are listed once each, though a ring may be listed at several of its lines. They're sorted by file and line, and a misplaced mark, or a `@set` or `@unset` that isn't carried out, comes after any others on its line. A loose thread comes with up to the last eight choices of one reader who meets it. A thread in unreachable writing isn't a loose end.
- **A `@set` or `@unset`** is carried out by any reader who gets to it, in any copy of its line, even if it changes nothing. Otherwise it's listed, even in an unreachable chapter. `@unset` doesn't count as setting a fact.
