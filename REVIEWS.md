# Reviews

## 2027-01-08, at 3160500

Two small bugs were found. Neither gives a wrong booklet.

### What was tried
- 4,000 random stories with nested choices, conditions, several authors and folders that include folders, against a new reader written from README.md. Every route through both booklets matched, as did the word counts, the unreachable writing and each `@set` that's not carried out. No two passages could have been combined.
- Folders with odd and non-UTF-8 names, pipes, links, copies and a story inside a story, and a dozen spellings of the main file's path.
- Prose that resembles marks, invisible characters, rings, the edges of `--limit`, full and closed outputs, and piping Binder into itself.
- 9,999 combinations, 5,000 facts, 5,000 levels of choices, a chain of 20,000 includes and a paragraph of 5 MB. Each took under 2 seconds.

### Bugs
1. **A typed turn isn't reported if an invisible character is in it.**
   - Input: `printf 'Turn to \342\200\21399.\n@end\n' > main.story`, and then `binder main.story --check`. That has a zero-width space before the 99, as pasted text can. U+200E there, or U+2060 after "to", does the same.
   - Right answer: the loose end `"turn to 99" is typed by hand`, and exit code 1. Writer and reader both see "Turn to 99.", and rule 1 of NOTES.md says that a typed number is reported.
   - It printed "Loose ends: none" and exited with 0, though there's no passage 99.
2. **A link to a file inside the story's folder can be refused as outside it.**
   - Input: a story that's reached through a linked folder.

         mkdir -p real/rock/chapters real/rock/bo; ln -s real sync; cd sync/rock
         printf '@include chapters/\n' > main.story
         printf '# One\nHello.\n@end\n' > bo/one.story
         ln -s "$PWD/bo/one.story" chapters/01.story
         binder main.story

   - Right answer: the booklet, since NOTES.md says that "a symbolic link is judged by where it leads". `binder "$PWD/main.story"` does bind these same files.
   - It exited with 1, saying "can't include chapters/01.story: it's outside the story's folder, or access is denied". A link to `../../rock/bo/one.story` is refused by both commands.
   - Before that message, as for a link that really does lead outside, it prints advice for programmers about package.stet and `Path.any_links`, which a writer can't use.

### For the owner to decide
Each of these was seen. They're known gaps or may be deliberate, but could hurt a user.
1. **Should a comment end a paragraph?** It doesn't, though README.md says that a paragraph ends at a mark, and lists `//` among the marks. Below, a reader with no lamp never sees the door slam, and `--check` is clean.

       [if lamp] You see stairs.
       // Everyone reads this:
       The door slams.

2. **Should chapters that are included at the top come first?** If the main file has `@include chapters/` and then a chapter of its own, such as `# Drowned`, the story begins there and not in `01.story`. If that chapter offers `* Try again -> Shore`, the booklet opens with "You drown." and the report is clean.
3. **Does a hidden file have to be safe from someone who can write in the story's folder?** While a loop swapped an included file with a link to `.diary`, the diary was printed in 883 of 21,985 runs. A hard link to it is always printed.
4. **Should a folder's include pass over hidden files?** This is the open question in NOTES.md. Besides a Mac's `._01.story`, a link like the `.#01.story` that Emacs makes for unsaved changes stops the booklet, with "no such file or folder".
5. **Should more slips be noticed?** `Turn to **99**.`, `[elseif lamp]` and `[elif lamp]` are printed as text, with a clean report. So is `# Cellar` with a zero-width space after the `#`, and the text above then runs on into that chapter.
6. **Should a backslash let a choice print `->`?** `* \Follow the sign -> Exit` still jumps to Exit, and prints just "Follow the sign."
7. **Will anyone write in a language without spaces?** A Chinese paragraph of 120 characters counts as one word, and is printed on one line.
