# Reviews

## 2027-01-08, at 3160500

Two small bugs were found. Neither gives a wrong booklet.

### What was tried
- 4,000 random stories with nested choices, conditions, several authors and folders that include folders, against a new reader written from README.md. Every route through both booklets matched, as did the word counts, the unreachable writing and each `@set` that's not carried out. No two passages could have been combined.
- Folders with odd and non-UTF-8 names, pipes, links, copies and a story inside a story, and a dozen spellings of the main file's path.
- Prose that resembles marks, invisible characters, rings, the edges of `--limit`, full and closed outputs, and piping Binder into itself.
- 9,999 combinations, 5,000 facts, 5,000 levels of choices, a chain of 20,000 includes and a paragraph of 5 MB. Each took under 2 seconds.

### Bugs
1. **A typed turn isn't reported if an invisible character is in it.**
   - Input: `printf 'Turn to \342\200\21399.\n@end\n' > main.story`, and then `binder main.story --check`. That has a zero-width space before the 99, as pasted text can. U+200E there, or U+2060 after "to", does the same.
   - Right answer: the loose end `"turn to 99" is typed by hand`, and exit code 1. Writer and reader both see "Turn to 99.", and rule 1 of NOTES.md says that a typed number is reported.
   - It printed "Loose ends: none" and exited with 0, though there's no passage 99.
2. **A link to a file inside the story's folder can be refused as outside it.**
   - Input: a story that's reached through a linked folder.

         mkdir -p real/rock/chapters real/rock/bo; ln -s real sync; cd sync/rock
         printf '@include chapters/\n' > main.story
         printf '# One\nHello.\n@end\n' > bo/one.story
         ln -s "$PWD/bo/one.story" chapters/01.story
         binder main.story

   - Right answer: the booklet, since NOTES.md says that "a symbolic link is judged by where it leads". `binder "$PWD/main.story"` does bind these same files.
   - It exited with 1, saying "can't include chapters/01.story: it's outside the story's folder, or access is denied". A link to `../../rock/bo/one.story` is refused by both commands.
   - Before that message, as for a link that really does lead outside, it prints advice for programmers about package.stet and `Path.any_links`, which a writer can't use.

### For the owner to decide
Each of these was seen. They're known gaps or may be deliberate, but could hurt a user.
1. **Should a comment end a paragraph?** It doesn't, though README.md says that a paragraph ends at a mark, and lists `//` among the marks. Below, a reader with no lamp never sees the door slam, and `--check` is clean.

       [if lamp] You see stairs.
       // Everyone reads this:
       The door slams.

2. **Should chapters that are included at the top come first?** If the main file has `@include chapters/` and then a chapter of its own, such as `# Drowned`, the story begins there and not in `01.story`. If that chapter offers `* Try again -> Shore`, the booklet opens with "You drown." and the report is clean.
3. **Does a hidden file have to be safe from someone who can write in the story's folder?** While a loop swapped an included file with a link to `.diary`, the diary was printed in 883 of 21,985 runs. A hard link to it is always printed.
4. **Should a folder's include pass over hidden files?** This is the open question in NOTES.md. Besides a Mac's `._01.story`, a link like the `.#01.story` that Emacs makes for unsaved changes stops the booklet, with "no such file or folder".
5. **Should more slips be noticed?** `Turn to **99**.`, `[elseif lamp]` and `[elif lamp]` are printed as text, with a clean report. So is `# Cellar` with a zero-width space after the `#`, and the text above then runs on into that chapter.
6. **Should a backslash let a choice print `->`?** `* \Follow the sign -> Exit` still jumps to Exit, and prints just "Follow the sign."
7. **Will anyone write in a language without spaces?** A Chinese paragraph of 120 characters counts as one word, and is printed on one line.

## 2027-01-08, at 301625e

Three more bugs were found. The first can lose a chapter without warning. Those above weren't tried again.

### What was tried
- Saving story files during a run, a main file that's a link, names in other languages, comments after marks, other encodings, and odd names of folders and includes.
- 10,000 random one-file drafts with unfinished threads, rings and half-used facts, against a new model. Those loose ends matched, and so did the compact booklet, byte for byte, and its line counts. CR LF, tabs and a byte-order mark changed nothing, and the build from before `--compact` gave the same full booklets and reports.
- 40,000 of those drafts cut short or mistyped. None crashed, and each got the same answer as from the build before folders.
- Hubs of up to 500 rooms, a ring of 4,900 like chapters, a menu that tests 10,000 facts and 4,900 loose ends after a long route. Each took 2 seconds or less. An author's name with 200,000 accents took 6.

### Bugs
1. **If files are saved during a run, one chapter can be printed in place of another, with a clean report.**
   - Input: 30 scenes of 2,000 words, on an ext4 disk. `sed -i ''` saves a file unchanged, by renaming a new copy over it, as many editors and sync tools do.

         mkdir ch; printf '@include ch/\n@end\n' > main.story
         for i in $(seq -w 30); do
           { echo "@author A$i"; yes "Scene $i goes on." | head -500; } > ch/$i.story
         done
         binder main.story > good.txt 2>&1
         for n in $(seq 500); do
           sed -i '' ch/01.story ch/30.story &
           binder main.story > $n.txt 2>&1; wait; cmp -s good.txt $n.txt && rm $n.txt
         done

   - Right answer: good.txt every time, or else a refusal. Each name has its own whole, unchanged text at every moment, so rules 2 and 4 of NOTES.md allow no other booklet or count.
   - In 478 of the 500 runs, scene 01 was printed twice, scene 30 wasn't printed, and A30 was missing from the word counts. Such runs report no loose ends or unreachable writing, and exit with 0, even with `--check`. Including the files by name went wrong in 288 of 300 runs, and saving all 30 files in 113 of 300. The saves have to fall within the run, which took 16 ms here, so it should be rare in ordinary use.
   - Saving one file can double its author's count. Have main.story include bo.story twice and then `@end`, where bo.story is `@author Bo` and "The bell rings." While a loop saved bo.story in the same way, Bo had 6 words in place of 3, in 352 of 3,000 runs.
2. **A main file that's a symbolic link takes its includes from the link's folder, and can bind the wrong text.**
   - Input:

         mkdir v2; printf '@include part.story\n@end\n' > v2/book.story
         echo New. > v2/part.story; echo Old. > part.story
         ln -s v2/book.story main.story
         binder main.story

   - Right answer: "New." README.md says that a name is "relative to the including file", and NOTES.md that "a symbolic link is judged by where it leads". `binder v2/book.story` prints "New.", and so does a story that includes such a link.
   - It printed "Old.", with a clean report. Without the old file, it says "can't include part.story: no such file or folder".
3. **A misplaced mark in the title isn't reported.** This is minor.
   - Input: `printf '@title The Rock // working title\nHi.\n@end\n' > main.story`, and then `binder main.story --check`.
   - Right answer: a loose end for `//`, and exit code 1, by README.md, which covers "the printed words of a line that some reader is shown". The ticket asked only for paragraphs and choices, so it may be README.md that says too much.
   - It exited with 0, and the booklet is headed "The Rock // working title".

### For the owner to decide
Each of these was seen.
1. **Should one author's total be split so easily?** `@author Ann // second draft` is a different author from Ann. So is `O’Neil` from `O'Neil`, and the Turkish `IŞIK` from `Işık`, though README.md says that names ignore case. Each gets a row of its own, and `--check` is clean. `-> Kapı` doesn't find `# KAPI` either, but that is reported.
2. **Should an arrow that a word processor has corrected be noticed?** `* Down → Cellar` and `* Down –> Cellar` are printed as text. If a `@rejoin` follows, the reader goes there instead, and if Cellar can be reached in another way, the report is clean.
3. **Should an empty file in a folder be reported?** If a scene's file has 0 bytes, as after a failed copy, the booklet goes from the scene before it to the one after, with a clean report.
