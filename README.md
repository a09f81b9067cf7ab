# Binder

Binder is a command for people who write branching stories together. It turns a story, written as nested choices and rejoining threads, into a booklet of numbered passages. Wherever an earlier choice changes the text, it makes separate versions, so the reader needs no score sheet. It also reports loose ends, unreachable writing and each author's word count.

## A first story

Save this as `cellar.story`. Each `*` is a choice, and `@rejoin` brings the two threads together again.

```
@title The Cellar
@author Ann
A lantern hangs by the door.

* Take it
    @set lantern
* Leave it
@rejoin

@author Bo
The stairs lead down.

[if lantern] Your light finds the keeper.
[else] You find nothing but cold water.
@end
```

Build Binder, and then bind the story:

```
stet build -o tmp/binder
tmp/binder cellar.story > booklet.txt
```

The booklet is now in `booklet.txt`. It has two versions of the stairs, one with the lantern and one without:

```
                               The Cellar

                                 - 1 -

A lantern hangs by the door.

    Take it. Turn to 2.
    Leave it. Turn to 3.

                                 - 2 -

The stairs lead down.

Your light finds the keeper.

                                THE END

                                 - 3 -

The stairs lead down.

You find nothing but cold water.

                                THE END
```

The report goes to standard error, so you see it on the screen:

```
3 passages, from 3 combinations of place and facts

Loose ends: none

Unreachable writing: none

Words by  Written  In the booklet
Ann            10              10
Bo             15              15
```

There are three options:
- `--check` prints just the report, on standard output, and fails if it finds a loose end or unreachable writing.
- `--compact` prints [each paragraph only once](#a-compact-booklet).
- `--limit N` changes [how large a story may be](#large-stories).

For a longer story, by three writers in three files, try `tmp/binder example/lighthouse.story`.

## Writing a story

A story is plain text, and each of its lines is one of these:

| Line | Meaning |
|-|-|
| Any text | A paragraph. It runs on until a blank line, or a mark other than a comment. |
| `* Words` | A choice. What follows from it is indented below, and may have choices of its own. |
| `@rejoin` | The choices just above, and any nested in them, come together here. Line it up with their `*`. |
| `# Name` | A chapter. Its name isn't printed, and the text above never runs on into it. |
| `-> Name`, `* Words -> Name` | Go to that chapter, in any file. Going back is allowed. |
| `@end` | An ending. |
| `@set fact`, `@unset fact` | A fact is one word, and starts out unset. |
| `[if a and not b or c] …` | Goes before a paragraph, `->`, `@set`, `@unset`, `@include` or `@end`. It may be followed by `[else if …] …` and `[else] …`. `and` binds tighter than `or`. |
| `* [if …] Words` | A choice that only some readers are offered. |
| `@include bo/cellar.story` | Reads what comes before that file's first chapter here, and adds its chapters to the story. The name is relative to the including file, and can't leave the main file's folder or lead to a hidden file. |
| `@include chapters/` | Includes every `.story` file in that folder, in order of their names. See [A folder of chapters](#a-folder-of-chapters). |
| `@author Name` | Credits what follows, until the next `@author` or the end of the choice or file that it's in. |
| `@title Words` | The booklet's title, in the main file. |
| `// …` | A comment. A paragraph runs on past it. But if that paragraph has `[if]`, `[else if]` or `[else]`, running on is a mistake, so add a blank line or move the comment. |
| `\* * *` | A backslash prints a line that would otherwise be a mark. |

The story begins at the top of the main file, or at the first chapter if nothing happens before that. Names of chapters, facts and authors ignore case.

## A folder of chapters

End an include's name with `/`, and a writer can hand in a chapter by dropping it into that folder:

    @title The Rock
    @include chapters/

That includes every file directly in the folder whose name ends in `.story`, in lower case. Other files and subfolders are passed over, as is anything whose own name begins with a dot, such as a Mac's `._01.story`. So is the file that has the line, so `@include ./` works. The files' openings are read at that line, one after another, and their chapters are added to the story. A condition before the `@include` is tested once for them all.

The files go in order of their names, compared character by character by Unicode number. So `10.story` comes before `2.story`, and `Zoe.story` before `ann.story`. **Where their order matters, number them `01`, `02` and so on.** Above, it decides where the story begins.

It's a mistake if that leaves no files, or one that couldn't be included by name, such as a link to a hidden or outside file. To leave a file out, move it to a subfolder, change its ending or begin its name with a dot.

## Reading the report

The first line counts passages and combinations. A **combination** is a place where a passage begins, with the facts that can still matter there.

A **loose end** is a thread that stops with no `->`, `@end` or `@rejoin`, a jump to a chapter that isn't written, a place where no choice is open, a ring with no way out, a fact that's never set or never tested, a `@set` or `@unset` that no reader carries out, a "turn to 12" that a writer typed, or a misplaced mark, such as a `->` in the middle of a paragraph. A draft with loose ends is still bound, so that the circle can read it, and each unfinished thread says so in the booklet.

**Unreachable writing** is any paragraph or choice that no reader can be shown. Each author gets two counts: the words written, reachable or not, and those that are in the booklet. Words count once, however many versions contain them.

## A compact booklet

A chapter that recalls many facts has many versions, and the full booklet prints its text again for each. `--compact` prints each paragraph once. It cuts passages where their versions differ, and those with the same words share a heading:

                                   - 4 to 5 -

    Inside, supper is laid for one. Stairs wind up to the lamp and down to
    the cellar.

        Go down. Turn from your number:
           4 ->  6    5 ->  7
        Go up. Turn to 8.

The reader still needs no score sheet, only the number just turned to. But it costs the reader more turns, and it can lengthen a short story, as it does the example. So with `--compact`, with or without `--check`, the report's second line compares the two booklets:

    Compact: 15 passages under 12 headings, in 86 lines instead of 85

## What's proved, and what's only tested

A proved rule holds for every story, while a tested one has been tried on many. `stet prove` checks the proofs, and `stet test --scripts` runs the tests.

The proofs compare Binder's work with what happens to a reader who keeps a full score sheet, as src/score_sheet.stet describes. They depend on some parts that are only tested:
- Understanding the files is only tested. That covers what each line says, which files an include brings in and in what order, and where a jump or a `@rejoin` leads.
- Printing the booklet's words is only tested, though printing its numbers is proved.
- The report's text and the exit code, including that of `--check`, are only tested.
- It's only tested that a run finishes, and doesn't crash.

These rules are proved:
- **The booklet needs no score sheet.** On every route from passage 1 of the full booklet, each passage has the paragraphs, open choices and ending that a reader with a score sheet comes to. A thread is marked unfinished only if that reader is left hanging.
- **The compact booklet reads as the full one does.** From passage 1, following your own number and the plain turns at cuts, you get just the same paragraphs, choices and ending, whatever you choose. The passages under a heading all have the same words. Where the cuts fall, the order of the passages, and that no paragraph is printed twice, are only tested.
- **Every turn-to number that Binder adds leads to its passage.** Each passage is printed under its number, and each turn ends with the number of the passage that it leads to, which exists. Under a shared heading, a turn ends with the one number that they all lead to, or else with the right arrow for each.
- **Versions are combined only when they agree** in their text, ending and choices, and those choices lead to the same passages. That all such versions are combined is only tested.
- **The limit is exact.** A story with more combinations gets no booklet or report, and one within the limit isn't refused for its combinations. A fact counts only while some way onward tests it before changing it, even a way that conditions close to every reader. A story can still be refused for a longer run of silent jumps than NOTES.md allows, or for repeated includes. Counting those includes, and where passages break, are only tested.
- **Words are counted once, for their own author.** Once symbolic links are followed, a name is read at most once, and names with the same inode share one text. Each of a file's lines of writing is collected once, under the `@author` that's in force there, and the spellings of a name share one total. Those three are proved separately. Joining them up into the report's table is only tested, and so is telling what a word is, which authors' names are the same, and whether a file was saved during the run.
- **A loose end is found for every unfinished passage.** Its line, its kind, its "after:" choices and passing it on to the report are only tested. So is finding rings with no way out, facts that are never set or never tested, typed turns, misplaced marks and unreachable writing.
- **A `@set` or `@unset` is listed as not carried out exactly when no reader carries it out,** in any copy of its line, on any route. Listing it just once is only tested.
- **The report isn't lost in silence.** A run that prints a booklet fails unless the report's text was all written to standard error.
- **An included file is read only after it's found to be inside the story's folder, and not hidden.** That is checked on every include, and on an included folder and each of its files, after following symbolic links. Someone who can write in the folder can still [get round it](#known-limits). Working out the folder from the command line is only tested, and so is accepting every other file.

The main test runs the command on 2,000 random stories, and plays every route through each printed booklet beside a separate reader with a score sheet. The stories have up to four files and three authors, long paragraphs, `and`, `or` and `[else if]`, choices that jump, text before the first chapter, and includes that are repeated, nested, conditional or inside a choice. The printed word counts, unreachable writing and loose ends have to match what that reader met, and each "after:" has to lead to its loose end.

The same stories are printed with `--compact`, and played in the same way by following the arrows. Their passages, order and headings have to match a slow model's, and each paragraph that a reader is shown has to be printed just once.

Random stories are also given a folder to include, which is filled in a random order. The booklet and the report have to match those from a file that lists the folder's files.

Another 500 stories have random marks and near misses on every kind of line, and the report has to list just those that a separate model finds.

Each pair of a small story's files is saved before each of a run's file operations, and files are saved during runs on a real disk. The run has to give the usual booklet and report, or name a file that was saved.

Written cases test mistakes in the notation, Unicode's spaces, dashes and invisible characters, the layout, links on a real disk, stories at the default limit, a folder of 10,000 chapters, and a story with 200,000 loose ends.

## The fine print

### Exit codes

Binder exits with 1 for a mistake in the story, a story over the limit, or anything that `--check` finds. It exits with 2 for a wrong command line, a main file that can't be read, a file that changes while the story is being read, or a booklet or report that can't be written. If a pipe on standard output is closed early, it exits with 141.

If a file is saved while Binder is reading the story, the run may stop with no booklet, and name that file. Just run it again.

### Large stories

Binder follows up to 10,000 combinations, or the number after `--limit`. A story with more gets no booklet. If facts are to blame, you're told where it's busiest. The limit also bounds repeated includes, and runs of jumps with nothing to read. The cuts that `--compact` makes don't count toward it.

### The story's folder, and hidden files

The **story's folder** is the main file's. If you name a symbolic link, the main file is the one that it finally leads to.

A file is **hidden** if, once links are followed, its name begins with a dot, or so does that of any folder that holds it below the story's folder. The main file and the story's own folder may be hidden.

### Typed turns and misplaced marks

A **typed turn** is "turn to" and then a number in digits, in any case of letters, in a paragraph or choice that some reader is shown. The first in a paragraph is listed, at the paragraph's first line. "Turn to 90 degrees" is listed too. Writing the number in words clears it, and a backslash doesn't. Invisible characters are ignored, as they are in names: the loose end leaves them out, and the booklet keeps them.

A **misplaced mark** is one of these, in any case of letters, among the printed words of a line that some reader is shown, in the booklet's title, or in the name of any `@author`, reachable or not:
- `->`
- `[if` or `[else`, where it would open a condition at the start of a line, so not `[iffy]`
- `@end`, `@rejoin`, `@set`, `@unset`, `@include`, `@author` or `@title`, with no letter or digit touching either end
- `//`, at the start of the words or after a space
- `*`, at the start of words that have no other `*`, as in `*Go`

A line is listed once, for its leftmost mark. If it's meant as text, begin that line's words with a backslash, after any condition, a choice's own `*`, `@title` or `@author`. The backslash is dropped, so `@author \Ann` is Ann.

## Known limits

Some slips aren't reported:
- An invisible character inside a misplaced mark hides it, as between the `-` and the `>` of an arrow.
- `→`, `–>`, `[elseif]`, `[elif]`, and `#` followed by a zero-width space are printed as text. So are `#Cellar`, a `#` or `*` in the middle of a line, and a misspelled `@ned` after some words.
- `Turn to **99**`, "go to 99" and "turn to page 99" are printed as text, and aren't taken for typed turns.
- An empty file in a folder isn't reported.

Some stories aren't read as you might expect:
- The main file's own first chapter comes before included ones, even if their `@include` is above it.
- Text above an included file's first chapter is read at its `@include`, so it can become the story's opening.
- A choice can't print `->`, even after a backslash. It always jumps.
- Misplaced marks are judged a line at a time, so `*emphasis` that opens a line and closes on the next is listed.
- `O’Neil` and `O'Neil` are two authors, as are `IŞIK` and `Işık`.
- A language that's written without spaces is undercounted, and isn't wrapped.

Links to files have limits too:
- A link that leaves the story's folder and comes back can be refused as outside.
- A link that's refused as outside also prints advice about package.stet, which a writer can ignore.
- Saving by renaming a copy over a link, hard or symbolic, makes it a separate file, whose words count separately from then on.
- Someone who can write in the story's folder can have Binder print a file that it should refuse. They can make a hard link to a hidden or outside file, or make a link to a hidden file between the check and the read.

`--limit` doesn't bound time or memory:
- Within the default limit, a contrived story of 1 KB takes a minute or more, and one of 150 KB takes 5 GB. Each combination has its own copy of its passage and its own run of silent jumps, and each include has its own copy of the file's opening. A folder is gone through again for each line that includes it, before repeats are counted.
- With `--compact`, a chapter of 2,000 words with 4,096 versions takes under 2 seconds, but one that's cut into 3 million passages takes half a minute and 2 GB.
- A chain of 200,000 files that each include the next crashes Binder, with exit code 101.
