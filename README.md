# Binder

Binder turns a branching story, written as nested choices and rejoining threads, into a booklet of numbered passages. Wherever an earlier choice changes the text, it makes separate versions, so the reader needs no score sheet. It also reports loose ends, unreachable writing and each author's word count.

    stet build -o tmp/binder
    tmp/binder example/lighthouse.story > tmp/booklet.txt
    tmp/binder example/lighthouse.story --check
    tmp/binder example/lighthouse.story --compact > tmp/compact.txt

The booklet goes to standard output, and the report to standard error. `--check` prints just the report.

Binder follows up to 10,000 combinations, or the number after `--limit`. A combination is a place where a passage begins, with the facts that can still matter there. A story with more gets no booklet. If facts are to blame, you're told where it's busiest. The limit also bounds repeated includes, and runs of jumps with nothing to read.

`--limit` doesn't bound time or memory. Within the default limit, a contrived story of 1 KB takes a minute or more, and one of 150 KB takes 5 GB.

It exits with 1 for a mistake in the story, a story over the limit, or anything that `--check` finds, and with 2 for a wrong command line, a main file that can't be read, a file that changes while the story is being read, or a booklet or report that can't be written. If a pipe on standard output is closed early, it exits with 141.

If a file is saved while Binder is reading the story, the run may stop with no booklet, and name that file. Just run it again.

## A compact booklet

A chapter that recalls many facts has many versions, and the full booklet prints its text again for each. `--compact` prints each paragraph once. It cuts passages where their versions differ, and those with the same words share a heading:

                                   - 4 to 5 -

    Inside, supper is laid for one. Stairs wind up to the lamp and down to
    the cellar.

        Go down. Turn from your number:
           4 ->  6    5 ->  7
        Go up. Turn to 8.

The reader still needs no score sheet, only the number just turned to. But it costs the reader more turns, and it can lengthen a short story, as it does the example. So with `--compact`, with or without `--check`, the report's second line compares the two booklets:

    Compact: 15 passages under 12 headings, in 86 lines instead of 85

Cuts don't count toward `--limit`, though they take time. A chapter of 2,000 words with 4,096 versions takes under 2 seconds. One that's cut into 3 million passages takes half a minute and 2 GB.

## Writing a story

    @title The Cellar
    @author Ann

    A lantern hangs by the door.

    * Take it
        @set lantern
        It is still warm.
    * Leave it
    @rejoin

    The stairs lead down.

    * Go down -> Below
    * Go home
        You sleep badly.
        @end

    # Below
    @author Bo
    [if lantern] Your light finds the keeper.
    [else] You find nothing but cold water.
    @end

| Line | Meaning |
|-|-|
| Any text | A paragraph. It runs on until a blank line, or a mark other than a comment. |
| `* Words` | A choice. What follows from it is indented below, and may have choices of its own. |
| `@rejoin` | The choices just above, and any nested in them, come together here. Line it up with their `*`. |
| `# Name` | A chapter. Its name isn't printed, and the text above never runs on into it. |
| `-> Name`, `* Words -> Name` | Go to that chapter, in any file. Going back is allowed. |
| `@end` | An ending. |
| `@set fact`, `@unset fact` | A fact is one word, and starts out unset. |
| `[if a and not b or c] …` | Goes before a paragraph, `->`, `@set`, `@unset`, `@include` or `@end`. It may be followed by `[else if …] …` and `[else] …`. `and` binds tighter than `or`. |
| `* [if …] Words` | A choice that only some readers are offered. |
| `@include bo/cellar.story` | Reads what comes before that file's first chapter here, and adds its chapters to the story. The name is relative to the including file, and can't leave the main file's folder or lead to a hidden file. |
| `@include chapters/` | Includes every `.story` file in that folder, in order of their names. See [A folder of chapters](#a-folder-of-chapters). |
| `@author Name` | Credits what follows, until the next `@author` or the end of the choice or file that it's in. |
| `@title Words` | The booklet's title, in the main file. |
| `// …` | A comment. A paragraph runs on past it. But if that paragraph has `[if]`, `[else if]` or `[else]`, running on is a mistake, so add a blank line or move the comment. |
| `\* * *` | A backslash prints a line that would otherwise be a mark. |

The story begins at the top of the main file, or at the first chapter if nothing happens before that. Names of chapters, facts and authors ignore case.

The **story's folder** is the main file's. If you name a symbolic link, the main file is the one that it finally leads to.

A file is **hidden** if, once links are followed, its name begins with a dot, or so does that of any folder that holds it below the story's folder. The main file and the story's own folder may be hidden.

A **loose end** is a thread that stops with no `->`, `@end` or `@rejoin`, a jump to a chapter that isn't written, a place where no choice is open, a ring with no way out, a fact that's never set or never tested, a `@set` or `@unset` that no reader carries out, a "turn to 12" that a writer typed, or a misplaced mark. **Unreachable writing** is any paragraph or choice that no reader can be shown.

A **typed turn** is "turn to" and then a number in digits, in any case of letters, in a paragraph or choice that some reader is shown. The first in a paragraph is listed, at the paragraph's first line. "Turn to 90 degrees" is listed too. Writing the number in words clears it, and a backslash doesn't. Invisible characters are ignored, as they are in names: the loose end leaves them out, and the booklet keeps them. Other wordings, such as "go to 99" or "turn to page 99", aren't noticed.

A **misplaced mark** is one of these, in any case of letters, among the printed words of a line that some reader is shown, in the booklet's title, or in the name of any `@author`, reachable or not:
- `->`
- `[if` or `[else`, where it would open a condition at the start of a line, so not `[iffy]`
- `@end`, `@rejoin`, `@set`, `@unset`, `@include`, `@author` or `@title`, with no letter or digit touching either end
- `//`, at the start of the words or after a space
- `*`, at the start of words that have no other `*`, as in `*Go`

A line is listed once, for its leftmost mark. If it's meant as text, begin that line's words with a backslash, after any condition, a choice's own `*`, `@title` or `@author`. The backslash is dropped, so `@author \Ann` is Ann. Other marks aren't noticed, such as a `#` or `*` in the middle of a line, `#Cellar`, or a misspelled `@ned` after some words. An invisible character inside a mark hides it.

## A folder of chapters

End an include's name with `/`, and a writer can hand in a chapter by dropping it into that folder:

    @title The Rock
    @include chapters/

That includes every file directly in the folder whose name ends in `.story`, in lower case. Other files and subfolders are passed over, as is anything whose own name begins with a dot, such as a Mac's `._01.story`. So is the file that has the line, so `@include ./` works. The files' openings are read at that line, one after another, and their chapters are added to the story. A condition before the `@include` is tested once for them all.

The files go in order of their names, compared character by character by Unicode number. So `10.story` comes before `2.story`, and `Zoe.story` before `ann.story`. **Where their order matters, number them `01`, `02` and so on.** Above, it decides where the story begins.

It's a mistake if that leaves no files, or one that couldn't be included by name, such as a link to a hidden or outside file. To leave a file out, move it to a subfolder, change its ending or begin its name with a dot.

## What's proved, and what's tested

The proofs compare Binder's work with what happens to a reader who keeps a full score sheet, as src/score_sheet.stet describes. These parts are only tested, and the rules below depend on them:
- Understanding the files: what each line says, which files an include brings in and in what order, and where a jump or a `@rejoin` leads.
- Printing the booklet's words. Printing its numbers is proved.
- The report's text, and the exit code, including that of `--check`.
- That a run finishes, and doesn't crash.

Proved:
- **The booklet needs no score sheet.** On every route from passage 1 of the full booklet, each passage has the paragraphs, open choices and ending that a reader with a score sheet comes to. A thread is marked unfinished only if that reader is left hanging.
- **The compact booklet reads as the full one does.** From passage 1, following your own number and the plain turns at cuts, you get just the same paragraphs, choices and ending, whatever you choose. The passages under a heading all have the same words. Where the cuts fall, the order of the passages, and that no paragraph is printed twice, are only tested.
- **Every turn-to number that Binder adds leads to its passage.** Each passage is printed under its number, and each turn ends with the number of the passage that it leads to, which exists. Under a shared heading, a turn ends with the one number that they all lead to, or else with the right arrow for each.
- **Versions are combined only when they agree** in their text, ending and choices, and those choices lead to the same passages. That all such versions are combined is only tested.
- **The limit is exact.** A story with more combinations gets no booklet or report, and one within the limit isn't refused for its combinations. A fact counts only while some way onward tests it before changing it, even a way that conditions close to every reader. A story can still be refused for a longer run of silent jumps than NOTES.md allows, or for repeated includes. Counting those includes, and where passages break, are only tested.
- **Words are counted once, for their own author.** Once symbolic links are followed, a name is read at most once, and names with the same inode share one text. Each of a file's lines of writing is collected once, under the `@author` that's in force there, and the spellings of a name share one total. Those three are proved separately. Joining them up into the report's table is only tested, and so is telling what a word is, which authors' names are the same, and whether a file was saved during the run.
- **A loose end is found for every unfinished passage.** Its line, its kind, its "after:" choices and passing it on to the report are only tested. So is finding rings with no way out, facts that are never set or never tested, typed turns, misplaced marks and unreachable writing.
- **A `@set` or `@unset` is listed as not carried out exactly when no reader carries it out,** in any copy of its line, on any route. Listing it just once is only tested.
- **The report isn't lost in silence.** A run that prints a booklet fails unless the report's text was all written to standard error.
- **An included file is read only after it's found to be inside the story's folder, and not hidden.** That is checked on every include, and on an included folder and each of its files, after following symbolic links. Someone who can write in the folder can still get round it, with a hard link to a hidden or outside file, or by making a link to a hidden file between the check and the read. Working out the folder from the command line is only tested, and so is accepting every other file.

The main test runs the command on 2,000 random stories, and plays every route through each printed booklet beside a separate reader with a score sheet. The stories have up to four files and three authors, long paragraphs, `and`, `or` and `[else if]`, choices that jump, text before the first chapter, and includes that are repeated, nested, conditional or inside a choice. The printed word counts, unreachable writing and loose ends have to match what that reader met, and each "after:" has to lead to its loose end.

The same stories are printed with `--compact`, and played in the same way by following the arrows. Their passages, order and headings have to match a slow model's, and each paragraph that a reader is shown has to be printed just once.

Random stories are also given a folder to include, which is filled in a random order. The booklet and the report have to match those from a file that lists the folder's files.

Another 500 stories have random marks and near misses on every kind of line, and the report has to list just those that a separate model finds.

Each pair of a small story's files is saved before each of a run's file operations, and files are saved during runs on a real disk. The run has to give the usual booklet and report, or name a file that was saved.

Written cases test mistakes in the notation, Unicode's spaces, dashes and invisible characters, the layout, links on a real disk, stories at the default limit, a folder of 10,000 chapters, and a story with 200,000 loose ends.
