# Binder

Binder turns a branching story, written as nested choices and rejoining threads, into a booklet of numbered passages. Wherever an earlier choice changes the text, it makes separate versions, so the reader needs no score sheet. It also reports loose ends, unreachable writing and each author's word count.

    stet build -o tmp/binder
    tmp/binder example/lighthouse.story > tmp/booklet.txt
    tmp/binder example/lighthouse.story --check

The booklet goes to standard output, and the report to standard error. `--check` prints just the report.

Binder follows up to 10,000 combinations, or the number after `--limit`. A combination is a place where a passage begins, with the facts that can still matter there. A story with more gets no booklet, and you're told where it's busiest.

It exits with 1 for a mistake in the story, a story over the limit, or anything that `--check` finds, and with 2 for a wrong command line, a main file that can't be read, or output that can't be written.

## Writing a story

    @title The Cellar
    @author Ann

    A lantern hangs by the door.

    * Take it
        @set lantern
        It is still warm.
    * Leave it
    @rejoin

    The stairs lead down.

    * Go down -> Below
    * Go home
        You sleep badly.
        @end

    # Below
    @author Bo
    [if lantern] Your light finds the keeper.
    [else] You find nothing but cold water.
    @end

| Line | Meaning |
|-|-|
| Any text | A paragraph. It runs on until a blank line or a mark. |
| `* Words` | A choice. What follows from it is indented below, and may have choices of its own. |
| `@rejoin` | The choices just above, and any nested in them, come together here. Line it up with their `*`. |
| `# Name` | A chapter. Its name isn't printed, and the text above never runs on into it. |
| `-> Name`, `* Words -> Name` | Go to that chapter, in any file. Going back is allowed. |
| `@end` | An ending. |
| `@set fact`, `@unset fact` | A fact is one word, and starts out unset. |
| `[if a and not b or c] …` | Goes before a paragraph, `->`, `@set`, `@unset`, `@include` or `@end`. It may be followed by `[else if …] …` and `[else] …`. `and` binds tighter than `or`. |
| `* [if …] Words` | A choice that only some readers are offered. |
| `@include bo/cellar.story` | Reads what comes before that file's first chapter here, and adds its chapters to the story. The name is relative to the including file, and can't leave the main file's folder. |
| `@author Name` | Credits what follows, until the next `@author` or the end of the choice or file that it's in. |
| `@title Words` | The booklet's title, in the main file. |
| `// …` | A comment. |
| `\* * *` | A backslash prints a line that would otherwise be a mark. |

The story begins at the top of the main file, or at the first chapter if nothing happens before that. Names of chapters, facts and authors ignore case.

A **loose end** is a thread that stops with no `->`, `@end` or `@rejoin`, a jump to a chapter that isn't written, a place where no choice is open, a ring with no way out, or a fact that's only set or only tested. **Unreachable writing** is any paragraph or choice that no reader can be shown.

## What's proved, and what's tested

Proved, for every run that finishes:
- Every turn in the booklet that's handed to the printing code leads to one of its passages.
- Each turn leads to the version for the place and facts that were worked out for that choice, and passage 1 is the beginning. Working those out is only tested.
- Versions are combined only when their text, ending and choices agree, and those choices lead to the same passages.
- No booklet is made from more combinations than the limit.
- An author's total adds up the words of each paragraph and choice credited to them, once each. Collecting those from the files, crediting them and telling what a word is are only tested.

Only tested:
- That the printed booklet says just what the story would to a reader with a score sheet. Every route through 600 random stories is played against such a reader, and the unfinished threads and unreachable writing are compared too.
- That all the versions that could be combined are.
- The notation, the layout, the report, and includes, with their staying inside the story's folder.
