import ./compact_model
import ./random_stories { random_story }
import ./samples { fork, sketch, versions_of, versions_of_draft }

fn by_heading(compact_booklet: Compact) -> List<List<Passage>> {
  compact_booklet.headings.map(
    heading => copy compact_booklet.passages[heading.first..heading.last + 1]
  )
}

// The compact booklet, with a line for each heading.
fn compacted(source: Str) -> List<Text> {
  by_heading(bind(versions_of(source))).map(alike => alike.map(sketch).join(", "))
}

test "parts that agree are combined, and those with the same words share a heading" {
  expect compacted(fork + "a\n[if lamp] b\n\nc\n@end")
    == ["Take>2 Leave>3", "a >4, a >5", "b >5", "c (the_end)"]
}

test "the turns at cuts count toward the order" {
  expect compacted(
    "* P\n  @set x\n* Q\n* R\n  r\n  * S\n    s\n    @end\n@rejoin\na\n[if x] b\n@end"
  )
    == [
      "P>2 Q>3 R>4",
      "a >5, a >6",
      "r S>7",
      "b (the_end)",
      "(the_end)",
      "s (the_end)",
    ]
}

test "a passage moves up to follow the earlier ones of its heading" {
  expect compacted("# Top\na\n* [if not x] P\n  @set x\n  -> top\n* Q\n  @end")
    == ["a >3, a >5", "P>2 Q>4", "(the_end)", "Q>4"]
}

test "the same words written in two places share a heading" {
  expect compacted("* P\n  a\n  * On\n    b\n* Q\n  a\n  * On\n    c")
    == ["P>2 Q>3", "a On>4, a On>5", "b (unfinished)", "c (unfinished)"]
}

test "the passages, their order and their headings are the model's" {
  draft = random_story(each(0..2000))
  expect by_heading(bind(versions_of_draft(draft)))
    == compact_model.compact_booklet(versions_of_draft(draft.tagged()).passages)
}

test "many of the random stories have each kind of cut, and shared headings" {
  var between = 0, before_choices = 0, before_ending = 0, shared = 0
  for seed in 0..2000 {
    found = versions_of_draft(random_story(seed))
    cut_off = copy cuts.parts(found)[found.passages.size..]
    if cut_off.any(part => not part.paragraphs.is_empty()) { between += 1 }
    if cut_off.any(part => part.paragraphs.is_empty() and part.ending is none) {
      before_choices += 1
    }

    if cut_off.any(part => part.paragraphs.is_empty() and part.turns.is_empty()) {
      before_ending += 1
    }

    if bind(found).headings.any(heading => heading.is_shared()) { shared += 1 }
  }

  expect between >= 50 and before_choices >= 50 and before_ending >= 50 and shared >= 50
}
