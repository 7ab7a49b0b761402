// Words what a run did, for the disk's owner.
import sorted
import unicode
import ./defragment { Outcome }
import ./disk_map
import ./volume { Volume }

const max_listed_files = 10

pub fn report(outcome: Outcome) -> Text {
  before = outcome.before
  saved = before.fragments() - outcome.after.fragments()
  sections: List<Text> = [
    "Before: {summary(before)}\n{disk_map.draw(before)}",
    "After: {summary(outcome.after)}\n{disk_map.draw(outcome.after)}",
    disk_map.legend(before),
    file_table(before, outcome.after),
    "Saved {saved.with_noun("seek")} with {outcome.copies.with_noun("block copy", "block copies")} "
      + "in {outcome.groups.with_noun("group")}, of a budget of {outcome.budget.with_commas()}.\n",
  ]

  sections.filter(section => not section.is_empty()).join("\n")
}

fn summary(volume: Volume) -> Text {
  var fragmented = 0
  for file in 0..volume.file_count() { fragmented += Int(volume.fragments_of(file) > 1) }
  "{volume.fragments().with_noun("fragment")}, "
    + "{fragmented.with_commas()} of {volume.file_count().with_noun("file")} fragmented"
}

// Lists the files that gained most.
fn file_table(before: Volume, after: Volume) -> Text {
  if before.file_count() == 0 { return "" }
  changes = List.filled_by(before.file_count(), file => {
    (after.fragments_of(file) - before.fragments_of(file), file)
  })

  var rows: List<List<Text>> = [["File", "Blocks", "Fragments before", "After"]]
  for (_, file) in sorted.smallest(changes, max_listed_files, (a, b) => a < b) {
    name = before.name(file)
    letter = disk_map.letter(file, is_whole: true)
    rows.push([
      if disk_map.is_scaled(before) { name } else { "{letter} {name}" },
      before.pieces.file_size(file).with_commas(),
      before.fragments_of(file).with_commas(),
      after.fragments_of(file).with_commas(),
    ])
  }

  var text = unicode.format_table(rows, [:left, :right, :right, :right])
  if changes.size > max_listed_files {
    text.add("and {(changes.size - max_listed_files).with_noun("more file")}\n")
  }

  text
}
