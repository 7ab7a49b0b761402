// Words what a run did, for the disk's owner.
import unicode
import ./disk_map
import ./volume { Volume }

const max_listed_files = 10

// The two volumes have the same files, in the same order.
pub data Outcome { before: Volume, after: Volume, budget: Int, copies: Int, groups: Int }

pub fn report(outcome: Outcome) -> Text {
  saved = outcome.before.fragments() - outcome.after.fragments()
  sections: List<Text> = [
    "Before: {summary(outcome.before)}\n{disk_map.draw(outcome.before)}",
    "After: {summary(outcome.after)}\n{disk_map.draw(outcome.after)}",
    disk_map.legend(outcome.before),
    file_table(outcome.before, outcome.after),
    "Saved {saved.with_noun("seek")} with {outcome.copies.with_noun("block copy", "block copies")} "
      + "in {outcome.groups.with_noun("group")}, of a budget of {outcome.budget.with_commas()}.\n",
  ]

  sections.filter(section => not section.is_empty()).join("\n")
}

fn summary(volume: Volume) -> Text {
  fragmented = volume.files.count(file => file.pieces.size > 1)
  "{volume.fragments().with_noun("fragment")}, "
    + "{fragmented.with_commas()} of {volume.files.size.with_noun("file")} fragmented"
}

// Lists the files that gained most.
fn file_table(before: Volume, after: Volume) -> Text {
  if before.files.is_empty() { return "" }
  var order = List.filled_by(before.files.size, index => index)
  order.sort_by_int(index => after.files[index].pieces.size - before.files[index].pieces.size)

  var rows: List<List<Text>> = [["File", "Blocks", "Fragments before", "After"]]
  for index in order.first_items(max_listed_files) {
    file = before.files[index]
    letter = disk_map.letter(index, is_whole: true)
    rows.push([
      if disk_map.is_scaled(before) { file.name } else { "{letter} {file.name}" },
      file.size().with_commas(),
      file.pieces.size.with_commas(),
      after.files[index].pieces.size.with_commas(),
    ])
  }

  var text = unicode.format_table(rows, [:left, :right, :right, :right])
  if order.size > max_listed_files {
    text.add("and {(order.size - max_listed_files).with_noun("more file")}\n")
  }

  text
}
