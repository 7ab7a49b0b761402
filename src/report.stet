// Words what a run did, for the disk's owner.
import sorted
import unicode
import ./defragment { Outcome }
import ./disk_map
import ./fragments { fragments_in, total_fragments }
import ./volume { Volume }

const max_listed_files = 10

pub fn report(outcome: Outcome) -> Text {
  claim result.starts_with("Before: {summary(outcome.before)}\n")
  claim result.contains("\nAfter: {summary(outcome.after)}\n")
  claim result.ends_with(totals(outcome))
  claim before file_row(was, now, _) {
    identical(was, outcome.before) and identical(now, outcome.after)
  }

  (before, after) = (outcome.before, outcome.after)
  var text = "Before: {summary(before)}\n"
  text.add(disk_map.draw(before))
  text.add("\nAfter: {summary(after)}\n")
  text.add("{disk_map.draw(after)}\n{disk_map.legend(before)}\n")
  if before.file_count() > 0 { text.add("{file_table(before, after)}\n") }
  text.add(totals(outcome))
  text
}

fn summary(volume: Volume) -> Text {
  spec files = volume.files()
  claim result
    == counted(total_fragments(files), "fragment", "fragments")
      + ", "
      + decimal_with_commas(files.count(file => fragments_in(file) > 1))
      + " of "
      + counted(files.size, "file", "files")
      + " fragmented"

  var fragmented = 0
  for file in 0..volume.file_count() {
    invariant fragmented == files[..file].count(earlier => fragments_in(earlier) > 1)

    fragmented += Int(volume.fragments_of(file) > 1)
  }

  "{volume.fragments().with_noun("fragment")}, "
    + "{fragmented.with_commas()} of {volume.file_count().with_noun("file")} fragmented"
}

fn totals(outcome: Outcome) -> Text {
  spec seeks = total_fragments(outcome.before.files()) - total_fragments(outcome.after.files())
  claim result
    == "Saved "
      + counted(seeks, "seek", "seeks")
      + " with "
      + counted(outcome.history.size, "block copy", "block copies")
      + " in "
      + counted(outcome.groups, "group", "groups")
      + ", of a budget of "
      + decimal_with_commas(outcome.budget)
      + ".\n"

  saved = outcome.before.fragments() - outcome.after.fragments()
  "Saved {saved.with_noun("seek")} with {outcome.copies.with_noun("block copy", "block copies")} "
    + "in {outcome.groups.with_noun("group")}, of a budget of {outcome.budget.with_commas()}.\n"
}

spec fn counted(count: Int, singular: [u8], plural: [u8]) -> [u8] {
  decimal_with_commas(count) + " " + if count == 1 { singular } else { plural }
}

// Lists the files that gained most.
fn file_table(before: Volume, after: Volume) -> Text {
  changes = List.filled_by(before.file_count(), file => {
    (after.fragments_of(file) - before.fragments_of(file), file)
  })

  var rows: List<List<Text>> = [["File", "Blocks", "Fragments before", "After"]]
  for (_, file) in sorted.smallest(changes, max_listed_files, (a, b) => a < b) {
    rows.push(file_row(before, after, file))
  }

  var text = unicode.format_table(rows, [:left, :right, :right, :right])
  if changes.size > max_listed_files {
    text.add("and {(changes.size - max_listed_files).with_noun("more file")}\n")
  }

  text
}

fn file_row(before: Volume, after: Volume, file: Int) -> List<Text> {
  claim result.size == 4 and result[1] == decimal_with_commas(before.files()[file].size)
  claim result[2] == decimal_with_commas(fragments_in(before.files()[file]))
  claim result[3] == decimal_with_commas(fragments_in(after.files()[file]))

  name = before.name(file)
  letter = disk_map.letter(file, is_whole: true)
  [
    if disk_map.is_scaled(before) { name } else { "{letter} {name}" },
    before.pieces.file_size(file).with_commas(),
    before.fragments_of(file).with_commas(),
    after.fragments_of(file).with_commas(),
  ]
}
