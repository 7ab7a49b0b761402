// Words what a run did, for the disk's owner.
import printf
import sorted
import unicode
import ./defragment { Outcome }
import ./disk_map
import ./fragments { fragments_in, total_extra_seeks, total_fragments }
import ./reads { Reads, reads_of }
import ./volume { Volume }

const max_listed_files = 10

// `named` is the file that was to be joined first.
pub fn report(outcome: Outcome, named: Int?) -> Text {
  claim result.starts_with("Before: {summary(outcome.before)}\n")
  claim result.contains("\nAfter: {summary(outcome.after)}\n")
  claim result.ends_with(
    totals(outcome) + read_totals(outcome) + named_file_line(outcome.after, named)
  )
  claim before file_row(was, now, given, _) {
    identical(was, outcome.before)
      and identical(now, outcome.after)
      and identical(given, outcome.reads)
  }

  (before, after) = (outcome.before, outcome.after)
  var text = "Before: {summary(before)}\n"
  text.add(disk_map.draw(before))
  text.add("\nAfter: {summary(after)}\n")
  text.add("{disk_map.draw(after)}\n{disk_map.legend(before)}\n")
  if before.file_count() > 0 { text.add("{file_table(before, after, outcome.reads)}\n") }
  text.add(totals(outcome) + read_totals(outcome) + named_file_line(after, named))
  text
}

fn summary(volume: Volume) -> Text {
  spec files = volume.files()
  claim result
    == counted(total_fragments(files), "fragment", "fragments")
      + ", "
      + decimal_with_commas(files.count(file => fragments_in(file) > 1))
      + " of "
      + counted(files.size, "file", "files")
      + " fragmented"

  var fragmented = 0
  for file in 0..volume.file_count() {
    invariant fragmented == files[..file].count(earlier => fragments_in(earlier) > 1)

    fragmented += Int(volume.fragments_of(file) > 1)
  }

  "{volume.fragments().with_noun("fragment")}, "
    + "{fragmented.with_commas()} of {volume.file_count().with_noun("file")} fragmented"
}

fn totals(outcome: Outcome) -> Text {
  spec seeks = total_fragments(outcome.before.files()) - total_fragments(outcome.after.files())
  claim result
    == "Saved "
      + counted(seeks, "seek", "seeks")
      + " with "
      + counted(outcome.history.size, "block copy", "block copies")
      + " in "
      + counted(outcome.groups, "group", "groups")
      + ", of a budget of "
      + decimal_with_commas(outcome.budget)
      + ".\n"

  saved = outcome.before.fragments() - outcome.after.fragments()
  "Saved {saved.with_noun("seek")} with {outcome.copies.with_noun("block copy", "block copies")} "
    + "in {outcome.groups.with_noun("group")}, of a budget of {outcome.budget.with_commas()}.\n"
}

// This is empty unless reads were given.
fn read_totals(outcome: Outcome) -> Text {
  claim if outcome.reads is some(given) {
    result.starts_with(
      "Extra seeks in "
        + counted(given.counts.sum(), "read", "reads")
        + ": "
        + decimal_with_commas(total_extra_seeks(outcome.before.files(), given.counts))
        + " before, "
        + decimal_with_commas(total_extra_seeks(outcome.after.files(), given.counts))
        + " after.\n"
    )
  } else {
    result == ""
  }

  reads = outcome.reads else return ""
  (before, after) = (reads.extra_seeks(outcome.before), reads.extra_seeks(outcome.after))
  var text = "Extra seeks in {reads.total().with_noun("read")}: "
    + "{before.with_commas()} before, {after.with_commas()} after.\n"
  if reads.unknown_names > 0 {
    text.add("Ignored {reads.unknown_names.with_noun("unknown name")}.\n")
  }

  text
}

// This is empty unless a file was named.
fn named_file_line(after: Volume, named: Int?) -> Text {
  claim if named is some(file) {
    count = fragments_in(after.files()[file])
    result
      == printf.replace_control_chars(after.name(file))
        + if count <= 1 {
          " is whole.\n"
        } else {
          " still has " + decimal_with_commas(count) + " fragments.\n"
        }
  } else {
    result == ""
  }

  file = named else return ""
  (name, fragments) = (printf.replace_control_chars(after.name(file)), after.fragments_of(file))
  if fragments <= 1 { return "{name} is whole.\n" }
  "{name} still has {fragments.with_commas()} fragments.\n"
}

spec fn counted(count: Int, singular: [u8], plural: [u8]) -> [u8] {
  decimal_with_commas(count) + " " + if count == 1 { singular } else { plural }
}

// Lists the files that gained most.
fn file_table(before: Volume, after: Volume, reads: Reads?) -> Text {
  changes = List.filled_by(before.file_count(), file => {
    (reads_of(reads, file) * (after.fragments_of(file) - before.fragments_of(file)), file)
  })

  var rows: List<List<Text>> = [["File", "Blocks", "Fragments before", "After"]]
  if reads is not none { rows[0].insert(2, "Reads") }
  for (_, file) in sorted.smallest(changes, max_listed_files, (a, b) => a < b) {
    rows.push(file_row(before, after, reads, file))
  }

  var text = unicode.format_table(rows, [:left, :right, :right, :right, :right])
  if changes.size > max_listed_files {
    text.add("and {(changes.size - max_listed_files).with_noun("more file")}\n")
  }

  text
}

fn file_row(before: Volume, after: Volume, reads: Reads?, file: Int) -> List<Text> {
  claim result.size == if reads is none { 4 } else { 5 }
  claim result[1] == decimal_with_commas(before.files()[file].size)
  claim if reads is some(given) { result[2] == decimal_with_commas(given.counts[file]) }
  claim result[result.size - 2] == decimal_with_commas(fragments_in(before.files()[file]))
  claim result[result.size - 1] == decimal_with_commas(fragments_in(after.files()[file]))

  name = before.name(file)
  letter = disk_map.letter(file, is_whole: true)
  var row: List<Text> = [
    if disk_map.is_scaled(before) { name } else { "{letter} {name}" },
    before.pieces.file_size(file).with_commas(),
    before.fragments_of(file).with_commas(),
    after.fragments_of(file).with_commas(),
  ]

  if reads is some(given) { row.insert(2, given.counts[file].with_commas()) }
  row
}
