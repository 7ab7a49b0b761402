import ./reads { Count }
import ./volume

// Returns what each file may spend on its seam in each of the first passes. Each has four blocks.
fn allowed(counts: List<Count>, budget: Int, passes: Int = 1) -> Text {
  var text = "blocks 999\n"
  for file in 0..counts.size {
    text.add("file f{file} {8 * file} {8 * file + 2}-{8 * file + 4}\n")
  }

  files = (volume.parse(text) catch e { panic("{e}") }).pieces
  var prices = Prices(files, Reads(counts), _ => 1), costs = List<List<Int>>()
  for _ in 0..passes {
    prices.raise(budget, counts.size, has_stalled: false, quarters: 4)
    costs.push(counts.map(count => prices.terms(count, budget).max_cost(1)))
  }

  "{costs}"
}

test "files with equal reads get twice the budget for each seam, and then double" {
  count = each(1, 3, 1_000_000_000)
  expect allowed(List.filled(4, count), budget: 6, passes: 2) == "[[3, 3, 3, 3], [6, 6, 6, 6]]"
}

test "the files share twice the budget, in proportion to their reads" {
  expect allowed([40, 20, 10, 10], budget: 8) == "[[8, 4, 2, 2]]"
}

test "a very busy file doesn't hold down the others' prices" {
  expect allowed([1_000_000_000, 1, 1, 1, 1], budget: 20) == "[[20, 4, 4, 4, 4]]"
}

test "the largest budget and counts are no trouble" {
  expect allowed([1_000_000_000, 1], budget: 1 << 56, passes: 2)
    .ends_with("[{1 << 56}, {1 << 56}]]")
}

test "a fraction of a block for each seek adds up exactly" {
  prices = Prices { dearest_join: 99, candidates: [], most_reads: 3, least_reads: 1, price: 1 }
  expect List.filled_by(7, seams => prices.terms(2, 99).max_cost(seams)) == [0, 0, 1, 2, 2, 3, 4]
}
