// These lie on both sides of a word's edge at each level.
const edges = [0, 1, 62, 63, 64, 65, 127, 128, 4095, 4096, 4097, 8191, 262_143, 262_144, 300_000]

test "marks agree with a plain list" (steps: List<(u8, Bool)>, last_edge: u8) {
  numbers = edges[..Int(last_edge) % edges.size + 1]
  var marks = Marks(numbers[numbers.size - 1]), model = List<Int>()
  for (choice, is_added) in steps {
    chosen = numbers[Int(choice) % numbers.size]
    model.retain(n => n != chosen)
    if is_added {
      marks.add(chosen)
      model.push(chosen)
    } else {
      marks.remove(chosen)
    }

    expect marks.at_most(numbers[numbers.size - 1]) == model.max()
    for probe in numbers {
      expect marks.has(probe) == model.has(probe)
      expect marks.at_least(probe + 1) == model.filter(n => n > probe).min()
      expect marks.at_least(probe) == model.filter(n => n >= probe).min()
      expect marks.at_most(probe) == model.filter(n => n <= probe).max()
      expect marks.at_most(probe - 1) == model.filter(n => n < probe).max()
    }
  }
}
