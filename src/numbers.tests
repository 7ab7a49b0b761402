const edges = [0, 1, (1 << 32) - 1, 1 << 32, (1 << 32) + 5, 1 << 56]

type Step = push(u8) | set(u8, u8) | double

test "numbers agree with a plain list" (steps: List<Step>) {
  var numbers = Numbers.zeros(1), model: List<Int> = [0]
  for step in steps.first_items(12) {
    match step {
      :push(choice) => {
        numbers.push(edges[Int(choice) % edges.size])
        model.push(edges[Int(choice) % edges.size])
      }
      :set(index, choice) => {
        numbers.set(Int(index) % model.size, edges[Int(choice) % edges.size])
        model[Int(index) % model.size] = edges[Int(choice) % edges.size]
      }
      :double => {
        numbers.extend(copy numbers)
        model.extend(copy model)
      }
    }

    expect List.filled_by(numbers.count(), index => numbers.get(index)) == model
  }
}
