// These are on both sides of the table's edges, and several pairs save as much per block.
const seek_choices = [1, 2, 15, 16, 1 << 40]
const cost_choices = [1, 2, 30, 32, 511, 512, 1 << 41]

type Step = push(u8, u8) | pop

test "offers come out as they would from a sorted list" (steps: List<Step>, choices: u8) {
  var offers = Offers(), model = List<Offer>()
  for index, step in steps + List.filled(steps.size, Step.pop) {
    match step {
      :push(drawn, place) => {
        rank = Int(drawn) % (Int(choices) + 1)
        start = Int(place) * steps.size + index
        offer = Offer {
          pieces: Span { start, end: start + 2 },
          extra_seeks: seek_choices[rank % seek_choices.size],
          cost: cost_choices[rank % cost_choices.size],
        }

        offers.push(offer)
        model.push(offer)
        model.sort_with((a, b) => {
          (i128(b.extra_seeks) * a.cost, a.cost, a.pieces.start)
            > (i128(a.extra_seeks) * b.cost, b.cost, b.pieces.start)
        })
      }
      :pop => expect offers.pop() == model.pop()
    }
  }
}
