import ./history { SavedTile, Turn, open_sharp, your_h }

// With so few turns to choose from, two games often begin alike.
type Choice = one_bag | other_bag | lay_a | lay_b | swap

fn history_of(choices: [Choice]) -> History {
  History {
    turns: choices.map(choice => match choice {
      :one_bag => Turn.open_bag("AB")
      :other_bag => :open_bag("BA")
      :lay_a => :play([SavedTile { path: [], letter: 'A' }], 0)
      :lay_b => :play([SavedTile { path: [], letter: 'B' }], 0)
      :swap => :swap_rack
    }),
  }
}

test "a game's digests stand for each of its earlier saves, and for no other" (
  shared: List<Choice>,
  given_up: List<Choice>,
  left: List<Choice>,
) {
  latest = digests_of(:readable(history_of(shared + left))).last() else return
  is_earlier = left.size <= given_up.size and given_up[..left.size] == left
  expect digests_of(:readable(history_of(shared + given_up))).has(latest) == is_earlier
}

test "between saves that have no move, the spare wins unless the save has gone on from it" {
  (dealt, swapped) = (history_of([:one_bag]), history_of([:one_bag, :swap]))
  expect should_restore(dealt, history_of([:other_bag]), false, false)
  expect should_restore(swapped, dealt, false, false)
  expect not should_restore(dealt, swapped, false, false)
}

expect not should_restore(History {}, history_of([:one_bag, :lay_a]), false, true)

test "a match's moves are kept from another game's spare, and give way to its own" {
  save = History { turns: [open_sharp, your_h] }
  expect not should_restore(history_of([:one_bag, :lay_a]), save, false, false)
  expect should_restore(History { turns: save.turns + [:match_swap(:granny)] }, save, false, false)
}
