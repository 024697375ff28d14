import ./camera { Rounding }
import ./samples { even_scene, steady_card }

fn gathered(amounts: [Int], rounding: Rounding) -> Map<Int, Weight> {
  trial = Trial { scene: even_scene(amounts), card: steady_card(0), buffer: 0, rounding }
  Map.of(gather(trial), bin => (bin.key, bin.value))
}

test "pictures share a bin just if they round to the same size" {
  amounts = [9, 10, 11, 10, 20]
  expect gathered(amounts, :exact) == Map.of_pairs([(9, 1), (10, 2), (11, 1), (20, 1)])
  expect gathered(amounts, :up(10)) == Map.of_pairs([(10, 3), (20, 2)])
  expect gathered(amounts, :down(10)) == Map.of_pairs([(0, 1), (10, 3), (20, 1)])
}
