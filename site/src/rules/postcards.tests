import ./plane { Point, View }
import ./survey { Percent }

// Returns the position of each sight that's chosen.
fn chosen(shores: [Percent]) -> List<Int> {
  center = Point { x: 0, y: 0 }
  sights = List.filled_by(shores.size, i => Sight {
    view: View { center, depth: i },
    shore: shores[i],
    score: 0,
  })

  choose(sights).map(card => card.view.depth)
}

expect chosen([]) == []
expect chosen([0]) == [0]

test "each stretch gives the richest view of its later half" {
  expect chosen([90, 10, 10, 20, 30, 10, 90, 10, 10, 10, 10, 40]) == [4, 11]
}

test "the blank end of a dive gets no card" {
  expect chosen([10, 10, 10, 10, 30, 10, 4, 3, 2, 1, 0, 0, 0, 0, 0, 0, 0, 0]) == [4]
}

test "a long dive gets five cards, spread from top to bottom" {
  expect chosen(List.filled_by(100, i => i)) == [19, 39, 59, 79, 99]
}

test "cards go from shallow to deep, and none is repeated" (shores: List<Percent>) {
  cards = chosen(shores)
  for i in 1..cards.size { expect cards[i - 1] < cards[i] }
}
