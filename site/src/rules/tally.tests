test "a rich view earns its shore times the multiplier, and gives air back" {
  expect Tally { score: 100, air: 500 }.after(40, 0) == Tally { score: 140, air: 512 }
  expect Tally { score: 100, air: 995 }.after(40, 12) == Tally { score: 220, air: 1000 }
}

test "a view that just meets the mark is rich, and one below it drains" {
  expect Tally { score: 100, air: 500 }.after(25, 20) == Tally { score: 225, air: 512 }
  expect Tally { score: 100, air: 500 }.after(24, 20) == Tally { score: 95, air: 493 }
}

test "a blank view drains fastest, and stops at zero" {
  expect Tally { score: 900, air: 500 }.after(0, 20) == Tally { score: 775, air: 464 }
  expect Tally { score: 5, air: 5 }.after(0, 20) == Tally { score: 0, air: 0 }
}
