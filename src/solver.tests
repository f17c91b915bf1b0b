import ./fixtures { ada, bix, cal, domino_day, dot, numbered, plain_order, sample_day, sample_tree }

test "an unwatched nut takes no trick" {
  lines = wins(sample_day([1, 7, 4, 3], you: 16), plain_order())
  expect lines.map(line => line.actions) == [[:sidle(:right), :crack, :crack, :crack]]
}

test "it finds a chain through all the watchers, and every line that it finds wins" {
  dawn = domino_day()
  lines = wins(dawn, plain_order())
  expect lines.any(line => line.actions[0] == :crowd(ada) and line.longest_chain == 4)
  expect lines.all(line => is_winning(dawn, plain_order(), line.actions))
}

test "a watched nut can't be won with no tricks" {
  dawn = Day.new(sample_tree(), [1, 7, 4, 20].map(numbered), numbered(16), Tricks {})
  expect wins(dawn, plain_order()).is_empty()
  expect not is_winning(dawn, plain_order(), [:sidle(:right), :crack, :crack, :crack])
  expect not is_winning(dawn, plain_order(), [:wait])
}

test "actions can leave the nut unwatched without winning it" {
  dawn = domino_day()
  expect ever_leaves_nut_unwatched(dawn, plain_order(), [:wait, :crowd(ada), :crack])
  expect not ever_leaves_nut_unwatched(dawn, PeckingOrder { ladder: [dot, ada, bix, cal] }, [
    :crowd(ada),
  ])
}
