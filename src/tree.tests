import ./fixtures { at, numbered, sample_tree }

test "every perch is listed once" (perch: Perch) {
  expect all_perches.count(other => other == perch) == 1
}

test "a step stops at the edge of the tree" {
  expect at(0, 0).next(:right) == at(0, 1) and at(0, 0).next(:down) == at(1, 0)
  expect at(0, 0).next(:up) is none and at(3, 5).next(:right) is none
}

test "eight perches are within reach, or three in a corner" {
  expect all_perches.count(perch => at(1, 2).is_near(perch)) == 8
  expect all_perches.filter(perch => at(0, 0).is_near(perch)) == [at(1, 0), at(0, 1), at(1, 1)]
}

test "she sees further along a branch than through the leaves" {
  expect at(0, 0).can_see(at(1, 2))
  expect not at(0, 0).can_see(at(0, 3)) and not at(0, 0).can_see(at(2, 0))
}

test "a refuge is the best of the closest free perches" {
  expect sample_tree().refuge(numbered(1), []) == numbered(17)
  expect sample_tree().refuge(numbered(1), [numbered(17), numbered(11)]) == numbered(2)
  expect sample_tree().refuge(numbered(1), [17, 11, 2].map(numbered)) == numbered(18)
}
