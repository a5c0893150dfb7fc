test "broods that will meet lie side by side, and not on top of each other" {
  broods = [3, 8, 13, 18].map(cycle => Brood { cycle, laid: 20 - cycle, count: 500 })
  expect lanes_of(broods) == [1, 2, 3, 4]
}

test "broods that are years apart can share a lane" {
  expect lanes_of([3, 8].map(cycle => Brood { cycle, laid: 0, count: 500 })) == [1, 1]
}

test "the longest wait still fits in the soil" {
  expect depth_of(0.0) == ground and depth_of(19.0) < stage.height - 16.0
}
