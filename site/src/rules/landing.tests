fn resting(tilts: [Int; 6]) -> Rest { Rest { is_still: true, is_on_floor: true, tilts } }

test "a die that lies flat counts" {
  expect resting([90, 90, 90, 90, 180, 0]).landing() == :on(:bottom)
  expect resting([20, 160, 45, 135, 90, 90]).landing() == :on(:right)
}

test "a die that leans, or lies between two faces, is cocked" {
  expect resting([21, 159, 69, 111, 90, 90]).landing() == :cocked
  expect resting([10, 170, 44, 136, 90, 90]).landing() == :cocked
}

test "a die that's moving, or on top of another, is cocked however flat it lies" {
  flat = resting([90, 90, 90, 90, 180, 0])
  expect Rest { ..flat, is_still: false }.landing() == :cocked
  expect Rest { ..flat, is_on_floor: false }.landing() == :cocked
}
