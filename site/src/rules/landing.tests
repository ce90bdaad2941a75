// The number of the flattest face fills the view.
fn resting(tilts: [F64; 6]) -> Rest {
  var view = [0.0; 3]
  if Face.all.first_where(face => tilts[Int(face)] < 30.0) is some(face) { view[face.axis] = 4.0 }
  Rest { is_still: true, is_on_floor: true, tilts, view }
}

test "a die that lies flat counts" {
  expect resting([90.0, 90.0, 90.0, 90.0, 180.0, 0.0]).landing() == :on(:bottom)
  expect resting([20.0, 160.0, 45.0, 135.0, 90.0, 90.0]).landing() == :on(:right)
}

test "a die that leans, or lies between two faces, is cocked" {
  expect resting([21.0, 159.0, 69.0, 111.0, 90.0, 90.0]).landing() == :cocked(:no_face_down)
  expect resting([10.0, 170.0, 44.0, 136.0, 90.0, 90.0]).landing() == :cocked(:no_face_down)
}

test "a die that's moving, or on top of another, is cocked however flat it lies" {
  flat = resting([90.0, 90.0, 90.0, 90.0, 180.0, 0.0])
  expect Rest { ..flat, is_still: false }.landing() == :cocked(:moving)
  expect Rest { ..flat, is_on_floor: false }.landing() == :cocked(:off_the_felt)
}

test "a fraction of a degree too far is cocked, and so is a tilt that couldn't be measured" {
  expect resting([20.01, 160.0, 70.0, 110.0, 90.0, 90.0]).landing() == :cocked(:no_face_down)
  expect resting([10.0, 170.0, 44.99, 135.0, 90.0, 90.0]).landing() == :cocked(:no_face_down)
  expect resting([0.0, 180.0, F64.nan(), 90.0, 90.0, 90.0]).landing() == :cocked(:no_face_down)
}

test "a die is cocked if another number fills as much of the view from above" {
  flat = resting([90.0, 90.0, 90.0, 90.0, 180.0, 0.0])
  expect Rest { ..flat, view: [1.9, 1.9, 2.0] }.landing() == :on(:bottom)
  expect Rest { ..flat, view: each([2.1, 0.0, 2.0], [0.0, 2.0, 2.0]) }.landing()
    == :cocked(:showing_another)
}

test "a die that's cocked in several ways is given the first reason" {
  leaning = Rest { ..resting([30.0, 150.0, 60.0, 120.0, 90.0, 90.0]), view: [1.0, 3.0, 0.0] }
  expect leaning.landing() == :cocked(:no_face_down)
  expect Rest { ..leaning, is_on_floor: false }.landing() == :cocked(:off_the_felt)
  expect Rest { ..leaning, is_on_floor: false, is_still: false }.landing() == :cocked(:moving)
}
