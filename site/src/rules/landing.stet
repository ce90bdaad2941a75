// Decides whether a throw counts.
import ./dice { Axis, Face }

// A die lies on a face if that face is within this many degrees of flat on the floor.
pub const steepest_lie = 20.0

// It lies on that face clearly if every other one is at least this far from flat.
pub const nearest_rival = 45.0

// How a die was found at the end of its throw. `tilts` has each face's angle from the floor in
// degrees, in the order of `Face.all`. `view` has the area of each of the die's numbers that's
// seen from straight above, by axis.
pub data Rest { is_still: Bool, is_on_floor: Bool, tilts: [F64; 6], view: [F64; 3] }

// A die that hasn't settled clearly on one face is cocked, and its throw doesn't count.
pub type Landing = on(Face) | cocked

spec fn is_clearly_on(rest: Rest, face: Face) -> Bool {
  rest.is_still
    and rest.is_on_floor
    and rest.tilts[Int(face)] <= 20.0
    and every other: Face { other == face or rest.tilts[Int(other)] >= 45.0 }
    and every axis: Axis { axis == face.axis or rest.view[axis] < rest.view[face.axis] }
}

pub fn Rest.landing(self) -> Landing {
  claim every face: Face { (result == :on(face)) == is_clearly_on(self, face) }

  // A die that's moving, or that could as well be read two ways, is never given a number.
  claim if not @is_still { result == :cocked }
  claim every face: Face {
    every other: Face {
      if other != face and @tilts[Int(other)] <= @tilts[Int(face)] { result != :on(face) }
    }
  }

  // No other number was measured to show more than the one that a die is given.
  claim if result is :on(face) {
    every area in @view { not (area > @view[face.axis]) }
  }

  if not @is_still or not @is_on_floor { return :cocked }
  face = Face.all.first_where(face => @tilts[Int(face)] <= steepest_lie) else return :cocked
  is_clear = Face.all.all(other => other == face or @tilts[Int(other)] >= nearest_rival)

  // A battered die can lie flat on one number while another has spread over its top.
  is_shown = [0, 1, 2].all(axis => axis == face.axis or @view[axis] < @view[face.axis])
  if is_clear and is_shown { :on(face) } else { :cocked }
}
