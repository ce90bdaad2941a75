// Decides whether a throw counts, and if not, why.
import ./dice { Axis, Face }

// A die lies on a face if that face is within this many degrees of flat on the floor.
pub const steepest_lie = 20.0

// It lies on that face clearly if every other one is at least this far from flat.
pub const nearest_rival = 45.0

// How a die was found at the end of its throw. `tilts` has each face's angle from the floor in
// degrees, in the order of `Face.all`. `view` has the area of each of the die's numbers that's
// seen from straight above, by axis.
pub data Rest { is_still: Bool, is_on_floor: Bool, tilts: [F64; 6], view: [F64; 3] }

// Why a die is cocked. It's given the first of these that applies.
pub table Reason  | words: Str {
  moving          | "it was still moving when time ran out"
  off_the_felt    | "it isn't touching the felt"
  no_face_down    | "no face is clearly down"
  showing_another | "the number that it rests on isn't the one that shows most from above"
}

// A die that hasn't settled clearly on one face is cocked, and its throw doesn't count.
pub type Landing = on(Face) | cocked(Reason)

spec fn is_down(rest: Rest, face: Face) -> Bool {
  rest.tilts[Int(face)] <= 20.0
    and every other: Face { other == face or rest.tilts[Int(other)] >= 45.0 }
}

spec fn shows_most(rest: Rest, face: Face) -> Bool {
  every axis: Axis { axis == face.axis or rest.view[axis] < rest.view[face.axis] }
}

spec fn is_clearly_on(rest: Rest, face: Face) -> Bool {
  rest.is_still and rest.is_on_floor and is_down(rest, face) and shows_most(rest, face)
}

spec fn Reason.is_true_of(self, rest: Rest) -> Bool {
  match self {
    :moving => not rest.is_still
    :off_the_felt => not rest.is_on_floor
    :no_face_down => every face: Face { not is_down(rest, face) }
    :showing_another => any face: Face { is_down(rest, face) and not shows_most(rest, face) }
  }
}

pub fn Rest.landing(self) -> Landing {
  claim every face: Face { (result == :on(face)) == is_clearly_on(self, face) }

  // A cocked die's reason is true of it, and no earlier one is.
  claim if result is :cocked(reason) {
    reason.is_true_of(self)
      and every other: Reason { Int(other) >= Int(reason) or not other.is_true_of(self) }
  }

  // A die that's moving, or that could as well be read two ways, is never given a number.
  claim if not @is_still { result is :cocked(_) }
  claim every face: Face {
    every other: Face {
      if other != face and @tilts[Int(other)] <= @tilts[Int(face)] { result != :on(face) }
    }
  }

  // No other number was measured to show more than the one that a die is given.
  claim if result is :on(face) {
    every area in @view { not (area > @view[face.axis]) }
  }

  if not @is_still { return :cocked(:moving) }
  if not @is_on_floor { return :cocked(:off_the_felt) }
  face = Face.all.first_where(face => @tilts[Int(face)] <= steepest_lie)
    else return :cocked(:no_face_down)
  is_clear = Face.all.all(other => other == face or @tilts[Int(other)] >= nearest_rival)
  if not is_clear { return :cocked(:no_face_down) }

  // A battered die can lie flat on one number while another has spread over its top.
  is_shown = [0, 1, 2].all(axis => axis == face.axis or @view[axis] < @view[face.axis])
  if is_shown { :on(face) } else { :cocked(:showing_another) }
}
