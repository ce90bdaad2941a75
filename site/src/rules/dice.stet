// The three dice and their numbers. A number belongs to a face, and no face depends on a shape, so
// there's nothing here that bending a die could change.

// Each die is numbered with one row of a three by three magic square.
pub table Die | label: Str | numbers: [Int; 3] {
  coral       | "Coral"    | [2, 4, 9]
  honey       | "Honey"    | [1, 6, 8]
  sky         | "Sky"      | [3, 5, 7]
}

pub type Axis = Int where 0 <= it < 3

// The faces are named for where they lie before a die is turned.
pub table Face | axis: Axis | sign: F64 {
  right        | 0          | 1.0
  left         | 0          | -1.0
  back         | 1          | 1.0
  front        | 1          | -1.0
  top          | 2          | 1.0
  bottom       | 2          | -1.0
}

pub fn Face.opposite(self) -> Face {
  claim result != self and result.axis == @axis

  Face.all[Int(self) ^ 1]
}

// Opposite faces carry the same number. So even a wedge, whose top isn't level, can show the number
// of the face that it rests on.
pub fn Die.number_on(self, face: Face) -> Int { @numbers[face.axis] }

// The die that this one tends to beat while both are cubes.
pub fn Die.next(self) -> Die {
  match self {
    :coral => :honey
    :honey => :sky
    :sky => :coral
  }
}

pub fn Die.previous(self) -> Die { @next().next() }

spec fn winning_pairs(die: Die, rival: Die) -> Int {
  Face.all.sum(face => Face.all.count(other => die.number_on(face) > rival.number_on(other)))
}

// Each die beats the next with 20 of their 36 pairs of faces, all the way around the circle.
claim every die: Die { winning_pairs(die, die.next()) == 20 }
claim every die: Die { die.next() != die and die.previous().next() == die }

claim every die: Die {
  every face: Face { die.number_on(face) == die.number_on(face.opposite()) }
}

// Two dice never tie.
claim every die: Die {
  every face: Face {
    every other: Face { die.number_on(face) != die.next().number_on(other) }
  }
}
