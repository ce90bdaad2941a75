fn picture(numbers: [Int]) -> Text {
  rows = List.filled_by(13, row => {
    up = 0.54 - 0.09 * F64(row)
    cells = numbers.flat_map(number => List.filled_by(22, column => {
      if distance_to_numeral(number, 0.045 * F64(column) - 0.43, up) < 0.085 { "#" } else { "." }
    }))

    cells.join("")
  })

  rows.join("\n")
}

// The other tests read a numeral by its strokes, so here they're drawn for a person to check.
test "each numeral looks like its number" {
  expect picture([1, 2, 3]) == """
    ..................................................................
    ........#####..............##########............##########.......
    ......#######.............#####..######.........#####..#####......
    ....#########............####......####.........###......####.....
    .........####.......................###..................####.....
    .........####......................####.............########......
    .........####....................#####..............#######.......
    .........####..................#####....................#####.....
    .........####................#####.......................####.....
    .........####..............######..............####......####.....
    .........####.............#####.................#####..#####......
    .........####...........################.........##########.......
    ..................................................................
    """

  expect picture([4, 5, 6]) == """
    ..................................................................
    ...........####...........#############...............####........
    ..........#####...........####.......................####.........
    ........#######...........####.....................#####..........
    .......########...........########................#####...........
    .....#####..###...........############...........##########.......
    ....####....###...........####....#####........##############.....
    ..#####.....###.....................####.......####.......####....
    .##################.................####......####........####....
    ..################.......###........####.......####.......####....
    ............###..........######..######........#######.######.....
    ............###............##########............##########...####
    ..................................................................
    """

  expect picture([7, 8, 9]) == """
    ..................................................................
    ..################..........#########............##########.......
    .............#####........######.#####.........#######.######.....
    .............####.........####.....###.........####.......####....
    ............####..........####....####........####........####....
    ...........####............##########..........####.......####....
    ..........####............############.........##############.....
    .........#####...........#####....#####..........##########.......
    .........####............####......####..............#####........
    ........####.............####......####.............#####.........
    .......####...............######.#####.............####...........
    ......####.................##########.............####........####
    ..................................................................
    """
}
