// The pictures here are drawn by hand, so they owe nothing to the code that grows stains.
fn seen(picture: Str) -> Sign? {
  rows = picture.lines()
  recognize(Ink.sampled(point => if is_inked(rows, point) { 1.0 } else { -1.0 }))
}

// The picture is stretched over the middle of the patch, from -0.75 to 0.75.
fn is_inked(rows: [Str], point: Point) -> Bool {
  row = rows.get(cell(point.y, rows.size)) else return false
  row.bytes.get(cell(point.x, row.size)) == '#'
}

fn cell(position: F64, count: Int) -> Int {
  ((position + 0.75) / 1.5 * F64(count)).floor().to_int_clamped()
}

test "three arms are a fork, and four are a cross" {
  expect seen("""
    .#...#.
    .##.##.
    ..#.#..
    ..###..
    ...#...
    ...#...
    ...#...
    """)
    == :fork
  expect seen("""
    ..#..
    ..#..
    #####
    ..#..
    ..#..
    """)
    == :cross
}

test "a ring has to close, and a moon has to be well open" {
  expect seen("""
    ..###..
    .##.##.
    ##...##
    #.....#
    ##...##
    .##.##.
    ..###..
    """)
    == :ring
  expect seen("""
    ..###..
    .##.##.
    ##...##
    #......
    ##...##
    .##.##.
    ..###..
    """)
    is none
  expect seen("""
    ..###..
    .##....
    ##.....
    #......
    ##.....
    .##....
    ..###..
    """)
    == :moon
}

test "an island is one solid blot" {
  expect seen("...\n.#.\n...") == :island
  expect seen(".....\n.....\n#.#..\n.....\n.....") is none
}

test "a serpent has to bend both ways" {
  expect seen("""
    .........
    .........
    .####....
    .#..#....
    ##..#..##
    ....#..#.
    ....####.
    .........
    .........
    """)
    == :serpent
  expect seen("...\n###\n...") is none
}

test "a spiral winds past its own beginning" {
  expect seen("""
    ..#####..
    .##...##.
    ##.....##
    #..###..#
    #..#.#..#
    #..#...##
    #..#####.
    ##.......
    .###.....
    """)
    == :spiral
}

test "bare flesh is no sign, and nor is ink that runs off the patch" {
  expect seen(".") is none
  expect recognize(Ink.sampled(_ => 1.0)) is none
}
