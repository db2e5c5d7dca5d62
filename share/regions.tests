// Reads a picture in which a digit is a player's point, and a dot is nobody's.
fn drawn(rows: [Str]) -> Owners {
  var owners = Owners()
  for im, row in rows {
    for re, cell in row.bytes {
      if cell.to_digit(10) is some(seat) { owners[Gaussian(re, im)] = seat }
    }
  }

  owners
}

test "a point that's nobody's connects nothing, and nor does a corner" {
  expect largest_region(drawn(["00.000"]), 0).size == 3
  expect largest_region(drawn(["01", "10"]), 0).size == 1
}

test "a region can go round someone else's" {
  owners = drawn(["000.1", "010.1", "000.."])
  expect largest_region(owners, 0).size == 8
  expect largest_region(owners, 1) == [Gaussian(4, 0), Gaussian(4, 1)]
  expect largest_region(owners, 2).is_empty()
}
