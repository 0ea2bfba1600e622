import ./helpers { heard, offered, usual }

test "twins have one counter and one checksum, and are at most the tolerance apart" {
  one = offered(:a, heard(7, 500))
  expect are_twins(one, offered(each(:a, :b), heard(7, each(400, 500, 600))), usual.tolerance)
  stranger = each(offered(:b, heard(7, each(399, 601))), offered(:b, heard(8, 500)), Listing {
    ..one,
    checksum: 1,
  })

  expect not are_twins(one, stranger, usual.tolerance)
}

test "the earliest twin is where a search for them begins" {
  one = offered(:a, heard(7, 500))
  expect is_before_twins(offered(:b, each(heard(7, 399), heard(6, 900))), one, usual.tolerance)
  expect not is_before_twins(offered(:b, each(heard(7, 400), heard(8, 0))), one, usual.tolerance)
}
