fn of_six(delivered: Size, buckets_left: Int = 0) -> Score {
  Score { delivered, barrels: 6, buckets_left }
}

expect List.filled_by(7, delivered => of_six(delivered).stars()) == [0, 0, 1, 1, 2, 2, 3]

test "the record is the most barrels, and then the most water" {
  var records = Records {}
  for score in [of_six(4), of_six(6, 100), of_six(6, 300), of_six(6, 200), of_six(5)] {
    records.add("The Ossuary", score)
  }

  expect records.best.get("The Ossuary") == of_six(6, 300)
  expect records.stars("The Ossuary") == 3 and records.stars("The Dry Well") == 0
}
