fn of_six(delivered: Size, buckets_left: Int = 0) -> Score {
  Score { delivered, barrels: 6, buckets_left }
}

fn stars_by_delivered(barrels: Size) -> List<Int> {
  List.filled_by(barrels + 1, delivered => Score { delivered, barrels, buckets_left: 0 }.stars())
}

expect stars_by_delivered(6) == [0, 0, 1, 1, 2, 2, 3]

test "a third isn't rounded down when the barrels don't divide by three" {
  expect stars_by_delivered(4) == [0, 0, 1, 2, 3]
  expect stars_by_delivered(8) == [0, 0, 0, 1, 1, 1, 2, 2, 3]
  expect stars_by_delivered(10) == [0, 0, 0, 0, 1, 1, 1, 2, 2, 2, 3]
}

expect not of_six(6, 100).beats(of_six(6, 100))

test "the record is the most barrels, and then the most water" {
  var records = Records {}
  for score in [of_six(4), of_six(6, 100), of_six(6, 300), of_six(6, 200), of_six(5)] {
    _ = records.add("The Ossuary", score)
  }

  expect records.best.get("The Ossuary") == of_six(6, 300)
  expect records.stars("The Ossuary") == 3 and records.stars("The Dry Well") == 0
}
