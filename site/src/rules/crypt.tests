const crypt = Crypt {
  walls: [Wall { at: 4, top: 10, arch: 100 }, Wall { at: 10, top: 30, arch: 100 }],
  grates: [0],
}

expect [0, 1, 2].map(chamber => crypt.width(chamber)) == [4, 6, 12]
expect [0, 199, 200, 499, 500, door_x].map(x => crypt.chamber_at(x)) == [0, 0, 1, 1, 2, 2]

test "a crypt with no walls is one chamber" {
  hall = Crypt { walls: [], grates: [] }
  expect hall.width(0) == 22 and hall.chamber_at(0) == 0 and hall.chamber_at(door_x) == 0
}
