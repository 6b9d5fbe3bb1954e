const iron_ore_fleet = Fleet {
  car: Vehicle { length: 10.9, width: 3.3, bogie_spacing: 7 },
  locomotive: Vehicle { length: 22.6, width: 3.1, bogie_spacing: 14 },
}

test "capacity is rounded down, to the millimeter" {
  expect iron_ore_fleet.capacity(154.2, 2) == 10
  expect iron_ore_fleet.capacity(154.199, 2) == 9
  expect iron_ore_fleet.capacity(154.2, 0) == 14
}

test "a siding with room for just the locomotives differs from one without" {
  expect iron_ore_fleet.capacity(45.2, 2) == 0
  expect iron_ore_fleet.capacity(45.199, 2) is none
}
