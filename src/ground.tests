import ./units { max_ticks }

test "no fraction of a micrometre is lost between waits" {
  var ground = Ground { rate: 1 }
  for _ in 0..365 {
    ground = ground.after(:turn(0, units.day)) else panic("it's low")
  }

  expect ground.height == grains_per_micrometre
}

test "erosion stops at 0, and the sediment goes on" {
  ground = Ground { height: 5 * grains_per_micrometre + 1, rate: 7 }
  expect ground.after(:erode(5)) == Ground { height: 1, rate: 7 }
  expect ground.after(:erode(each(6, max_height))) == Ground { height: 0, rate: 7 }
}

test "the ground may reach its limit, and not a grain more" {
  ground = Ground { height: max_grains - 6, rate: 2 }
  expect ground.after(:turn(0, 3))?.height == max_grains
  expect Ground { ..ground, height: max_grains - 5 }.after(:turn(0, 3)) is none
  expect Ground { rate: max_grains }.after(:turn(0, max_ticks)) is none
}
