fn is_near(a: Vec2, b: Vec2) -> Bool { (a - b).length() < 0.01 }

test "each route goes over the crest, and ends in its own siding" {
  siding = each(0..siding_count)
  route = Route.siding(siding)
  expect is_near(route.pose(-10).at, vec2(16, 0))
  expect is_near(route.pose(crest).at, crest_place)
  expect is_near(route.pose(mouth(siding) + 20).at, siding_place(siding, 20))
  expect mouth(siding) > turnout(siding) + switch_length
}

test "a route has no gaps or kinks" {
  route = Route.siding(each(0..siding_count))
  for step in -20..500 {
    along = F32(step) * 0.1
    expect is_near(route.pose(along).offset(0.1, 0), route.pose(along + 0.1).at)
  }
}

test "two routes run together as far as their parting, and no farther" {
  (a, b) = (each(0..siding_count), each(0..siding_count))
  (first, second, along) = (Route.siding(a), Route.siding(b), parting(a, b))
  expect is_near(first.pose(along).at, second.pose(along).at)
  expect is_near(first.pose(along + 1).at, second.pose(along + 1).at) == (a == b)
}
