test "a plan has the rooms that were asked for, a door, and two rooms at every doorway" {
  count = each(3..7)
  var rng = random.new(count), drawn = 0
  for _ in 0..200 {
    areas = draw_rooms(edit rng, count) else continue
    drawn += 1
    expect areas.size == count and areas.all(it => min(it.width(), it.height()) >= 360.0)
    for index, area in areas {
      expect areas[..index].all(other => other.is_apart_from(area.grown(-1.0)))
    }

    doorways = draw_doorways(edit rng, areas)
    expect doorways.any(way => way.door is not none)
    for way in doorways {
      expect areas.count(it => it.has(way.hinge) and it.has(way.latch)) == 2
    }
  }

  expect drawn > 40
}
