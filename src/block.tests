import ./grid { point }

test "a block has the samples and sides that were recorded" (rounds: [List<(Index, i8)>; 3]) {
  var block = Block.unknown(point(0, 0, 0)), model = Map<Int, Sample>()
  for round in rounds {
    var points = PointSet {}, samples = List<Sample>()
    for (index, value) in round {
      if model.has(index) { continue }
      model[index] = if value % 5 == 1 { unknown } else { i16(value) }
      points.add(index)
    }

    points.each_ranked((index, _) => samples.push(model.get(index) else panic("it was just added")))
    block.record(points, samples)
  }

  for index in 0..block_volume {
    sample = model.get(index) else unknown
    expect block.measured().has(index) == model.has(index)
    expect block.sides().inside.has(index) == (sample < 0)
    expect block.sides().outside.has(index) == (sample >= 0 and sample != unknown)
    if model.has(index) { expect block.sample(index) == sample }
  }
}

test "a block that's all on one side keeps that side for the points that aren't measured" {
  sides = each(all_inside.sides, all_outside.sides)
  var block = Block.new(point(0, 0, 0), sides), points = PointSet {}
  expect block.storage is not :own(_) and block.sides() == sides
  points.add(77)
  block.record(points, [unknown])
  expect block.sides().inside == sides.inside.without(points)
  expect block.sides().outside == sides.outside.without(points)
}
