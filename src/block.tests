import ./grid { Index, block_volume, point }

test "a block has the samples and sides that were recorded" (rounds: [List<(Index, i8)>; 3]) {
  var block = Block.new(point(0, 0, 0)), model = Map<Int, Sample>()
  for round in rounds {
    var points = PointSet {}, samples = List<Sample>()
    for (index, value) in round {
      if model.has(index) { continue }
      model[index] = if value % 5 == 1 { unknown } else { i16(value) }
      points.add(index)
    }

    points.each(index => samples.push(model.get(index) else panic("it was just added")))
    block.record(points, samples)
  }

  for index in 0..block_volume {
    sample = model.get(index) else unknown
    expect block.measured.has(index) == model.has(index)
    expect block.sides.inside.has(index) == (sample < 0)
    expect block.sides.outside.has(index) == (sample >= 0 and sample != unknown)
    if model.has(index) { expect block.sample(index) == sample }
  }
}
