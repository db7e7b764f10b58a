// The readings are added as the program adds them, by way of Subtotals.
fn tally_of(readings: [Reading]) -> Tally {
  var tally = Tally.new()
  for batch in readings.chunks(max_subtotal_scans) {
    var subtotal = Subtotal {}
    for reading in batch { subtotal = subtotal.plus(reading) }
    tally = tally.plus(subtotal)
  }

  tally
}

fn average(readings: [Reading], min_scans: MinScans) -> Sample {
  tally_of(readings).sample(min_scans)
}

test "a surer reading counts for more" {
  expect average([Reading { distance: 100, weight: 3 }, Reading { distance: -100, weight: 1 }], 2)
    == 50
}

test "one sure reading doesn't stand in for two" {
  readings = [Reading { distance: 5, weight: max_weight }, Reading { distance: 9, weight: 0 }]
  expect average(readings, 1) == 5
  expect average(readings, 2) == unknown
  expect average([], 1) == unknown
}

test "a scan that has a point deep inside counts toward its being inside, but not outside" {
  deep = Reading { distance: -400, weight: 1 }
  expect average([Reading { distance: -50, weight: 999 }, deep], 2) == -50
  expect average([Reading { distance: 50, weight: 999 }, deep], 2) == unknown
}

test "no number of scans that have a point far from another face make it unknown" {
  (near, far) = (Reading { distance: 440, weight: 2000 }, Reading { distance: 760, weight: 8000 })
  expect average([near, near] + List.filled(each(1, 500), far), 2) == max_sample
  expect average([near, far, far], 2) == unknown
}

test "one reading beside the surface anchors a point, unless it took air for metal" {
  (inside, outside) =
    (Reading { distance: -400, weight: 999 }, Reading { distance: 400, weight: 999 })
  (distance, as_inside, as_outside) = each(
    (-161, false, false),
    (-160, true, false),
    (-1, true, false),
    (0, true, true),
    (160, true, true),
    (161, true, false),
    (224, true, false),
    (225, false, false),
  )

  reading = Reading { distance: i32(distance), weight: 1 }
  expect tally_of([inside, reading]).is_anchored() == as_inside
  expect tally_of([outside, reading]).is_anchored() == as_outside
  expect not tally_of([inside, Reading { ..reading, weight: 0 }]).is_anchored()
}

test "the average is among the readings, in any order" (readings: List<Reading>) {
  result = average(readings, 1)
  expect average(readings.sorted_by(reading => reading.weight), 1) == result
  counted = readings.filter(reading => reading.weight > 0)
  if counted.is_empty() { return }
  if counted.sum(each => Int(each.distance - max_sample - 1) * Int(each.weight)) >= 0 {
    is_near = counted.any(each => -steps_per_voxel < each.distance <= max_sample)
    expect result == if is_near { max_sample } else { unknown }
    return
  }

  expect counted.any(each => each.distance <= result)
    and counted.any(each => each.distance >= result)
}
