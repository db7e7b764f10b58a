// The terms and lemmas for the proofs in gauge.stet.
part of gauge

spec fn Group.has_points_of(self, other: Group) -> Bool {
  identical(@xs, other.xs) and identical(@ys, other.ys) and identical(@zs, other.zs)
}

// These say that a stage has been done for every lane.
spec fn Gauge.casts(self, group: Group, rays: Rays) -> Bool {
  opaque

  every k in 0..lanes { identical(rays.lane(k), @cast_one(group.point(k))) }
}

spec fn Gauge.sees(self, group: Group, seen: Sighting) -> Bool {
  opaque

  every k in 0..lanes {
    identical(seen.lane(k, @has_facings), @sight_one(@cast_one(group.point(k))))
  }
}

spec fn Gauge.looks_up(self, seen: Sighting, surface: Surface) -> Bool {
  opaque

  every k in 0..lanes {
    identical(surface.lane(k), @interpolate(@fetch(seen.patches[k]), seen.lane(k, @has_facings)))
  }
}

spec fn Gauge.adds(self, before: Group, after: Group) -> Bool {
  opaque

  after.has_points_of(before) and every k in 0..lanes {
    after.subtotal(k) == before.subtotal(k).plus(@reading(before.point(k)))
  }
}

spec fn Gauge.sees_all(self, groups: [Group], sightings: [Sighting]) -> Bool {
  sightings.size == groups.size and every k, group in groups { @sees(group, sightings[k]) }
}

spec fn Gauge.adds_to_all(self, before: [Group], after: [Group]) -> Bool {
  after.size == before.size and every k, group in before { @adds(group, after[k]) }
}

spec fn gauge_of(view: View) -> Gauge { Gauge.new(view, view.picture.is_rated()) }

spec fn are_rated(views: [View], visitors: [u32], is_rated: Bool) -> Bool {
  every index in visitors {
    index < views.size and views[index].picture.is_rated() == is_rated
  }
}

// What a scan says about a point. It depends on no other scan and no other point.
pub spec fn reading_by(view: View, at: Vec3<F32>) -> Reading {
  opaque

  gauge_of(view).reading(at)
}

pub spec fn readings_by(views: [View], visitors: [u32], at: Vec3<F32>) -> [Reading] {
  visitors.map(index => if index < views.size {
    reading_by(views[index], at)
  } else {
    Reading { distance: 0, weight: 0 }
  })
}

// True if each lane's Subtotal can take this many more readings.
spec fn have_room(groups: [Group], count: Int) -> Bool {
  every group in groups {
    every k in 0..lanes {
      group.subtotal(k).is_sound() and group.subtotal(k).get(:scans) + count <= max_subtotal_scans
    }
  }
}

// True if each lane has gained just these visitors' readings.
spec fn all_gain(before: [Group], after: [Group], views: [View], visitors: [u32]) -> Bool {
  after.size == before.size and every index, group in before {
    after[index].has_points_of(group) and every k in 0..lanes {
      gains(
        group.subtotal(k),
        after[index].subtotal(k),
        readings_by(views, visitors, group.point(k)),
      )
    }
  }
}

spec fn gains(before: Subtotal, after: Subtotal, readings: [Reading]) -> Bool {
  after.is_sound()
    and after.get(:scans) <= before.get(:scans) + readings.size
    and after.sums() == before.sums().plus(sums_of(readings))
}

proof fn room_is_left(before: [Group], after: [Group], views: [View], visitors: [u32], count: Int) {
  require have_room(before, visitors.size + count), all_gain(before, after, views, visitors)
  claim have_room(after, count)
}

proof fn one_more_is_gained(
  first: [Group],
  before: [Group],
  after: [Group],
  views: [View],
  visitors: [u32],
  done: Int,
) {
  require 0 <= done < visitors.size, visitors[done] < views.size, have_room(first, visitors.size)
  require all_gain(first, before, views, visitors[..done]),
    gauge_of(views[visitors[done]]).adds_to_all(before, after)
  claim all_gain(first, after, views, visitors[..done + 1])

  prove every index, group in first {
    every k in 0..lanes {
      gains(
        group.subtotal(k),
        after[index].subtotal(k),
        readings_by(views, visitors[..done + 1], group.point(k)),
      )
    }
  } by {
    prove after[index].subtotal(k)
      == before[index].subtotal(k).plus(reading_by(views[visitors[done]], group.point(k)))
    lane_gains_one_more(
      group.subtotal(k),
      before[index].subtotal(k),
      views,
      visitors,
      done,
      group.point(k),
    )
  }
}

proof fn lane_gains_one_more(
  first: Subtotal,
  before: Subtotal,
  views: [View],
  visitors: [u32],
  done: Int,
  at: Vec3<F32>,
) {
  require 0 <= done < visitors.size,
    visitors[done] < views.size,
    first.get(:scans) + done < max_subtotal_scans
  require gains(first, before, readings_by(views, visitors[..done], at))
  claim gains(
    first,
    before.plus(reading_by(views[visitors[done]], at)),
    readings_by(views, visitors[..done + 1], at),
  )

  reading = reading_by(views[visitors[done]], at)
  tally.subtotals_are_exact(before, reading)
}

proof fn both_kinds_are_gained(
  first: [Group],
  halfway: [Group],
  last: [Group],
  views: [View],
  visitors: [u32],
  some_visitors: [u32],
  others: [u32],
) {
  require is_permutation(visitors, some_visitors + others)
  require all_gain(first, halfway, views, some_visitors), all_gain(halfway, last, views, others)
  claim all_gain(first, last, views, visitors)

  prove every index, group in first {
    every k in 0..lanes {
      gains(
        group.subtotal(k),
        last[index].subtotal(k),
        readings_by(views, visitors, group.point(k)),
      )
    }
  }
}

proof fn visitors_add_up(
  views: [View],
  visitors: [u32],
  some_visitors: [u32],
  others: [u32],
  at: Vec3<F32>,
) {
  require is_permutation(visitors, some_visitors + others)
  claim sums_of(readings_by(views, visitors, at))
    == sums_of(readings_by(views, some_visitors, at)).plus(sums_of(readings_by(views, others, at)))

  tally.any_order_has_the_same_sums(
    readings_by(views, visitors, at),
    readings_by(views, some_visitors + others, at),
  )

  // In that order the readings are two lists end to end, whose sums add.
  prove readings_by(views, some_visitors + others, at)
    == readings_by(views, some_visitors, at) + readings_by(views, others, at)
}

// Where one of a block's points is.
pub spec fn position(block: Point, index: Int) -> Vec3<F32> {
  opaque

  if block.is_within(grid.reach) and 0 <= index < block_volume {
    moved(block.times(block_side).to_vector().to_f32(), u16(index))
  } else {
    Vec3<F32>.zero()
  }
}

spec fn point_at(groups: [Group], rank: Int) -> Vec3<F32> {
  if 0 <= rank < groups.size * lanes {
    groups[rank / lanes].point(rank % lanes)
  } else {
    Vec3<F32>.zero()
  }
}

spec fn are_blank(groups: [Group]) -> Bool {
  every group in groups {
    every k in 0..lanes { group.subtotal(k) == Subtotal {} }
  }
}

spec fn are_sound(groups: [Group]) -> Bool {
  every group in groups {
    every k in 0..lanes { group.subtotal(k).is_sound() }
  }
}

spec fn total_sums(earlier: [Tally], groups: [Group], rank: Int) -> Sums {
  (if 0 <= rank < earlier.size { earlier[rank].sums() } else { sums_of([]) }).plus(
    if 0 <= rank < groups.size * lanes {
      groups[rank / lanes].subtotal(rank % lanes).sums()
    } else {
      sums_of([])
    }
  )
}

// True if each of the points' tallies has just these visitors' readings.
spec fn are_totals(
  tallies: [Tally],
  count: Int,
  groups: [Group],
  views: [View],
  visitors: [u32],
) -> Bool {
  tallies.size == count and every rank, each in tallies {
    each.sums() == sums_of(readings_by(views, visitors, point_at(groups, rank)))
  }
}

proof fn totals_add_up(
  earlier: [Tally],
  count: Int,
  blank: [Group],
  groups: [Group],
  views: [View],
  visitors: [u32],
  done: Int,
  end: Int,
) {
  require 0 <= done <= end <= visitors.size, count <= blank.size * lanes, are_blank(blank)
  require earlier.is_empty() and done == 0
    or are_totals(earlier, count, blank, views, visitors[..done])
  require all_gain(blank, groups, views, visitors[done..end])
  claim every rank in 0..count {
    total_sums(earlier, groups, rank)
      == sums_of(readings_by(views, visitors[..end], point_at(blank, rank)))
  }

  prove every rank in 0..count {
    total_sums(earlier, groups, rank)
      == sums_of(readings_by(views, visitors[..end], point_at(blank, rank)))
  } by {
    visitors_add_up(
      views,
      visitors[..end],
      visitors[..done],
      visitors[done..end],
      point_at(blank, rank),
    )
  }
}

// True if these are a scan's votes on a block's chosen points, in order.
pub spec fn is_ballot(votes: [Vote], view: View, block: Point, chosen: PointSet) -> Bool {
  every index in 0..block_volume {
    if chosen.contains(index) {
      votes.get(chosen.rank(index)) == some(reading_by(view, position(block, index)).vote())
    }
  }
}
