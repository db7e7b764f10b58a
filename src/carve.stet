// Takes away the surface that more scans saw through than saw.
import parallel
import ./block { Block }
import ./field { Field }
import ./gauge
import ./grid { PointSet, SparseSet, block_side, block_volume }
import ./halo
import ./score { Score }
import ./surface
import ./tally { Vote }
import ./view { View }

// Each block's Outcome has a Score for every scan, so only this many are kept at a time.
const batch_size = 1024

data Outcome { outvoted: SparseSet, scores: List<Score> }

// True if the point is inside the part, and is a corner of a cube that gets triangles.
spec fn is_candidate(field: Field, block: Block, index: Int) -> Bool {
  block.sides().inside.contains(index)
    and surface.is_cut_corner(
      field,
      block.at.x * block_side + index % block_side,
      block.at.y * block_side + index / block_side % block_side,
      block.at.z * block_side + index / (block_side * block_side),
    )
}

spec fn scans_that_cast(vote: Vote, views: [View], block: Block, index: Int) -> Int {
  views.count(view => gauge.reading_by(view, gauge.position(block.at, index)).vote() == vote)
}

// True if these are just the block's candidates that have more scans against them than for them.
spec fn are_outvoted(points: PointSet, field: Field, block: Block, views: [View]) -> Bool {
  opaque

  every index in 0..block_volume {
    points.contains(index)
      == (is_candidate(field, block, index)
        and scans_that_cast(:against, views, block, index)
          > scans_that_cast(:in_favor, views, block, index))
  }
}

// Makes each outvoted point unknown, so that no cube with it as a corner gets triangles. None goes
// until every block has voted, since that would change which points its neighbors vote on.
// Returns each scan's score.
pub fn carve(edit field: Field, views: [View]) -> List<Score> {
  claim field.blocks.size == (old field).blocks.size
  claim every k, before in (old field).blocks {
    any points: PointSet {
      are_outvoted(points, old field, before, views)
        and field.blocks[k].has_forgotten(before, points)
    }
  }

  var outvoted = List<SparseSet>(), scores = List.filled(views.size, Score {})
  while outvoted.size < field.blocks.size {
    invariant outvoted.size <= field.blocks.size
    invariant every k, set in outvoted { are_outvoted(set.points(), field, field.blocks[k], views) }

    spec start = outvoted.size
    batch = field.blocks[outvoted.size..].first_items(batch_size)
    for done, outcome in parallel.map(batch, block => hold_vote(field, block, views)) {
      invariant outvoted.size == start + done
      invariant every k, set in outvoted {
        are_outvoted(set.points(), field, field.blocks[k], views)
      }

      outvoted.push(outcome.outvoted)
      for k, score in outcome.scores { scores[k] = scores[k].plus(score) }
    }
  }

  field.forget(outvoted)
  scores
}

fn hold_vote(field: Field, block: Block, views: [View]) -> Outcome {
  claim are_outvoted(result.outvoted.points(), field, block, views)

  candidates = find_candidates(field, block)
  ballots = gauge.poll(views, block.at, candidates)
  losers = losing_sides(ballots, candidates.count())
  outvoted = find_outvoted(candidates, losers)
  prove every index in 0..block_volume {
    if candidates.contains(index) {
      rank = candidates.rank(index)
      rank < losers.size
        and count_of(:against, ballots, rank) == scans_that_cast(:against, views, block, index)
        and count_of(:in_favor, ballots, rank) == scans_that_cast(:in_favor, views, block, index)
    }
  } by {
    grid.ranks_rise(candidates, index, block_volume)
  }

  Outcome {
    outvoted: SparseSet.of(outvoted),
    scores: ballots.map(ballot => Score.new(ballot, losers)),
  }
}

fn find_candidates(field: Field, block: Block) -> PointSet {
  claim every index in 0..block_volume {
    result.contains(index) == is_candidate(field, block, index)
  }

  around = halo.gather(field, block.at)
  corners = around.cut_corners()
  candidates = corners.within(block.sides().inside)
  prove every index in 0..block_volume {
    candidates.contains(index) == is_candidate(field, block, index)
  } by {
    halo.has_the_grids_corner(around, field, block.at, index % 16, index / 16 % 16, index / 256)
    prove corners.contains(index) == corners.holds(index % 16, index / 16 % 16, index / 256)
  }

  candidates
}

fn find_outvoted(candidates: PointSet, losers: [Vote]) -> PointSet {
  proved require losers.size == candidates.rank(block_volume)
  claim every index in 0..block_volume {
    result.contains(index)
      == (candidates.contains(index) and losers.get(candidates.rank(index)) == some(Vote.in_favor))
  }

  var outvoted = PointSet {}, rank = 0
  if not losers.has(:in_favor) { return outvoted }

  for index in 0..block_volume {
    invariant rank == candidates.rank(index)
    invariant every k in 0..block_volume {
      outvoted.contains(k)
        == (k < index
          and candidates.contains(k)
          and losers.get(candidates.rank(k)) == some(Vote.in_favor))
    }

    if not candidates.has(index) { continue }
    if losers[rank] == :in_favor { outvoted.add(index) }
    rank += 1
  }

  outvoted
}

spec fn count_of(vote: Vote, ballots: [List<Vote>], rank: Int) -> Int {
  ballots.count(votes => votes.get(rank) == some(vote))
}

// Returns the vote that loses at each of `count` points. On a tie the point stands.
simd fn losing_sides(ballots: [List<Vote>], count: Size) -> List<Vote> {
  claim result.size == count
  claim every rank, loser in result {
    is_outvoted = count_of(:against, ballots, rank) > count_of(:in_favor, ballots, rank)
    loser == if is_outvoted { Vote.in_favor } else { Vote.against }
  }

  var leads = List.filled(count, 0)
  for done, votes in ballots {
    invariant every k in 0..count {
      leads[k] == count_of(:in_favor, ballots[..done], k) - count_of(:against, ballots[..done], k)
    }

    for rank, vote in votes[..count] {
      leads[rank] += Int(vote == :in_favor) - Int(vote == :against)
    }
  }

  leads.map(lead => if lead < 0 { Vote.in_favor } else { Vote.against })
}
