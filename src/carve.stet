// Takes away the surface that more scans saw through than saw.
import parallel
import ./block { Block }
import ./field { Field }
import ./gauge
import ./grid { PointSet }
import ./halo
import ./score { Score }
import ./tally { Vote }
import ./view { View }

// Each block's Outcome has a Score for every scan, so only this many are kept at a time.
const batch_size = 1024

data Outcome { outvoted: PointSet, scores: List<Score> }

// Makes each outvoted point unknown, so that no cube with it as a corner gets triangles. None goes
// until every block has voted, since that would change which points its neighbors vote on.
// Returns each scan's score.
pub fn carve(edit field: Field, views: [View]) -> List<Score> {
  var outvoted = List<PointSet>(), scores = List.filled(views.size, Score {})
  for batch in field.blocks.chunks(batch_size) {
    for outcome in parallel.map(batch, block => hold_vote(field, block, views)) {
      outvoted.push(outcome.outvoted)
      for k, score in outcome.scores { scores[k] = scores[k].plus(score) }
    }
  }

  field.forget(outvoted)
  scores
}

fn hold_vote(field: Field, block: Block, views: [View]) -> Outcome {
  candidates = halo.gather(field, block.at).cut_corners().within(block.sides().inside)
  ballots = gauge.poll(views, block.at, candidates)
  losers = losing_sides(ballots, candidates.count())
  var outvoted = PointSet {}
  candidates.each_ranked((index, rank) => {
    if losers[rank] == :in_favor { outvoted.add(index) }
  })

  Outcome { outvoted, scores: ballots.map(ballot => Score.new(ballot, losers)) }
}

// Returns the vote that loses at each of `count` points. On a tie the point stands.
simd fn losing_sides(ballots: [List<Vote>], count: Size) -> List<Vote> {
  var leads = List.filled(count, 0)
  for votes in ballots {
    for rank, vote in votes[..count] {
      leads[rank] += Int(vote == :in_favor) - Int(vote == :against)
    }
  }

  leads.map(lead => if lead < 0 { Vote.in_favor } else { Vote.against })
}
