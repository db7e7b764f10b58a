// How each scan fared in the votes, so that the restorer can be told which ones disagree.
import ./tally { Vote }

pub data Score { votes: Size = 0, lost: Size = 0 }

// `losers` has the vote that lost at each point.
pub simd fn Score.new(ballot: [Vote], losers: [Vote]) -> Score {
  require ballot.size == losers.size

  var votes = 0, lost = 0
  for rank, vote in ballot {
    votes += Int(vote != :abstain)
    lost += Int(vote == losers[rank])
  }

  Score { votes, lost }
}

pub fn Score.plus(self, other: Score) -> Score {
  Score { votes: @votes + other.votes, lost: @lost + other.lost }
}

fn Score.is_worse_than(self, other: Score) -> Bool {
  i128(@lost) * other.votes > i128(other.lost) * @votes
}

fn Score.percent_lost(self) -> Text {
  tenths = (1000 * @lost + @votes / 2) / @votes
  "{tenths / 10}.{tenths % 10}%"
}

pub data Voter { name: Text, score: Score }

// Returns a line for each scan that lost over 1% of its votes, worst first and then by name.
pub fn report(voters: [Voter]) -> List<Text> {
  var named = voters.filter(each => 100 * each.score.lost > each.score.votes)
  named.sort_by(each => each.name[..])
  named.sort_with((one, other) => one.score.is_worse_than(other.score))
  named.map(each => {
    "{each.name} disagrees with other scans, and lost {each.score.percent_lost()} of its votes"
  })
}
