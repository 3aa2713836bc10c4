// The vote on one path. Each server has a ballot, which is none if its copy couldn't be checked.
// A server is known here by the position of its ballot.

// A number that stands for one of the values that a path has.
pub type Choice = u32

pub fn is_majority(share: Size, whole: Size) -> Bool { share * 2 > whole }

pub spec fn has_strict_majority(ballots: [Choice?], choice: Choice) -> Bool {
  2 * ballots.count(ballot => ballot == choice) > ballots.count(ballot => ballot is not none)
}

// Returns the only choice that could have a majority, by Boyer and Moore's method.
fn front_runner(ballots: [Choice?]) -> Choice {
  claim every choice: Choice { choice == result or not has_strict_majority(ballots, choice) }

  var leader: Choice = 0, lead = 0
  for at, ballot in ballots {
    invariant 0 <= lead <= at
    invariant every choice: Choice {
      2 * ballots[..at].count(cast => cast == choice)
        <= ballots[..at].count(cast => cast is not none)
          + if choice == leader { lead } else { -lead }
    }

    vote = ballot else continue
    if lead == 0 { leader = vote }
    lead += if vote == leader { 1 } else { -1 }
  }

  leader
}

pub fn consensus(ballots: [Choice?]) -> Choice? {
  claim every choice: Choice { (result == choice) == has_strict_majority(ballots, choice) }

  leader = front_runner(ballots)
  support = ballots.count(ballot => ballot == leader)
  if is_majority(support, ballots.count(ballot => ballot is not none)) { leader } else { none }
}

pub data Verdict { consensus: Choice?, dissenters: List<Size> }

pub fn judge(ballots: [Choice?]) -> Verdict {
  claim every choice: Choice {
    (result.consensus == choice) == has_strict_majority(ballots, choice)
  }

  // Nobody is blamed without having been checked and outvoted, and nobody is blamed twice.
  claim every server in result.dissenters {
    server < ballots.size and dissents(ballots[server], result.consensus)
  }

  claim every at in 1..result.dissenters.size { result.dissenters[at - 1] < result.dissenters[at] }

  // Nobody who was outvoted is overlooked.
  claim every server, ballot in ballots {
    if dissents(ballot, result.consensus) { result.dissenters.has(server) }
  }

  winner = consensus(ballots) else return Verdict { consensus: none, dissenters: [] }
  var dissenters = List<Size>()
  for server, ballot in ballots {
    if ballot is some(vote) and vote != winner { dissenters.push(server) }
  }

  Verdict { consensus: winner, dissenters }
}

spec fn dissents(ballot: Choice?, winner: Choice?) -> Bool {
  ballot is not none and winner is not none and ballot != winner
}
