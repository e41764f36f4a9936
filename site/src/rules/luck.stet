// Whether the difference between two groups' shares of winners could be luck.
import ./likeness { plays_the_same }
import ./plans { GroupSize }
import ./runs { Run }

pub data Share { won: Size, size: GroupSize } where won <= size

pub type Difference = same_version | same_play | could_be_luck | more_won | fewer_won

pub data Comparison { earlier: Share, later: Share, difference: Difference }

// It's none until both groups have finished.
pub fn compare(earlier: Run, later: Run) -> Comparison? {
  claim (result is none) == (earlier.group.is_playing() or later.group.is_playing())
  claim if result is some(found) {
    is_share_of(found.earlier, earlier)
      and is_share_of(found.later, later)
      and found.difference
        == if earlier.plan.version == later.plan.version {
          Difference.same_version
        } else if plays_the_same(earlier.plan.game, later.plan.game) {
          Difference.same_play
        } else {
          between_versions(found.earlier, found.later)
        }
  }

  if earlier.group.is_playing() or later.group.is_playing() { return none }
  (before, after) = (share_of(earlier), share_of(later))
  difference: Difference = if earlier.plan.version == later.plan.version {
    :same_version
  } else if plays_the_same(earlier.plan.game, later.plan.game) {
    :same_play
  } else {
    between_versions(before, after)
  }

  Comparison { earlier: before, later: after, difference }
}

spec fn is_share_of(share: Share, run: Run) -> Bool {
  share.size == run.group.players.size
    and share.won == run.group.players.count(player => player.has_won())
}

fn share_of(run: Run) -> Share {
  Share { won: run.group.players.count(player => player.has_won()), size: run.plan.size }
}

// The rule in README.md, with both sides squared and multiplied out, so that nothing is rounded.
fn between_versions(earlier: Share, later: Share) -> Difference {
  // No change is credited with more winners unless the share really rose, or blamed unless it fell.
  claim if result == :more_won { later.won * earlier.size > earlier.won * later.size }
  claim if result == :fewer_won { later.won * earlier.size < earlier.won * later.size }
  claim result is not :same_version | :same_play

  (a, m, b, n): (Int, Int, Int, Int) = (earlier.won, earlier.size, later.won, later.size)
  gain = b * m - a * n
  if gain * gain * (m + n) <= 4 * (a + b) * (m + n - a - b) * m * n { return :could_be_luck }
  if gain > 0 { :more_won } else { :fewer_won }
}
