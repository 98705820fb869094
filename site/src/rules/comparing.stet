// Compares each month's losses with those of the other intakes at the same age.
import ./scope { Scope, is_covered }
import ./survival { Step }

// Even very large intakes differ, so losses may vary by this share on top of chance.
const ordinary_variation = 0.1

// With only one other intake, there's no telling which of the two is odd.
const least_peers = 2

// The losses in one cell or several, and what would have been usual there.
pub data Losses { lost: Int, expected: F64, variance: F64 }

pub data Comparison { step: Step, losses: Losses }

pub fn total(comparisons: [Comparison]) -> Losses {
  Losses {
    lost: comparisons.sum(it => it.losses.lost),
    expected: comparisons.sum(it => it.losses.expected),
    variance: comparisons.sum(it => it.losses.variance),
  }
}

pub fn Losses.ratio(self) -> F64 { F64(@lost) / @expected }

// How many standard deviations the losses are above the usual. Anscombe's square roots keep two or
// three cancellations in a small group from looking remarkable.
pub fn Losses.surprise(self) -> F64 {
  gap = (F64(@lost) + 0.375).sqrt() - (@expected + 0.375).sqrt()
  2.0 * gap / (@variance / @expected).sqrt()
}

// Judges each of the steps, which all have the same age, against its peers. Those are the other
// steps, apart from any that `not_peers` covers.
pub fn compare(steps: [Step], not_peers: [Scope]) -> List<Comparison> {
  peers = steps.filter(step => not is_covered(not_peers, step.place))

  // No intake weighs more than the middle one, or one huge intake would decide what is usual.
  heaviest = peers.map(step => F64(step.before)).sorted().get((peers.size - 1) / 2) else return []
  all_at_risk = peers.sum(step => weighted(step, heaviest).0)
  all_lost = peers.sum(step => weighted(step, heaviest).1)

  steps.filter_map(step => {
    is_peer = not is_covered(not_peers, step.place)
    if peers.size - Int(is_peer) < least_peers { return none }
    (own_at_risk, own_lost) = if is_peer { weighted(step, heaviest) } else { (0.0, 0.0) }
    Comparison { step, losses: losses_beside(step, all_at_risk - own_at_risk, all_lost - own_lost) }
  })
}

// Compares the steps of one age with the middle one by share lost, or the better of two in the
// middle. Unlike an average, that isn't moved by a few that are very good or very bad.
pub fn compare_with_middle(steps: [Step]) -> List<Comparison> {
  if steps.size <= least_peers { return [] }
  middle = steps.sorted_by(step => F64(step.lost()) / F64(step.before))[(steps.size - 1) / 2]
  steps.map(step => Comparison {
    step,
    losses: losses_beside(step, F64(middle.before), F64(middle.lost())),
  })
}

// How many were at risk and how many were lost, scaled down to a group of at most `heaviest`.
fn weighted(step: Step, heaviest: F64) -> (F64, F64) {
  at_risk = min(F64(step.before), heaviest)
  (at_risk, at_risk * F64(step.lost()) / F64(step.before))
}

fn losses_beside(step: Step, peers_at_risk: F64, peers_lost: F64) -> Losses {
  // The extra half a subscriber keeps the chance off 0 and 1, where any difference would be
  // infinite.
  chance = (peers_lost + 0.5) / (peers_at_risk + 1.0)
  expected = F64(step.before) * chance

  // Chance affects the peers' rate too, which matters when they are few.
  by_chance = expected * (1.0 - chance) * (1.0 + F64(step.before) / peers_at_risk)
  Losses {
    lost: step.lost(),
    expected,
    variance: by_chance + (ordinary_variation * expected).powi(2),
  }
}
