// Measures how a tube's frames spin, against a plain model of the twist that was asked for.
import tubes { Tube }
import ../../src/shapes { spin_between }
import ./jobs { Job, Ring }

// How far the frame was asked to spin over a segment, and how much further it did, from -π to π.
pub data Spin { index: Int, length: F64, asked: F64, extra: F64 }

pub fn measure_spins(job: Job, tube: Tube) -> List<Spin> {
  var spins = List<Spin>()
  for (near, far) in job.segments() {
    (from, to) = (tube.frames[near.index], tube.frames[far.index])
    tangents = [from.tangent, job.direction(near, far), to.tangent]
    length = (to.origin - from.origin).length()
    asked = asked_twist(job, near, far, length, spins)
    extra = within_half_turn(spin_between(from.normal, to.normal, tangents) - asked)
    spins.push(Spin { index: near.index, length, asked, extra })
  }

  spins
}

// These are the rules in NOTES.md, apart from a tie, which loops.tests checks by its total.
fn asked_twist(job: Job, near: Ring, far: Ring, length: F64, earlier: [Spin]) -> F64 {
  twists = job.options.twists
  if job.path[near.index..].find(job.path[far.index]) is some(ahead) {
    return twists[near.index + ahead] - twists[near.index]
  }

  // The segment closes a loop that doesn't repeat its first point.
  fastest = earlier.map(spin => spin.asked.abs() / spin.length).max() else 0.0
  largest = earlier.map(spin => spin.asked.abs()).max() else 0.0
  mean_rate = earlier.sum(spin => spin.asked.abs()) / earlier.sum(spin => spin.length)
  limit = min(fastest * length, max(largest, mean_rate * length))
  within_half_turn(twists[0] - twists[near.index]).clamp(-limit, limit)
}

fn within_half_turn(angle: F64) -> F64 { angle.sin().atan2(angle.cos()) }
