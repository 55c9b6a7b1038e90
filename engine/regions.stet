// Which stretch of a loop's steps each thread starts with, and the rule for changing that.

import ./area { Area, Step }
import ./profile { Profile }

// Moving a boundary moves data between caches, and times are noisy. So new regions have to take
// this part off the longest share, and this many nanoseconds more.
const least_gain_divisor = 32
const least_gain_nanos = 200

// Thread k's region is the steps from bounds[k] up to bounds[k + 1].
pub type Regions { pub readonly bounds: List<Step> }
  // The regions lie end to end from step 0, so no step is in two of them.
  claim @bounds.size >= 2 and @bounds[0] == 0
  claim every k in 1..@bounds.size { @bounds[k - 1] <= @bounds[k] }

pub fn Regions.threads(self) -> Int { @bounds.size - 1 }

// Divides a profile's steps into regions of about equal cost.
pub fn Regions.cut(profile: Profile, threads: Int) -> Regions {
  require threads >= 1
  claim result.threads() == threads and result.bounds[threads] == profile.end().step

  end = profile.end()
  var bounds: List<Step> = [0]
  for thread in 0..threads - 1 {
    // Each takes its part of what's left, so one very dear step doesn't unbalance the later ones.
    start = bounds[thread]
    before = profile.cost_before(start)
    fair = profile.step_near(before + (end.cost - before) / (threads - thread))
    bounds.push(if start < end.step { fair.clamp(start + 1, end.step) } else { end.step })
  }

  bounds.push(end.step)
  Regions { bounds }
}

// Returns the regions for a range whose end has moved, with each boundary as near as it can be to
// where it was.
pub fn Regions.carried_over(self, before: Area, after: Area) -> Regions {
  claim result.threads() == @threads() and result.bounds[@threads()] == after.steps()
  claim every k in 0..@threads() {
    after.is_nearest(result.bounds[k], before.position_of(@bounds[k]))
  }

  var bounds = @bounds.map(step => after.step_nearest(before.position_of(step)))
  bounds[@threads()] = after.steps()
  Regions { bounds }
}

// The sum of the costs that are recorded for the steps of a thread's region.
spec fn Regions.cost_of(self, profile: Profile, thread: Int) -> Int {
  if 0 <= thread < @bounds.size - 1 {
    profile.cost_of_steps(@bounds[thread], @bounds[thread + 1])
  } else {
    0
  }
}

// By the recorded costs, each of these regions is cheaper than the dearest of the others.
pub spec fn Regions.beats(self, others: Regions, profile: Profile) -> Bool {
  any slowest in 0..others.threads() {
    every thread in 0..@threads() { @cost_of(profile, thread) < others.cost_of(profile, slowest) }
  }
}

// Returns the predicted cost of a thread's region.
pub fn Regions.share(self, profile: Profile, thread: Int) -> Int {
  claim if @bounds[@threads()] == profile.end().step { result == @cost_of(profile, thread) }

  profile.cost_between(@bounds[thread], @bounds[thread + 1])
}

fn Regions.longest_share(self, profile: Profile) -> Int {
  proved require @bounds[@threads()] == profile.end().step
  claim every thread in 0..@threads() { @cost_of(profile, thread) <= result }
  claim any thread in 0..@threads() { @cost_of(profile, thread) == result }

  var longest = @share(profile, 0)
  for thread in 1..@threads() { longest = max(longest, @share(profile, thread)) }
  longest
}

// Moves the boundaries if the profile predicts that this is worth it, and returns whether it did.
pub fn Regions.rebalance(edit self, profile: Profile) -> Bool {
  require @bounds[@threads()] == profile.end().step

  // They move only if every new share is shorter than one of the old ones.
  claim if result { @beats(old self, profile) } else { @bounds == old @bounds }

  // They do move if a fresh cut would gain more than a 32nd of the longest share and 200 ns.
  claim result
    == ((old self).longest_share(profile) - Regions.cut(profile, @threads()).longest_share(profile)
      > (old self).longest_share(profile) / 32 + 200)

  // No thread is added or lost, and the regions still reach the end of the range.
  claim @threads() == (old self).threads() and @bounds[@threads()] == profile.end().step

  proposed = Regions.cut(profile, @threads())
  longest = @longest_share(profile)
  gain = longest - proposed.longest_share(profile)
  if gain <= least_gain_nanos or gain - least_gain_nanos <= longest / least_gain_divisor {
    return false
  }

  self = proposed
  true
}
