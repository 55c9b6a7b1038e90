// A loop that's run again and again, and what it remembers between runs.

import ./engine/area { Area }
import ./engine/board { Plan }
import ./engine/profile { Profile }
import ./engine/regions { Regions }

// A range, and how it's divided among a team's threads. Keep one for each loop in your program.
pub type Loop { internal plan: Plan, internal regions: Regions }

internal fn Loop.over(area: Area, threads: Int) -> Loop {
  profile = Profile.guess(area.steps(), threads)
  Loop { regions: Regions.cut(profile, threads), plan: Plan { area, profile } }
}
