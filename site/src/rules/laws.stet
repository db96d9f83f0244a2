// The longer claims about a game, each under a name. A law compares the water or the barrels before
// a tick with those after it. Only the prover reads them, and they stay apart from the code.
import ./barrels { Barrel, has_clearance, has_room, is_pinned }
import ./crypt { brim, wall_thickness }
import ./water { Water }

// Water reaches a chamber only once it's at the top of every wall on the way from the sluice.
pub spec fn rises_only_over_walls(before: Water, after: Water) -> Bool {
  after.levels.size == before.levels.size and every i, level in before.levels {
    if after.levels[i] > level {
      every wall in 0..i { after.levels[wall] >= after.crypt.walls[wall].top }
    }
  }
}

// Water leaves only through a grate, and only over the walls that it tops. Whatever lowers the
// water in a game has to claim this, so a flush does too.
pub spec fn falls_only_by_grates(before: Water, after: Water) -> Bool {
  after.levels.size == before.levels.size and every i, level in before.levels {
    if after.levels[i] < level { after.crypt.can_drain_to(i, after.levels[i]) }
  }
}

// No barrel is lost, changes its kind, goes backward, jumps, or moves without clearance.
pub spec fn passes_only_with_clearance(water: Water, before: [Barrel], after: [Barrel]) -> Bool {
  after.size == before.size and every i, barrel in before {
    after[i].kind == barrel.kind
      and (after[i].x == barrel.x or (after[i].x == barrel.x + 1 and has_clearance(water, barrel)))
  }
}

// No water goes back to the cistern, and no chamber falls. What's let in stays in the crypt, unless
// that's full or it's the last of the cistern.
pub spec fn only_fills(before: Water, after: Water) -> Bool {
  is_wasted = after.drain != before.drain
  after.cistern <= before.cistern
    and (not is_wasted or after.cistern == 0 or after.levels.all(level => level == brim))
    and after.levels.size == before.levels.size
    and every i, level in before.levels { after.levels[i] >= level }
}

// No water is spent, and no chamber rises.
pub spec fn only_drains(before: Water, after: Water) -> Bool {
  after.cistern == before.cistern
    and after.levels.size == before.levels.size
    and every i, level in before.levels { after.levels[i] <= level }
}

// Every barrel that has room and clearance does move.
pub spec fn drifts_when_free(water: Water, before: [Barrel], after: [Barrel]) -> Bool {
  after.size == before.size and every i, barrel in before {
    is_free = barrel.is_in_crypt() and has_room(before, after, i) and has_clearance(water, barrel)
    if is_free { after[i].x == barrel.x + 1 }
  }
}

// Strain never heals, and grows by one in just the ticks that end with that keg pinned.
pub spec fn strains_when_pinned(water: Water, before: [Barrel], after: [Barrel]) -> Bool {
  after.size == before.size and every i, barrel in before {
    ends_pinned = is_pinned(water, Barrel { ..barrel, x: after[i].x })
    after[i].strain == barrel.strain + if ends_pinned { 1 } else { 0 }
  }
}

// No keg is harmed in the open, or while it waits against the face of a wall.
pub spec fn harms_none_off_the_walls(water: Water, before: [Barrel], after: [Barrel]) -> Bool {
  after.size == before.size and every i, barrel in after {
    is_off_the_walls = every wall in water.crypt.walls {
      barrel.front() <= wall.x() - wall_thickness / 2
        or barrel.back() >= wall.x() + wall_thickness / 2
    }

    if is_off_the_walls { barrel.strain == before[i].strain }
  }
}

// A barrel that's been delivered, or has burst, stays just as it is.
pub spec fn delivered_and_burst_are_final(before: [Barrel], after: [Barrel]) -> Bool {
  after.size == before.size and every i, barrel in before {
    if barrel.is_delivered() or barrel.is_burst() { after[i] == barrel }
  }
}
