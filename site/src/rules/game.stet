// A game in one crypt. It advances in fixed ticks, whose only input is whether the sluice is
// open. Once in a game, the grates can be flushed between two of them.
//
// The claims write out 120 and 12, which are the owner's numbers, and don't name `bursting_strain`
// or `flush_inches`. That's on purpose, so that a change to either constant fails the proof.
import ./barrels { Barrel, Kind, Passage, are_in_line, is_pinned }
import ./crypt { Crypt, Wall, bays, door_x, wall_thickness }
import ./laws
import ./water { Buckets, Water }

pub const ticks_per_second = 60

// These are in buckets a tick. Every grate drains at the same rate.
const sluice_rate = 8
const grate_rate = 1

const flush_inches = 12

pub data Level { name: Text, hint: Text, crypt: Crypt, cistern: Buckets, barrels: List<Barrel> }
  where are_in_line(barrels) and barrels.all(it => it.strain == 0)

pub type Game {
  pub readonly water: Water,
  pub readonly barrels: List<Barrel>,
  // Water moves a whole inch at a time, so the sluice and each grate run a little ahead of their
  // rates, and then wait. These say by how many buckets. They last between presses, or quick taps
  // would move more water than a steady hand.
  sluice_lead: Int = 0,
  grate_leads: List<Int>,
  pub readonly has_flushed: Bool = false,
}
  claim are_in_line(@barrels)
  // Only a keg is ever harmed, and one that has burst is never counted as delivered.
  claim every barrel in @barrels { barrel.kind == :keg or barrel.strain == 0 }
  claim every barrel in @barrels { not (barrel.is_burst() and barrel.is_delivered()) }
  // Nothing gets as much as an inch of the whole floor ahead, or falls behind while there's water.
  claim @sluice_lead < bays and (@sluice_lead >= 0 or @water.cistern == 0)
  claim @grate_leads.size == @water.crypt.grates.size
  claim every lead in @grate_leads { 0 <= lead < bays }

pub fn Game.new(level: Level) -> Game {
  claim never panics
  claim result.water.total == level.cistern and result.water.cistern == level.cistern
  claim result.water.crypt == level.crypt and result.barrels == level.barrels
  claim result.water.levels.all(inches => inches == 0) and not result.has_flushed

  Game {
    water: Water(level.crypt, level.cistern),
    barrels: level.barrels,
    grate_leads: List.filled(level.crypt.grates.size, 0),
  }
}

pub fn Game.delivered(self) -> Int { @barrels.count(it => it.is_delivered()) }

pub fn Game.bursts(self) -> Int { @barrels.count(it => it.is_burst()) }

pub fn Game.has_barrels_left(self) -> Bool { @barrels.any(it => it.is_in_crypt()) }

pub fn Game.is_won(self) -> Bool {
  claim result == @barrels.all(it => it.x == door_x)

  @delivered() == @barrels.size
}

pub fn Game.is_over(self) -> Bool {
  // The 120 checks `bursting_strain`.
  claim result == not (@water.cistern > 0 and @barrels.any(it => it.x < door_x and it.strain < 120))

  not @has_barrels_left() or @water.cistern == 0
}

pub fn Game.next_to_cross(self, wall: Wall) -> Barrel? {
  // Of the barrels in the crypt that aren't wholly past the wall, it's the nearest to the door.
  spec far_face = wall.x() + wall_thickness / 2
  claim if result is some(next) {
    @barrels.has(next) and next.is_in_crypt() and next.back() < far_face
  }

  claim every barrel in @barrels {
    if barrel.is_in_crypt() and barrel.back() < far_face {
      result is some(next) and next.x >= barrel.x
    }
  }

  @barrels.first_where(it => it.is_in_crypt() and not it.is_past(wall))
}

// This is the kind of barrel that a wall's band and sign are for.
pub fn Game.band_kind(self, wall: Wall) -> Kind { @next_to_cross(wall)?.kind else :plain }

pub fn Game.passage(self, wall_index: Int) -> Passage {
  barrels.passage(@water, wall_index, @band_kind(@water.crypt.walls[wall_index]))
}

pub fn Game.tick(edit self, is_sluice_open: Bool) {
  claim never panics
  claim terminates

  // Here are the brief's three rules. The first two rest on `Water`'s own claims, which add up its
  // buckets, and keep it level over any wall that it tops.
  //
  // 1. The cistern, the crypt and the drain always total the same whole number of buckets.
  claim @water.total == old @water.total and @water.crypt == old @water.crypt

  // 2. Chambers share a level only while the water tops the wall between them.
  claim laws.rises_only_over_walls(old @water, @water)
  claim laws.falls_only_by_grates(old @water, @water)

  // 3. A barrel passes only with clearance both above and below.
  claim laws.passes_only_with_clearance(@water, old @barrels, @barrels)

  // A game that's over stays as it ended. Until then, the water and the barrels have to move.
  claim if old @is_over() { identical(self, old self) }
  claim old @is_over()
    or if is_sluice_open {
      laws.only_fills(old @water, @water) and sluice_keeps_pace(old self, self)
    } else {
      laws.only_drains(old @water, @water) and grates_keep_pace(old self, self)
    }

  claim old @is_over() or laws.drifts_when_free(@water, old @barrels, @barrels)
  claim old @is_over() or laws.strains_when_pinned(@water, old @barrels, @barrels)

  // Only a keg bursts, and at exactly its 120th pinned tick. That number checks `bursting_strain`.
  claim every barrel in @barrels {
    barrel.is_burst() == (barrel.kind == :keg and barrel.strain == 120)
  }

  claim laws.harms_none_off_the_walls(@water, old @barrels, @barrels)
  claim laws.delivered_and_burst_are_final(old @barrels, @barrels)
  claim @has_flushed == old @has_flushed

  if @is_over() { return }
  if is_sluice_open {
    flood(edit @water, edit @sluice_lead)
  } else {
    ebb(edit @water, edit @grate_leads)
  }

  barrels.drift(@water, edit @barrels)
  barrels.strain_kegs(@water, edit @barrels)
}

pub fn Game.can_flush(self) -> Bool { not @has_flushed and not @is_over() }

pub fn Game.flush(edit self) {
  claim never panics
  claim terminates

  // A game has one flush, which is used up even in a dry crypt, and can't be had after the end.
  spec is_refused = old @has_flushed or old @is_over()
  claim if is_refused { identical(self, old self) } else { @has_flushed }

  // A chamber with a grate falls twelve inches, or to dry. Each 12 here checks `flush_inches`.
  claim is_refused or every chamber in @water.crypt.grates {
    @water.levels[chamber] == max((old @water.levels)[chamber] - 12, 0)
  }

  // None falls further, and one stops short only where it has no lower way to a grate.
  claim every i, level in old @water.levels { level - 12 <= @water.levels[i] <= level }
  claim is_refused or every i, level in old @water.levels {
    @water.levels[i] == max(level - 12, 0) or not @water.crypt.can_drain_to(i, @water.levels[i] - 1)
  }

  // Walls hold water back, just as in a tick. What's cut off from every grate stays where it is.
  claim laws.falls_only_by_grates(old @water, @water)

  // What leaves the crypt goes to the drain, and the cistern neither pays for it nor gains.
  claim @water.cistern == old @water.cistern and @water.drain >= old @water.drain
  claim @water.total == old @water.total and @water.crypt == old @water.crypt

  // It takes no time, so the barrels, the sluice and the grates are all just where they were.
  claim identical(self, Game { ..old self, water: @water, has_flushed: @has_flushed })

  // It never ends a game, or pins a keg that was safe.
  claim @is_over() == old @is_over()
  claim every barrel in @barrels {
    is_pinned(old @water, barrel) or not is_pinned(@water, barrel)
  }

  if not @can_flush() { return }
  @water.lower(flush_inches)
  @has_flushed = true
}

fn flood(edit water: Water, edit lead: Int) {
  lead -= sluice_rate
  while lead < 0 and water.cistern > 0 { lead += water.pour() }
}

fn ebb(edit water: Water, edit leads: List<Int>) {
  for grate in 0..leads.size {
    leads[grate] -= grate_rate

    // A dry grate can't save up its turns for later.
    if leads[grate] < 0 {
      drained = water.sink(water.crypt.grates[grate])
      leads[grate] = max(leads[grate] + drained, 0)
    }
  }
}

// An open sluice lets in its rate, give or take its lead, and the grates wait.
spec fn sluice_keeps_pace(before: Game, after: Game) -> Bool {
  spent = before.water.cistern - after.water.cistern
  spent == sluice_rate + after.sluice_lead - before.sluice_lead
    and after.grate_leads == before.grate_leads
}

// With the sluice shut, the grates let out their rate in the same way, or less if one runs dry.
// Each waits only until its lead is used up, and then lowers its chamber unless that's dry.
spec fn grates_keep_pace(before: Game, after: Game) -> Bool {
  drained = after.water.drain - before.water.drain
  due = after.grate_leads.size * grate_rate + after.grate_leads.sum() - before.grate_leads.sum()
  are_all_wet = every chamber in after.water.crypt.grates { after.water.levels[chamber] > 0 }
  after.water.crypt == before.water.crypt
    and after.sluice_lead == before.sluice_lead
    and (if are_all_wet { drained == due } else { drained <= due })
    and every grate, chamber in after.water.crypt.grates {
      after.grate_leads[grate] == before.grate_leads[grate] - grate_rate
        or after.water.levels[chamber] < max(before.water.levels[chamber], 1)
    }
}
