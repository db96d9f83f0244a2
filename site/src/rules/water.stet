// Where every bucket of water is. It moves an inch at a time across a whole pool, so levels that
// are shared are exactly equal, and no bucket is ever split.
import ./crypt { Crypt, Height, bays, brim }

pub type Buckets = Int where 0 <= it <= 1_000_000

pub type Water {
  pub readonly crypt: Crypt,
  pub readonly total: Buckets,
  pub readonly cistern: Int,
  pub readonly levels: List<Height>,
  pub readonly drain: Int = 0,
}
  claim @levels.size == @crypt.chamber_count()
  // No bucket is made or lost, and none is owed.
  claim @cistern + volume(@crypt, @levels, @levels.size) + @drain == @total
  claim @cistern >= 0 and @drain >= 0
  // Water that tops a wall stands at one level on both sides of it.
  claim every i, wall in @crypt.walls {
    if @levels[i] > wall.top or @levels[i + 1] > wall.top { @levels[i] == @levels[i + 1] }
  }

// A run of chambers whose water rises or falls as one.
pub data Pool { first: Int, last: Int }

pub fn Pool.has(self, chamber: Int) -> Bool { @first <= chamber <= @last }

fn Pool.width(self, crypt: Crypt) -> Int { crypt.end_bay(@last) - crypt.start_bay(@first) }

// The buckets in the first `count` chambers.
spec fn volume(crypt: Crypt, levels: [Height], count: Int) -> Int {
  require 0 <= count <= levels.size and levels.size == crypt.chamber_count()
  claim if levels.all(level => level == 0) { result == 0 }

  if count == 0 { return 0 }
  volume(crypt, levels, count - 1) + levels[count - 1] * crypt.width(count - 1)
}

pub fn Water.new(crypt: Crypt, total: Buckets) -> Water {
  Water { crypt, total, cistern: total, levels: List.filled(crypt.chamber_count(), 0) }
}

// This is measured from the levels, and not worked out from what's missing elsewhere.
pub fn Water.in_crypt(self) -> Int {
  claim never panics
  claim @cistern + result + @drain == @total

  var buckets = 0
  for chamber, level in @levels {
    invariant buckets == volume(@crypt, @levels, chamber)

    buckets += level * @crypt.width(chamber)
  }

  buckets
}

spec fn Water.is_level(self, pool: Pool) -> Bool {
  0 <= pool.first <= pool.last < @levels.size
    and every i in pool.first..=pool.last { @levels[i] == @levels[pool.first] }
}

// Finds where water from the sluice comes to rest. It runs over each wall that it has reached the
// top of, and leaves behind any chamber that's higher than the next.
pub fn Water.filling_pool(self) -> Pool {
  claim @is_level(result)
  claim every i in 0..result.last { @levels[i] >= @crypt.walls[i].top }
  claim result.first == 0 or @levels[result.first] < @levels[result.first - 1]
  claim result.last == @crypt.walls.size or @levels[result.last] < @crypt.walls[result.last].top

  var first = 0, last = 0
  while last < @crypt.walls.size and @levels[last] >= @crypt.walls[last].top {
    if @levels[last + 1] < @levels[last] { first = last + 1 }
    last += 1
  }

  Pool { first, last }
}

// Lists the walls that water from the sluice falls over on its way, and not those that are drowned.
pub fn Water.spilling_walls(self) -> List<Int> {
  on_the_way = List.filled_by(@filling_pool().first, wall => wall)
  on_the_way.filter(wall => @levels[wall + 1] < @levels[wall])
}

// Finds the chambers that are joined to this one by water that tops their walls.
pub fn Water.pool_around(self, chamber: Int) -> Pool {
  require 0 <= chamber < @levels.size
  claim @is_level(result) and result.has(chamber)
  claim every i in result.first..result.last { @levels[chamber] > @crypt.walls[i].top }
  claim result.first == 0 or @levels[chamber] <= @crypt.walls[result.first - 1].top
  claim result.last == @crypt.walls.size or @levels[chamber] <= @crypt.walls[result.last].top

  level = @levels[chamber]
  var first = chamber, last = chamber
  while first > 0 and level > @crypt.walls[first - 1].top { first -= 1 }

  while last < @crypt.walls.size and level > @crypt.walls[last].top { last += 1 }

  Pool { first, last }
}

// Lets in an inch of water, and returns how many buckets that took. They go straight to the drain
// if the crypt is brim full, or if they're the cistern's last and too few to make an inch.
pub fn Water.pour(edit self) -> Int {
  claim @crypt == old @crypt and @total == old @total
  claim @cistern == old @cistern - result and (result > 0) == (old @cistern > 0)
  claim every i, level in old @levels { level <= @levels[i] <= level + 1 }
  claim result <= bays

  // Water is wasted only by a full crypt, or as dregs that can't cover the pool that's filling.
  spec are_dregs = old @cistern < (old self).filling_pool().width(old @crypt)
  claim @drain == old @drain or are_dregs or (old @levels).all(level => level == brim)

  // Two chambers rise together only if that leaves water over the wall between them.
  claim every i, wall in @crypt.walls {
    if @levels[i] > (old @levels)[i] and @levels[i + 1] > (old @levels)[i + 1] {
      @levels[i] > wall.top
    }
  }

  // Nothing gets past a wall until the water has reached its top.
  claim every i, wall in @crypt.walls {
    if (old @levels)[i] < wall.top {
      every beyond in i + 1..@levels.size { @levels[beyond] == (old @levels)[beyond] }
    }
  }

  pool = @filling_pool()
  needed = pool.width(@crypt)
  poured = min(needed, @cistern)
  if poured == needed and @levels[pool.first] < brim {
    shift(@crypt, edit @levels, pool, 1)
  } else {
    @drain += poured
  }

  @cistern -= poured
  poured
}

// Lets an inch of water out through a chamber's floor, and returns how many buckets that was.
pub fn Water.sink(edit self, chamber: Int) -> Int {
  require 0 <= chamber < @levels.size
  claim @crypt == old @crypt and @total == old @total
  claim @cistern == old @cistern and @drain == old @drain + result
  claim 0 <= result <= bays and (result > 0) == ((old @levels)[chamber] > 0)
  claim @levels[chamber] == max((old @levels)[chamber] - 1, 0)
  claim every i, level in old @levels { level - 1 <= @levels[i] <= level }

  // Nothing is drawn from the far side of a wall that the water doesn't top.
  claim every i, wall in @crypt.walls {
    every other, level in old @levels {
      is_across = (other <= i) != (chamber <= i)
      if is_across and (old @levels)[i] <= wall.top { @levels[other] == level }
    }
  }

  if @levels[chamber] == 0 { return 0 }
  pool = @pool_around(chamber)
  drained = pool.width(@crypt)
  shift(@crypt, edit @levels, pool, -1)
  @drain += drained
  drained
}

// Lets this many inches out through the grates at once, or as many as can get to one.
pub fn Water.lower(edit self, inches: Height) {
  claim @crypt == old @crypt and @total == old @total and @cistern == old @cistern
  claim every i, level in old @levels {
    @levels[i] == max(level - inches, min(level, @crypt.lowest_way_out(i)))
  }

  for chamber in 0..@levels.size {
    fall = (@levels[chamber] - @crypt.lowest_way_out(chamber)).clamp(0, inches)
    @levels[chamber] -= fall
    @drain += fall * @crypt.width(chamber)
  }

  prove every i, wall in @crypt.walls {
    max(@crypt.lowest_way_out(i), wall.top) == max(@crypt.lowest_way_out(i + 1), wall.top)
  } by {
    crypt.ways_out_agree(@crypt, i)
  }
}

fn shift(crypt: Crypt, edit levels: List<Height>, pool: Pool, inches: Int) {
  proved require 0 <= pool.first <= pool.last < levels.size and levels.size == crypt.chamber_count()
  proved require inches == 1 or inches == -1
  claim is_shifted(old levels, levels, pool, inches)
  claim volume(crypt, levels, levels.size)
    == volume(crypt, old levels, levels.size) + inches * pool.width(crypt)

  spec before = levels
  for chamber in pool.first..=pool.last { levels[chamber] += inches }
  proof shifted_volume(crypt, before, levels, pool, inches, levels.size)
}

spec fn is_shifted(before: [Height], after: [Height], pool: Pool, inches: Int) -> Bool {
  after.size == before.size and every i, level in before {
    after[i] == if pool.has(i) { level + inches } else { level }
  }
}

// Shifting a pool changes the first `count` chambers by as much of its width as lies in them.
proof fn shifted_volume(
  crypt: Crypt,
  before: [Height],
  after: [Height],
  pool: Pool,
  inches: Int,
  count: Int,
) {
  require 0 <= pool.first <= pool.last < before.size and before.size == crypt.chamber_count()
  require (inches == 1 or inches == -1) and is_shifted(before, after, pool, inches)
  require 0 <= count <= before.size

  spec width = if count <= pool.first {
    0
  } else {
    crypt.end_bay(min(count - 1, pool.last)) - crypt.start_bay(pool.first)
  }

  claim volume(crypt, after, count) == volume(crypt, before, count) + inches * width

  if count > 0 {
    shifted_volume(crypt, before, after, pool, inches, count - 1)
  }
}
