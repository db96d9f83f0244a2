// How a game is judged, and the best that's been done in each crypt.
import json { Json }
import ./crypt { door_x }
import ./game { Game }

pub data Score { delivered: Size, barrels: Size, buckets_left: Int }
Score is Json

pub fn Score.new(game: Game) -> Score {
  claim never panics
  claim result.delivered == game.barrels.count(it => it.x == door_x)
  claim result.barrels == game.barrels.size and result.buckets_left == game.water.cistern

  Score {
    delivered: game.delivered(),
    barrels: game.barrels.size,
    buckets_left: game.water.cistern,
  }
}

pub fn Score.stars(self) -> Int {
  claim never panics

  // A star is earned for each whole third of the barrels.
  claim 0 <= result <= 3
  claim every star in 1..=3 { (result >= star) == (@delivered * 3 >= @barrels * star) }

  if @delivered >= @barrels { return 3 }
  if @delivered * 3 >= @barrels * 2 { return 2 }
  if @delivered * 3 >= @barrels { 1 } else { 0 }
}

// Barrels count first, and water breaks a tie.
pub fn Score.beats(self, other: Score) -> Bool {
  claim if @delivered != other.delivered { result == (@delivered > other.delivered) }
  claim if @delivered == other.delivered { result == (@buckets_left > other.buckets_left) }

  (@delivered, @buckets_left) > (other.delivered, other.buckets_left)
}

// The keys are the crypts' names.
pub data Records { best: Map<Text, Score> = Map() }
Records is Json

pub fn Records.stars(self, name: Str) -> Int { @best.get(name)?.stars() else 0 }

// Returns whether the score beat an earlier record.
pub fn Records.add(edit self, name: Str, score: Score) -> Bool {
  claim @best.get(name) is some(kept) and not score.beats(kept)
  claim result == ((old @best).has(name) and @best.get(name) != (old @best).get(name))

  // No record is made up: each is the one from before, or else this score in this crypt.
  claim every crypt, after in @best {
    (old @best).get(crypt) == after or (crypt == name and after == score)
  }

  // Playing again never costs anyone a record, here or in another crypt.
  claim every crypt, before in old @best {
    @best.get(crypt) is some(after)
      and after.delivered >= before.delivered
      and (after.delivered > before.delivered or after.buckets_left >= before.buckets_left)
  }

  if @best.get(name) is some(best) and not score.beats(best) { return false }
  had_record = @best.has(name)
  @best[name] = score
  had_record
}

pub fn Records.add_all(edit self, other: Records) {
  // Each crypt keeps the better of its two records, and none is made up.
  claim every crypt, ours in old @best { @best.get(crypt) is some(kept) and not ours.beats(kept) }
  claim every crypt, theirs in other.best {
    @best.get(crypt) is some(kept) and not theirs.beats(kept)
  }

  claim every crypt, kept in @best {
    (old @best).get(crypt) == kept or other.best.get(crypt) == kept
  }

  for name, score in other.best { _ = @add(name, score) }
}
