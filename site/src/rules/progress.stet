// What someone has won so far.
import json { Json }
import ./levels { Level }

pub const most_stars = 3

// A win that takes up to this many turns over par still earns two stars.
const leeway = 4

// The fewest turns in which each level has been won, by its id.
pub type Progress { best: Map<Text, Int> = Map() }
pub Progress is Json

pub fn Progress.new() -> Progress { Progress {} }

pub fn Progress.best_for(self, id: Str) -> Int? { @best.get(id) }

pub fn Progress.record(edit self, id: Str, turns: Int) {
  // A slower win never replaces a quicker one, and no other level's score changes.
  claim @best_for(id) == min(turns, (old self).best_for(id) else turns)
  claim every other: Text {
    other == id or @best_for(other) == (old self).best_for(other)
  }

  // So playing again never costs a star.
  claim every level: Level { @stars(level) >= (old self).stars(level) }

  if turns <= (@best.get(id) else turns) { @best[id] = turns }
}

// Has the better of the two scores for each level.
pub fn Progress.merged(self, other: Progress) -> Progress {
  claim every id: Text {
    result.best_for(id) == match (@best_for(id), other.best_for(id)) {
      (some(ours), some(theirs)) => some(min(ours, theirs))
      (ours, none) => ours
      (none, theirs) => theirs
    }
  }

  var both = copy self
  for id, turns in other.best { both.record(id, turns) }
  both
}

pub fn stars_for(turns: Int, par: Int) -> Int {
  if turns <= par { most_stars } else if turns <= par + leeway { 2 } else { 1 }
}

pub fn Progress.stars(self, level: Level) -> Int {
  if @best_for(level.id) is some(turns) { stars_for(turns, level.par) } else { 0 }
}

pub fn Progress.total_stars(self) -> Int { levels.all.sum(level => @stars(level)) }

pub fn Progress.first_unwon(self) -> Level? {
  levels.all.first_where(level => @best_for(level.id) is none)
}

expect [5, 6, 9, 10].map(turns => stars_for(turns, 5)) == [3, 2, 2, 1]
