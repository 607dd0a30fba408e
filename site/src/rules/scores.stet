// The best that the player has done at each breakfast.
import json { Json }
import ./breakfast { Breakfast }
import ./serving { Stars }

pub data Score { stars: Stars, error: Int }
pub Score is Json

pub type Scores { best: Map<Text, Score> = Map() }
pub Scores is Json

pub fn Scores.new() -> Scores {
  claim result.best.is_empty()

  Scores {}
}

pub fn Scores.best_at(self, breakfast: Breakfast) -> Score? {
  claim if breakfast.id is some(id) { result == @best.get(id) } else { result is none }

  @best.get(try breakfast.id)
}

pub fn Scores.stars_at(self, breakfast: Breakfast) -> Stars {
  claim if @best_at(breakfast) is some(best) { result == best.stars } else { result == 0 }

  @best_at(breakfast)?.stars else 0
}

// More stars beat fewer, and after that a smaller error wins.
pub fn Scores.record(edit self, id: Str, score: Score) {
  // What was saved may have come from anywhere.
  claim never panics

  claim @best.get(id) is some(kept) and is_as_good(kept, score)
  claim if (old @best).get(id) is some(before) {
    @best.get(id) is some(kept) and is_as_good(kept, before)
  }

  // What's kept was really earned, and at this breakfast.
  claim @best.get(id) == score or @best.get(id) == (old @best).get(id)
  claim every other: Text {
    if other != id { @best.get(other) == (old @best).get(other) }
  }

  // Playing again never costs a star, here or at any other breakfast.
  claim every name, before in old @best {
    @best.get(name) is some(after) and after.stars >= before.stars
  }

  if @best.get(id) is some(best) and (best.stars, score.error) >= (score.stars, best.error) {
    return
  }

  @best[id] = score
}

spec fn is_as_good(score: Score, rival: Score) -> Bool {
  score.stars > rival.stars or (score.stars == rival.stars and score.error <= rival.error)
}
