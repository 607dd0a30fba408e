// The best that the player has done at each breakfast.
import json { Json }
import ./breakfast { Breakfast }
import ./serving { Stars }

pub data Score { stars: Stars, error: Int }
pub Score is Json

pub type Scores { best: Map<Text, Score> = Map() }
pub Scores is Json

pub fn Scores.new() -> Scores { Scores {} }

pub fn Scores.best_at(self, breakfast: Breakfast) -> Score? { @best.get(try breakfast.id) }

pub fn Scores.stars_at(self, breakfast: Breakfast) -> Stars { @best_at(breakfast)?.stars else 0 }

// More stars beat fewer, and after that a smaller error wins.
pub fn Scores.record(edit self, id: Str, score: Score) {
  claim @best.get(id) is some(kept) and kept.stars >= score.stars

  // Playing again never costs a star, here or at any other breakfast.
  claim every name, before in old @best {
    @best.get(name) is some(after) and after.stars >= before.stars
  }

  if @best.get(id) is some(best) and (best.stars, -best.error) >= (score.stars, -score.error) {
    return
  }

  @best[id] = score
}
