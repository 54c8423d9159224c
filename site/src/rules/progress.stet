// What's kept between visits: the wire that each load was left with, and its best result.
import json { Json }
import ./loads { Owner }
import ./verdict { Stars }

pub data Score { stars: Stars, seconds: Size, route: Text }
Score is Json

// Loads go by their owners' names.
pub data Progress {
  serving: Text = "",
  routes: Map<Text, Text> = Map(),
  scores: Map<Text, Score> = Map(),
}

pub Progress is Json

pub fn Progress.best(self, owner: Owner) -> Score? { @scores.get(owner.name) }

pub fn Progress.stars(self, owner: Owner) -> Stars { @best(owner)?.stars else 0 }

// Keeps a score that has more stars than the best so far, or as many in less time.
pub fn Progress.record(edit self, owner: Owner, score: Score) {
  // A bad try never costs a star that was already won.
  claim @stars(owner) == max(old @stars(owner), score.stars)

  // The best wire and its time are kept whole, until a try has more stars or as many in less time.
  claim @best(owner) == match (old self).best(owner) {
    some(best) if best.stars > score.stars => some(best)
    some(best) if best.stars == score.stars and best.seconds <= score.seconds => some(best)
    else => some(score)
  }

  // It never touches another load's result, or any saved wire.
  claim every other: Owner { other == owner or @best(other) == (old self).best(other) }
  claim @routes == old @routes and @serving == old @serving

  if @best(owner) is some(best) and (best.stars, -best.seconds) >= (score.stars, -score.seconds) {
    return
  }

  @scores[owner.name] = score
}
