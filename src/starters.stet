// Chooses letters to fill in, so that the saying is the only reading left.
import ./giveaways
import ./puzzle { Puzzle }
import ./readings { Limits, Solver }
import ./saying { Word }

// Given a puzzle with no clues yet, returns the positions of the starters that it needs. Where a
// search runs out of steps, the letter is filled in to be safe, so tight limits cost starters but
// never a second reading.
pub fn choose(bare: Puzzle, words: [Word], solver: Solver, limits: Limits) -> Set<Size> {
  require limits.readings > 0

  // With these and the shown words filled in, a search that ran to its end found no other reading.
  claim solver.rivals(bare.filled_in_with(result), limits).is_ruled_out()
  claim solver.has_one_reading(bare.filled_in_with(result))

  var puzzle = copy bare, chosen = Set<Size>()
  loop {
    filled_in = bare.filled_in_with(chosen)
    rivals = solver.rivals(filled_in, limits)
    if rivals.is_ruled_out() { break }

    weights = if rivals.count > 0 { rivals.disputes } else { solver.doubts(filled_in) }
    place = most_useful(puzzle, words, weights)
    _ = chosen.add(place)
    puzzle = puzzle.with_clue(place)
  }

  // Later starters often do the work of earlier ones.
  for place in chosen.keys() {
    others = chosen.difference(Set.of([place]))
    if solver.rivals(bare.filled_in_with(others), limits).is_ruled_out() { chosen = others }
  }

  chosen
}

// Of the squares that have any weight, returns the heaviest that gives away the fewest words.
fn most_useful(puzzle: Puzzle, words: [Word], weights: [Size]) -> Size {
  var places: List<Size> = List.filled_by(weights.size, place => place)
  places.retain(place => weights[place] > 0)
  places.sort_by_int(place => -weights[place])

  already = giveaways.given_away_count(puzzle, words)
  var costs = List<Size>()
  for place in places {
    cost = giveaways.given_away_count(puzzle.with_clue(place), words)
    if cost <= already { return place }
    costs.push(cost)
  }

  places[costs.find_min_by(cost => cost) else panic("an unsettled puzzle has a square in doubt")]
}
