// Searches for competing readings: other ways to drop the pools' letters so that every word of the
// grid is a listed one.
import ./lexicon { Lexicon }
import ./puzzle { Width }
import ./saying { Saying }

// A number for one letter in one column.
type Tile = Size

// One word's squares, and the ways to fill them. The first fill is the saying's own word.
type Slot { places: List<Size>, fills: List<List<Tile>> }

// What a slot may still hold: some of its fills, and the tiles that those put in each square.
type Choice { fills: List<Size>, tiles: List<List<Tile>> }

// `stock` says how many of each tile the saying has, starters included.
pub type Solver { slots: List<Slot>, stock: List<Size>, square_count: Size }

// A search stops when it has found this many readings, or has looked at this many tiles.
pub data Limits { readings: Size, steps: Size }

pub data Rivals {
  count: Size,
  // False if the search stopped at a limit, so that there may be more.
  is_complete: Bool,
  // For each square, how many of the readings that were found put a wrong letter in it.
  disputes: List<Size>,
}

type Search { limits: Limits, steps: Size = 0, rivals: Rivals }

pub fn Solver.new(quote: Saying, lexicon: Lexicon, width: Width) -> Solver {
  var stock: List<Size> = List.filled(width * lexicon.alphabet_size(), 0), slots = List<Slot>()
  for word in quote.words {
    places = word.places()
    letters = lexicon.letters_of(word) else panic("the lexicon is for another saying")
    own = tiles_of(letters, places, width)
    for tile in own { stock[tile] += 1 }
    slots.push(Slot { places, fills: [own] })
  }

  for index, word in quote.words {
    edit slot = slots[index]
    for letters in lexicon.shaped_like(word) {
      fill = tiles_of(letters, slot.places, width)
      if fill.all(tile => stock[tile] > 0) and fill != slot.fills[0] { slot.fills.push(fill) }
    }
  }

  Solver { slots, stock, square_count: quote.squares.size }
}

// Counts the readings other than the saying that agree with the starters, which are given by their
// positions among the squares.
pub fn Solver.rivals(self, starters: Set<Size>, limits: Limits) -> Rivals {
  var search = Search {
    limits,
    rivals: Rivals { count: 0, is_complete: true, disputes: List.filled(@square_count, 0) },
  }

  @explore(@slots.map(slot => slot.choice_given(starters)), edit search)
  search.rivals
}

// For each square, returns how many wrong letters can't be ruled out without a search.
pub fn Solver.doubts(self, starters: Set<Size>) -> List<Size> {
  var choices = @slots.map(slot => slot.choice_given(starters)), steps: Size = 0
  if not @narrow(edit choices, edit steps) { panic("the saying itself is always a reading") }

  var doubts: List<Size> = List.filled(@square_count, 0)
  for index, slot in @slots {
    for offset, place in slot.places { doubts[place] = choices[index].tiles[offset].size - 1 }
  }

  doubts
}

pub fn Rivals.is_ruled_out(self) -> Bool { @count == 0 and @is_complete }

fn tiles_of(letters: [Size], places: [Size], width: Width) -> List<Tile> {
  List.filled_by(letters.size, index => letters[index] * width + places[index] % width)
}

fn Slot.choice_given(self, starters: Set<Size>) -> Frozen<Choice> {
  var fills: List<Size> = List.filled_by(@fills.size, fill => fill)
  for offset, place in @places {
    if starters.has(place) {
      fills.retain(fill => @fills[fill][offset] == @fills[0][offset])
    }
  }

  @choice_of(fills)
}

// Choices are frozen so that a branch of the search shares those that it doesn't change.
fn Slot.choice_of(self, take fills: List<Size>) -> Frozen<Choice> {
  var tiles = List.filled(@places.size, List<Tile>())
  for fill in fills {
    for offset, tile in @fills[fill] { _ = tiles[offset].push_unique(tile) }
  }

  Frozen.of(Choice { fills, tiles })
}

// Tries the saying's own words first, because most competing readings keep nearly all of them.
fn Solver.explore(self, take choices: List<Frozen<Choice>>, edit search: Search) {
  if not @narrow(edit choices, edit search.steps) { return }
  index = tightest_open(choices) else return @record(choices, edit search.rivals)
  for fill in choices[index].fills {
    if search.rivals.count >= search.limits.readings or search.steps >= search.limits.steps {
      search.rivals.is_complete = false
      return
    }

    var branch = copy choices
    branch[index] = @slots[index].choice_of([fill])
    @explore(branch, edit search)
  }
}

// Returns the slot with the fewest fills, of those that have more than one.
fn tightest_open(choices: [Frozen<Choice>]) -> Size? {
  index = try choices.find_min_by(choice => (choice.fills.size == 1, choice.fills.size))
  if choices[index].fills.size > 1 { index } else { none }
}

// Each slot has one fill left, so the choices are a whole reading.
fn Solver.record(self, choices: [Frozen<Choice>], edit rivals: Rivals) {
  if choices.all(choice => choice.fills[0] == 0) { return }
  rivals.count += 1
  for index, slot in @slots {
    for offset, tile in slot.fills[choices[index].fills[0]] {
      if tile != slot.fills[0][offset] { rivals.disputes[slot.places[offset]] += 1 }
    }
  }
}

// Removes fills as a person would, until no more can go: a tile that's used up can't go anywhere
// else, and one that has just enough squares left has to go in them all. Returns false if there's
// no reading.
fn Solver.narrow(self, edit choices: List<Frozen<Choice>>, edit steps: Size) -> Bool {
  loop {
    demand = @demand(choices, edit steps)
    for tile, stock in @stock {
      if not (demand.certain[tile] <= stock <= demand.possible[tile]) { return false }
    }

    var has_changed = false
    for index, slot in @slots {
      for offset in 0..slot.places.size {
        allowed = @narrowed_tiles(choices[index].tiles[offset], demand) else continue
        steps += choices[index].fills.size * slot.places.size
        fills = choices[index].fills.filter(fill => allowed.has(slot.fills[fill][offset]))
        if fills.is_empty() { return false }
        choices[index] = slot.choice_of(fills)
        has_changed = true
        break  // The demand is out of date for this slot's other squares.
      }
    }

    if not has_changed { return true }
  }
}

// For each tile, how many squares must take it, and how many could.
type Demand { certain: List<Size>, possible: List<Size> }

fn Solver.demand(self, choices: [Frozen<Choice>], edit steps: Size) -> Demand {
  var demand = Demand {
    certain: List.filled(@stock.size, 0),
    possible: List.filled(@stock.size, 0),
  }

  for choice in choices {
    for tiles in choice.tiles {
      steps += tiles.size
      if tiles.size == 1 { demand.certain[tiles[0]] += 1 }
      for tile in tiles { demand.possible[tile] += 1 }
    }
  }

  demand
}

// Given the tiles that a square could take, returns those that it still can, or none if that's all.
fn Solver.narrowed_tiles(self, tiles: [Tile], demand: Demand) -> List<Tile>? {
  if tiles.size == 1 { return none }
  for tile in tiles {
    if demand.possible[tile] == @stock[tile] { return [tile] }
  }

  if tiles.all(tile => demand.certain[tile] < @stock[tile]) { return none }
  tiles.filter(tile => demand.certain[tile] < @stock[tile])
}
