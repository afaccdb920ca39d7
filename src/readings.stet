// Searches for competing readings: other ways to drop the pools' letters so that every word of the
// grid is a listed one.
part proofs/readings, proofs/solutions

import ./lexicon { Lexicon, letter_offsets, places_are_offsets }
import ./puzzle { Puzzle, Width, times_missing }
import ./saying { Saying, Square, Word }

// A number for one letter in one column.
type Tile = Size

// One word's squares, and the ways to fill them. The first fill is the saying's own word.
type Slot { places: List<Size>, fills: List<List<Tile>> }
  claim not @fills.is_empty()
  claim every fill in @fills { fill.size == @places.size }

// What a slot may still hold: some of its fills, and the tiles that those put in each square.
type Choice { fills: List<Size>, tiles: List<List<Tile>> }

// `stock` says how many of each tile the saying has, including any that are filled in.
pub type Solver { slots: List<Slot>, stock: List<Size>, square_count: Size }

// A search stops when it has found this many readings, or has looked at this many tiles.
pub data Limits { readings: Size, steps: Size }

pub data Rivals {
  count: Size,
  // False if the search stopped at a limit, so that there may be more.
  is_complete: Bool,
  // For each square, how many of the readings that were found put a wrong letter in it.
  disputes: List<Size>,
}

type Search { limits: Limits, steps: Size = 0, rivals: Rivals }

pub fn Solver.new(quote: Saying, lexicon: Lexicon, width: Width) -> Solver {
  claim result.is_for(quote, lexicon, width)

  spec owns = fills_of(lexicon, width, quote.squares, quote.words)
  var stock: List<Size> = List.filled(width * lexicon.alphabet_size(), 0), slots = List<Slot>()
  for index, word in quote.words {
    invariant slots.size == index

    places = word.places()
    letters = lexicon.letters_of(word) else panic("the lexicon is for another saying")
    own = tiles_of(letters, places, width)
    prove own == owns[index] by { own_fill(quote, lexicon, width, word) }
    for done, tile in own {
      invariant every other, count in stock {
        count == times_used(owns[..index], other) + owns[index][..done].count_of(other)
      }

      stock[tile] += 1
    }

    slots.push(Slot { places, fills: [own] })
  }

  for index, word in quote.words {
    invariant every at, other in slots {
      other.is_fill(0, owns[at]) and other.places == quote.words[at].letter_places()
    }

    invariant every at in 0..index { slots[at].stands_for(quote.words[at], lexicon, width, owns) }

    edit slot = slots[index]
    shaped = lexicon.shaped_like(word)
    for letters in shaped {
      invariant every tried in shaped {
        if not _rest.has(tried) and is_stocked(placed(tried, slot.places, width), owns) {
          slot.offers(placed(tried, slot.places, width))
        }
      }

      fill = tiles_of(letters, slot.places, width)
      if fill.all(tile => stock[tile] > 0) and fill != slot.fills[0] { slot.fills.push(fill) }
    }
  }

  Solver { slots, stock, square_count: quote.squares.size }
}

// Counts the readings other than the saying that agree with the letters that are filled in, which
// are given by their positions among the squares.
pub fn Solver.rivals(self, filled_in: Set<Size>, limits: Limits) -> Rivals {
  // A search that ends with no rival has missed none.
  claim if result.is_ruled_out() { @has_one_reading(filled_in) }

  var search = Search {
    limits,
    rivals: Rivals { count: 0, is_complete: true, disputes: List.filled(@square_count, 0) },
  }

  @explore(@slots.map(slot => slot.choice_given(filled_in)), edit search)
  search.rivals
}

// For each square, returns how many wrong letters can't be ruled out without a search.
pub fn Solver.doubts(self, filled_in: Set<Size>) -> List<Size> {
  var choices = @slots.map(slot => slot.choice_given(filled_in)), steps: Size = 0
  if not @narrow(edit choices, edit steps) { panic("the saying itself is always a reading") }

  var doubts: List<Size> = List.filled(@square_count, 0)
  for index, slot in @slots {
    for offset, place in slot.places { doubts[place] = choices[index].tiles[offset].size - 1 }
  }

  doubts
}

pub fn Rivals.is_ruled_out(self) -> Bool { @count == 0 and @is_complete }

fn tiles_of(letters: [Size], places: [Size], width: Width) -> List<Tile> {
  require letters.size == places.size

  claim result == placed(letters, places, width)

  List.filled_by(letters.size, index => letters[index] * width + places[index] % width)
}

fn Slot.choice_given(self, filled_in: Set<Size>) -> Frozen<Choice> {
  claim every fill in 0..@fills.size {
    if @agrees(@fills[fill], filled_in) {
      result.fills.has(fill) and covers(result.tiles, @fills[fill])
    }
  }

  var fills: List<Size> = List.filled_by(@fills.size, fill => fill)
  for offset, place in @places {
    invariant every fill in 0..@fills.size {
      if @agrees(@fills[fill], filled_in) { fills.has(fill) }
    }

    if filled_in.has(place) {
      fills.retain(fill => @fills[fill][offset] == @fills[0][offset])
    }
  }

  @choice_of(fills)
}

// Choices are frozen so that a branch of the search shares those that it doesn't change.
fn Slot.choice_of(self, take fills: List<Size>) -> Frozen<Choice> {
  claim result.fills == old fills
  claim every fill in result.fills { fill < @fills.size and covers(result.tiles, @fills[fill]) }

  var tiles = List.filled(@places.size, List<Tile>())
  for fill in fills {
    for offset, tile in @fills[fill] { _ = tiles[offset].push_unique(tile) }
  }

  Frozen.of(Choice { fills, tiles })
}

// Tries the saying's own words first, because most competing readings keep nearly all of them.
fn Solver.explore(self, take choices: List<Frozen<Choice>>, edit search: Search) {
  // Any rival that the choices allow is counted, unless the search says that it was cut short.
  claim if search.rivals.is_ruled_out() { (old search.rivals).is_ruled_out() }
  claim if search.rivals.is_ruled_out() {
    every reading: Reading {
      if @uses_stock(reading) and @allows(old choices, reading) { @is_saying(reading) }
    }
  }

  if not @narrow(edit choices, edit search.steps) { return }
  index = tightest_open(choices) else return @record(choices, edit search.rivals)
  for done, fill in choices[index].fills {
    invariant if search.rivals.is_ruled_out() { (old search.rivals).is_ruled_out() }
    invariant if search.rivals.is_ruled_out() {
      every reading: Reading {
        every tried in choices[index].fills[..done] {
          if @uses_stock(reading)
              and @allows(choices, reading)
              and @slots[index].is_fill(tried, reading.fills[index]) {
            @is_saying(reading)
          }
        }
      }
    }

    if search.rivals.count >= search.limits.readings or search.steps >= search.limits.steps {
      search.rivals.is_complete = false
      return
    }

    var branch = copy choices
    branch[index] = @slots[index].choice_of([fill])
    @explore(branch, edit search)
  }
}

// Returns the slot with the fewest fills, of those that have more than one.
fn tightest_open(choices: [Frozen<Choice>]) -> Size? {
  claim if result is some(index) { index < choices.size }
  claim if result is none and choices.all(choice => not choice.fills.is_empty()) {
    choices.all(choice => choice.fills.size == 1)
  }

  index = try choices.find_min_by(choice => (choice.fills.size == 1, choice.fills.size))
  if choices[index].fills.size > 1 { index } else { none }
}

// Each slot has one fill left, so the choices are a whole reading.
fn Solver.record(self, choices: [Frozen<Choice>], edit rivals: Rivals) {
  claim if rivals.is_ruled_out() {
    (old rivals).is_ruled_out() and every choice in choices { choice.fills.first() == 0 }
  }

  if choices.all(choice => choice.fills[0] == 0) { return }
  rivals.count += 1
  for index, slot in @slots {
    for offset, tile in slot.fills[choices[index].fills[0]] {
      if tile != slot.fills[0][offset] { rivals.disputes[slot.places[offset]] += 1 }
    }
  }
}

// Removes fills as a person would, until no more can go: a tile that's used up can't go anywhere
// else, and one that has just enough squares left has to go in them all. Returns false if there's
// no reading.
fn Solver.narrow(self, edit choices: List<Frozen<Choice>>, edit steps: Size) -> Bool {
  // No reading is lost.
  claim every reading: Reading {
    if @uses_stock(reading) and @allows(old choices, reading) {
      result and @allows(choices, reading)
    }
  }

  loop {
    // No pass removes a fill that a reading needs.
    invariant every reading: Reading {
      if @uses_stock(reading) and @allows(old choices, reading) { @allows(choices, reading) }
    }

    demand = @demand(choices, edit steps)
    spec counted = choices
    prove every reading: Reading {
      if @uses_stock(reading) and @allows(old choices, reading) { @suits(demand, counted, reading) }
    } by {
      demand_suits(self, counted, demand, reading)
    }

    for tile, stock in @stock {
      if not (demand.certain[tile] <= stock <= demand.possible[tile]) { return false }
    }

    var has_changed = false
    for index, slot in @slots {
      // The demand still describes the slots that this pass hasn't reached.
      invariant every later in index..choices.size { choices[later] == counted[later] }

      // Narrowing loses no reading.
      invariant every reading: Reading {
        if @uses_stock(reading) and @allows(old choices, reading) { @allows(choices, reading) }
      }

      for offset in 0..slot.places.size {
        allowed = @narrowed_tiles(choices[index].tiles[offset], demand) else continue
        steps += choices[index].fills.size * slot.places.size
        fills = choices[index].fills.filter(fill => allowed.has(slot.fills[fill][offset]))
        prove every reading: Reading {
          if @uses_stock(reading) and @allows(old choices, reading) {
            any kept in fills { slot.is_fill(kept, reading.fills[index]) }
          }
        } by {
          // This slot hasn't changed since the demand was counted, so a reading's tile is allowed.
          prove @can_take(choices[index].tiles[offset], reading.fills[index][offset], demand)
        }

        if fills.is_empty() { return false }
        choices[index] = slot.choice_of(fills)
        has_changed = true
        break  // The demand is out of date for this slot's other squares.
      }
    }

    if not has_changed { return true }
  }
}

// For each tile, how many squares must take it, and how many could.
type Demand { certain: List<Size>, possible: List<Size> }

fn Solver.demand(self, choices: [Frozen<Choice>], edit steps: Size) -> Demand {
  claim @is_demand(result, choices)

  var demand = Demand {
    certain: List.filled(@stock.size, 0),
    possible: List.filled(@stock.size, 0),
  }

  for choice in choices {
    for tiles in choice.tiles {
      steps += tiles.size
      if tiles.size == 1 { demand.certain[tiles[0]] += 1 }
      for tile in tiles { demand.possible[tile] += 1 }
    }
  }

  demand
}

// Given the tiles that a square could take, returns those that it still can, or none if that's all.
fn Solver.narrowed_tiles(self, tiles: [Tile], demand: Demand) -> List<Tile>? {
  claim if result is some(allowed) {
    every tile in tiles {
      if @can_take(tiles, tile, demand) { allowed.has(tile) }
    }
  }

  if tiles.size == 1 { return none }
  for tile in tiles {
    if demand.possible[tile] == @stock[tile] { return [tile] }
  }

  if tiles.all(tile => demand.certain[tile] < @stock[tile]) { return none }
  tiles.filter(tile => demand.certain[tile] < @stock[tile])
}

// The rest is only for claims.

// True if the grid is filled from the pools, and the lexicon covers each word that it spells. Every
// grid of listed words is such a one.
pub spec fn is_solution(grid: [Square], puzzle: Puzzle, quote: Saying, lexicon: Lexicon) -> Bool {
  puzzle.is_filled_as(grid) and every word in quote.words { lexicon.covers(spelled_in(grid, word)) }
}

pub spec fn has_one_solution(puzzle: Puzzle, quote: Saying, lexicon: Lexicon) -> Bool {
  opaque
  every grid: List<Square> {
    if is_solution(grid, puzzle, quote, lexicon) { grid == puzzle.squares }
  }
}

spec fn spelled_in(grid: [Square], word: Word) -> [Text] {
  range_list(word.start, word.end()).map(at => piece_at(grid, at))
}

// True if the solver has the saying's tiles, and a slot for each of its words.
pub spec fn Solver.is_for(self, quote: Saying, lexicon: Lexicon, width: Width) -> Bool {
  own = fills_of(lexicon, width, quote.squares, quote.words)
  @slots.size == quote.words.size
    and @uses_stock(Reading { fills: own })
    and every index, word in quote.words {
      lexicon.can_spell(word.spelling)
        and @slots[index].is_fill(0, own[index])
        and @slots[index].stands_for(word, lexicon, width, own)
    }
}

pub spec fn Solver.has_one_reading(self, filled_in: Set<Size>) -> Bool {
  every reading: Reading {
    if @is_reading(reading, filled_in) { @is_saying(reading) }
  }
}

// The tiles in each word's squares.
pub spec data Reading { fills: List<List<Int>> }

// Each slot has one of its fills, which agrees with the letters that are filled in, and no tile is
// short or left over.
pub spec fn Solver.is_reading(self, reading: Reading, filled_in: Set<Size>) -> Bool {
  reading.fills.size == @slots.size and @uses_stock(reading) and every index, slot in @slots {
    slot.offers(reading.fills[index]) and slot.agrees(reading.fills[index], filled_in)
  }
}

pub spec fn Solver.is_saying(self, reading: Reading) -> Bool {
  reading.fills.size == @slots.size
    and every index, slot in @slots { slot.is_fill(0, reading.fills[index]) }
}

spec fn Solver.uses_stock(self, reading: Reading) -> Bool {
  every tile, stock in @stock { times_used(reading.fills, tile) == stock }
}

spec fn times_used(fills: [List<Int>], tile: Int) -> Int { fills.sum(fill => fill.count_of(tile)) }

spec fn Slot.is_fill(self, number: Int, fill: [Int]) -> Bool {
  0 <= number < @fills.size and @fills[number] == fill
}

spec fn Slot.offers(self, fill: [Int]) -> Bool {
  any number in 0..@fills.size { @is_fill(number, fill) }
}

spec fn Slot.agrees(self, fill: [Int], filled_in: Set<Size>) -> Bool {
  fill.size == @places.size and every offset, place in @places {
    if filled_in.has(place) { fill[offset] == @fills[0][offset] }
  }
}
