// Why the search never loses a reading. Nothing here runs.
part of readings

// True if each of the fill's tiles is among those that its square could take.
spec fn covers(tiles: [List<Tile>], fill: [Int]) -> Bool {
  tiles.size == fill.size and every offset, tile in fill { has_tile(tiles[offset], tile) }
}

spec fn has_tile(tiles: [Tile], tile: Int) -> Bool {
  any other in tiles { other == tile }
}

spec fn Slot.allows(self, choice: Frozen<Choice>, fill: [Int]) -> Bool {
  covers(choice.tiles, fill) and any kept in choice.fills { @is_fill(kept, fill) }
}

// True if the reading is among those that the choices leave open.
spec fn Solver.allows(self, choices: [Frozen<Choice>], reading: Reading) -> Bool {
  choices.size == @slots.size
    and reading.fills.size == @slots.size
    and every index, slot in @slots { slot.allows(choices[index], reading.fills[index]) }
}

spec fn certain_in(squares: [List<Tile>], tile: Int) -> Int {
  squares.count(tiles => tiles.size == 1 and tiles[0] == tile)
}

spec fn possible_in(squares: [List<Tile>], tile: Int) -> Int {
  squares.sum(tiles => tiles.count(other => other == tile))
}

spec fn Solver.is_demand(self, demand: Demand, choices: [Frozen<Choice>]) -> Bool {
  demand.certain.size == @stock.size
    and demand.possible.size == @stock.size
    and every tile in 0..@stock.size {
      demand.certain[tile] == choices.sum(choice => certain_in(choice.tiles, tile))
        and demand.possible[tile] == choices.sum(choice => possible_in(choice.tiles, tile))
    }
}

// True if the demand doesn't stop a square with these tiles from taking this one: it isn't used up
// elsewhere, and no other needs the square.
spec fn Solver.can_take(self, tiles: [Tile], tile: Int, demand: Demand) -> Bool {
  demand.certain.size == @stock.size
    and demand.possible.size == @stock.size
    and has_tile(tiles, tile)
    and every other in tiles {
      if other < @stock.size {
        if other == tile {
          tiles.size == 1 or demand.certain[other] < @stock[other]
        } else {
          demand.possible[other] > @stock[other]
        }
      }
    }
}

spec fn Solver.suits(self, demand: Demand, choices: [Frozen<Choice>], reading: Reading) -> Bool {
  @is_demand(demand, choices)
    and @allows(choices, reading)
    and (every tile, stock in @stock { demand.certain[tile] <= stock <= demand.possible[tile] })
    and every index, fill in reading.fills {
      every offset, tile in fill { @can_take(choices[index].tiles[offset], tile, demand) }
    }
}

// A fill uses a tile in each square that must take it, and only in squares that could.
proof fn fill_is_within(tiles: [List<Tile>], fill: [Int], tile: Int) {
  require covers(tiles, fill)
  decreases fill.size

  claim certain_in(tiles, tile) <= fill.count_of(tile) <= possible_in(tiles, tile)
  claim every offset in 0..fill.size {
    if fill[offset] == tile {
      tiles[offset].size == 1 or certain_in(tiles, tile) < fill.count_of(tile)
    } else {
      not has_tile(tiles[offset], tile) or fill.count_of(tile) < possible_in(tiles, tile)
    }
  }

  if fill.size > 0 {
    fill_is_within(tiles[..fill.size - 1], fill[..fill.size - 1], tile)
  }
}

// The same goes for all the slots together.
proof fn fills_are_within(choices: [Frozen<Choice>], fills: [List<Int>], tile: Int) {
  require choices.size == fills.size
  require every index, fill in fills { covers(choices[index].tiles, fill) }
  decreases fills.size

  spec certain = choices.sum(choice => certain_in(choice.tiles, tile))
  spec possible = choices.sum(choice => possible_in(choice.tiles, tile))
  claim certain <= times_used(fills, tile) <= possible
  claim every index, fill in fills {
    every offset in 0..fill.size {
      tiles = choices[index].tiles[offset]
      if fill[offset] == tile {
        tiles.size == 1 or certain < times_used(fills, tile)
      } else {
        not has_tile(tiles, tile) or times_used(fills, tile) < possible
      }
    }
  }

  if fills.size > 0 {
    last = fills.size - 1
    fills_are_within(choices[..last], fills[..last], tile)
    fill_is_within(choices[last].tiles, fills[last], tile)
  }
}

// So the demand never rules out a tile of a real reading.
proof fn demand_suits(solver: Solver, choices: [Frozen<Choice>], demand: Demand, reading: Reading) {
  require solver.is_demand(demand, choices)
  require solver.uses_stock(reading), solver.allows(choices, reading)

  claim solver.suits(demand, choices, reading)

  prove every tile, stock in solver.stock {
    demand.certain[tile] <= stock <= demand.possible[tile]
  } by {
    fills_are_within(choices, reading.fills, tile)
  }

  prove every index, fill in reading.fills {
    every offset, tile in fill { solver.can_take(choices[index].tiles[offset], tile, demand) }
  } by {
    prove every other in choices[index].tiles[offset] {
      if other < solver.stock.size {
        if other == tile {
          choices[index].tiles[offset].size == 1 or demand.certain[other] < solver.stock[other]
        } else {
          demand.possible[other] > solver.stock[other]
        }
      }
    } by {
      fills_are_within(choices, reading.fills, other)
    }
  }
}
