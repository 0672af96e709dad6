// The cards that a search may choose from. They're sorted into cells of neighbors, each with a box
// around it, so that a search can rule out most of them without looking at them.
import ./chemistry { Blend }
import ./vector { lanes }

// A card in half the space of a Blend.
pub type Weights = [i32; 4]

pub inline fn weights_of(card: Blend) -> Weights {
  [i32(card[0]), i32(card[1]), i32(card[2]), i32(card[3])]
}

// A card for each lane, with a row for each material.
pub type Cards = [[i32; lanes]; 4]

pub inline fn weights_in(cards: Cards, lane: Int) -> Weights {
  [cards[0][lane], cards[1][lane], cards[2][lane], cards[3][lane]]
}

pub inline fn blend_of(card: Weights) -> Blend { [card[0], card[1], card[2], card[3]] }

// A card's rank is its place in the list that the pool was made from, and the lowest wins a tie.
// A cell's cards are in order of rank, and the last is repeated to fill its last group.
pub data Group { cards: Cards, ranks: [i32; lanes] }

// The least and the most of each material in a cell, with a cell for each lane.
pub data Boxes { lows: Cards, highs: Cards }

pub type Pool {
  pub readonly size: Size,
  pub readonly boxes: List<Boxes>,
  pub readonly groups: List<Group>,
  starts: List<Int>,  // where each cell's groups start, and then where the last cell's end
}

pub fn Pool.cells(self) -> Size { @starts.size - 1 }

// Where the cell's groups start and end.
pub inline fn Pool.groups_in(self, cell: Int) -> (Int, Int) { (@starts[cell], @starts[cell + 1]) }

pub simd fn Pool.of(cards: [Weights]) -> Pool {
  lattice = Lattice.around(cards)
  var places = List.filled(lattice.size, i32(0))
  for card in cards { places[lattice.cube_of(card)] += 1 }

  // Each cube that has cards is a cell. Its count becomes the place for its next card.
  var starts: List<Int> = [0], group_count = 0
  for edit place in places {
    count = Int(place)
    place = i32(group_count * lanes)
    if count == 0 { continue }
    group_count += count.ceil_div(lanes)
    starts.push(group_count)
  }

  var groups = List.filled(group_count, Group { cards: [[0; lanes]; 4], ranks: [0; lanes] })
  for rank, card in cards {
    edit place = places[lattice.cube_of(card)]
    groups[place >> 4].put(place & 15, card, i32(rank))
    place += 1
  }

  for end in places {
    filled = Int(end & 15)
    if filled == 0 { continue }
    edit group = groups[end >> 4]
    (last, rank) = (weights_in(group.cards, filled - 1), group.ranks[filled - 1])
    for lane in filled..lanes { group.put(lane, last, rank) }
  }

  var boxes = List.filled((starts.size - 1).ceil_div(lanes), Boxes {
    lows: [[0; lanes]; 4],
    highs: [[0; lanes]; 4],
  })

  for cell in 0..starts.size - 1 {
    boxes[cell / lanes].enclose(cell % lanes, groups[starts[cell]..starts[cell + 1]])
  }

  Pool { size: cards.size, boxes, groups, starts }
}

inline fn Group.put(edit self, lane: Int, card: Weights, rank: i32) {
  for slot in 0..4 { @cards[slot][lane] = card[slot] }
  @ranks[lane] = rank
}

inline fn Boxes.enclose(edit self, lane: Int, groups: [Group]) {
  var lows = groups[0].cards, highs = groups[0].cards
  for group in groups[1..] {
    for slot in 0..4 {
      for k in 0..lanes {
        lows[slot][k] = min(lows[slot][k], group.cards[slot][k])
        highs[slot][k] = max(highs[slot][k], group.cards[slot][k])
      }
    }
  }

  for slot in 0..4 {
    var low = i32.max_value(), high: i32 = 0
    for k in 0..lanes {
      (low, high) = (min(low, lows[slot][k]), max(high, highs[slot][k]))
    }

    (@lows[slot][lane], @highs[slot][lane]) = (low, high)
  }
}

// The cards usually fill about a quarter of the cubes, so that a cell has about eight groups.
const cards_per_cube = 32

// Equal cubes, by the first three weights. `scale` is how many go to a step, in 2³²nds.
data Lattice { least: Weights, scale: Int, sides: [Int; 3], size: Int }

inline fn Lattice.around(cards: [Weights]) -> Lattice {
  var least = cards.first() else [0; 4], most = copy least
  for card in cards {
    for slot in 0..4 {
      (least[slot], most[slot]) = (min(least[slot], card[slot]), max(most[slot], card[slot]))
    }
  }

  var scale = 1 << 32
  loop {
    var sides = [0; 3]
    for slot in 0..3 {
      sides[slot] = ((Int(most[slot] - least[slot]) * scale) >> 32) + 1
    }

    size = i128(sides[0]) * sides[1] * sides[2]
    if size <= 1 + cards.size / cards_per_cube {
      return Lattice { least, scale, sides, size: Int(size) }
    }

    scale = scale * 15 / 16
  }
}

inline fn Lattice.cube_of(self, card: Weights) -> Int {
  var cube = 0
  for slot in 0..3 {
    cube = cube * @sides[slot] + ((Int(card[slot] - @least[slot]) * @scale) >> 32)
  }

  cube
}
