// Chooses the sidings for one pass. The planner works backward from the sorted train, so cars are
// counted here by their rank in delivery order.
//
// A block is a run of ranks that has to be in order once this pass is over. Cutting it into pieces
// on successive sidings sees to that, so long as each piece is in order before the pass. So the
// pieces are the blocks of the pass before. One that lies within a single stretch is in order when
// the train arrives, and needs no earlier pass.
import ./passes { Pass }
import ./tracks { SidingId, siding_count }

// The siding for each car, by its rank. A Pass goes by the cars' places in the train instead.
pub data RankedPass { sidings: List<SidingId> }

// `ranks` has the rank of each car, from the train's tail to its engine.
pub fn RankedPass.by_place(self, ranks: [Size]) -> Pass { ranks.map(rank => @sidings[rank]) }

pub data Block { from: Size, to: Size }

// How much a cut is marked down for the stretches in a piece, for the length of a piece that isn't
// in order yet, for using up a siding's room, and for each piece that it makes.
pub data Weights { stretches: F64, length: F64, crowding: F64, pieces: F64 = 0.0 }

// `stretch_of` has the number of each rank's stretch.
pub fn Block.stretch_count(self, stretch_of: [Int]) -> Int {
  if @from == @to { 0 } else { stretch_of[@to - 1] - stretch_of[@from] + 1 }
}

// Returns the pass, and the pieces that the blocks were cut into. There must be room for every car.
pub fn cut_blocks(
  blocks: [Block],
  stretch_of: [Int],
  take rooms: List<Size>,
  weights: Weights,
) -> (RankedPass, List<Block>) {
  var sidings = List<SidingId>.filled(stretch_of.size, 0), pieces = List<Block>()

  // The most jumbled blocks choose first. Those that are in order can be cut anywhere, and so fill
  // whatever room is left.
  for block in blocks.sorted_by(block => -block.stretch_count(stretch_of)) {
    for siding, piece in cheapest_cut(block, stretch_of, rooms, weights) {
      if piece.from == piece.to { continue }
      sidings[piece.from..piece.to].fill(siding)
      rooms[siding] -= piece.to - piece.from
      pieces.push(piece)
    }
  }

  (RankedPass { sidings }, pieces)
}

// The best way found to place a block's first few cars, with a piece for each siding so far.
data Cut { cost: F64, pieces: List<Block> }

// One piece for each siding, which may be empty.
fn cheapest_cut(block: Block, stretch_of: [Int], rooms: [Size], weights: Weights) -> List<Block> {
  size = block.to - block.from

  // The cut at index n places n cars.
  var cuts = List<Cut?>.filled(size + 1, none)
  cuts[0] = Cut { cost: 0.0, pieces: [] }
  for siding in 0..siding_count {
    cuts = List.filled_by(size + 1, placed => {
      var best: (F64, Block)? = none
      for earlier in max(placed - rooms[siding], 0)..=placed {
        start = cuts[earlier] else continue
        piece = Block { from: block.from + earlier, to: block.from + placed }
        cost = start.cost + piece.cost(stretch_of, rooms[siding], weights)
        if best is none or (best is some((least, _)) and cost < least) { best = (cost, piece) }
      }

      (cost, piece) = try best
      start = try cuts[piece.from - block.from]
      some(Cut { cost, pieces: start.pieces + [piece] })
    })
  }

  whole = cuts[size] else panic("the sidings have room for every car")
  whole.pieces
}

// Both squares are least when their totals are shared out evenly.
fn Block.cost(self, stretch_of: [Int], room: Int, weights: Weights) -> F64 {
  if @from == @to { return 0.0 }
  (size, stretches) = (F64(@to - @from), F64(@stretch_count(stretch_of)))
  placing = weights.pieces + weights.crowding * size * size / F64(room)
  if stretches == 1.0 { return placing }
  placing + weights.stretches * stretches * stretches + weights.length * size
}
