// Which coating is pictured at each point. It goes by the shapes that were drawn, and not by the
// surface's cells, so that edges are smooth however close the camera is.
import parallel
import ./hand { Hand }
import ./surface { Design, Material, Patch, cell_size }

const block_side = 10  // In cells.

// What has to be looked at in one square of the surface.
type Block {
  edges: List<Patch>,  // Those whose edges may come into it, from the top one down.
  beneath: Material,
}

pub type Coatings { hand: Hand, columns: Int, blocks: List<Block> }

pub fn Coatings.new(design: Design, hand: Hand) -> Coatings {
  (columns, rows) = (design.width.ceil_div(block_side), design.height.ceil_div(block_side))
  blocks =
    parallel.filled_by(columns * rows, at => block_at(design, hand, at % columns, at / columns))
  Coatings { hand, columns, blocks }
}

fn block_at(design: Design, hand: Hand, column: Int, row: Int) -> Block {
  // This reaches a pixel's samples, when its center is in a corner of the block.
  reach = 0.71 * F64(block_side + 1)
  (x, y) = (column * block_side + block_side / 2, row * block_side + block_side / 2)
  var edges = List<Patch>()
  for patch in reverse design.patches {
    distance = patch.shape.distance(F64(x), F64(y), hand)
    if distance < -reach { return Block { edges, beneath: patch.coating } }
    if distance <= reach {
      edges.push(Patch { ..patch, shape: patch.shape.around(x, y, block_side) })
    }
  }

  Block { edges, beneath: :plain }
}

// How much of a pixel attracts water, and how much repels it, from 0 to 1.
pub data Cover { attract: F32 = 0.0, repel: F32 = 0.0 }

fn Cover.add(edit self, coating: Material, share: F32) {
  if coating == :attract { @attract += share }
  if coating == :repel { @repel += share }
}

// These lengths are in micrometers. The surface's edges go on forever.
pub fn Coatings.at(self, design: Design, x: F32, y: F32, pixel: F32) -> Cover {
  in_cells = 1.0 / F64(cell_size)
  side = min(F64(pixel) * in_cells, 1.0)
  across = (F64(x) * in_cells).clamp(side / 2.0, F64(design.width) - side / 2.0)
  down = (F64(y) * in_cells).clamp(side / 2.0, F64(design.height) - side / 2.0)
  column = across.to_int_clamped(0, design.width - 1) / block_side
  row = down.to_int_clamped(0, design.height - 1) / block_side
  block = @blocks[row * @columns + column]
  var cover = Cover {}
  if block.coating_around(across, down, 0.71 * side, @hand) is some(coating) {
    cover.add(coating, 1.0)
    return cover
  }

  // Blending each patch by its distance would leave a seam where two of them meet.
  for sample in 0..8 {
    (right, lower) = ((F64(sample) - 3.5) / 8.0, (F64(sample * 3 % 8) - 3.5) / 8.0)
    coating = block.coating_around(across + right * side, down + lower * side, 0.0, @hand)
    cover.add(coating else panic("no edge is nearer than 0"), 1.0 / 8.0)
  }

  cover
}

// `at` looks no further than one cell, and this looks all over a pixel that's wider. It takes a
// sample in each of the pixel's columns and rows of cells, which Fibonacci numbers spread evenly.
pub fn Coatings.mean_over(self, design: Design, x: F32, y: F32, pixel: F32) -> Cover {
  var cover = Cover {}
  if design.patches.is_empty() { return cover }
  var stride = 1, count = 1
  while F32(count * cell_size) < pixel { (stride, count) = (count, stride + count) }
  (step, first) = (pixel / F32(count), (1.0 - F32(count)) / 2.0)
  for at in 0..count {
    (across, down) = (first + F32(at), first + F32(at * stride % count))
    sample = @at(design, x + across * step, y + down * step, step)
    cover.add(:attract, sample.attract / F32(count))
    cover.add(:repel, sample.repel / F32(count))
  }

  cover
}

// Returns the coating of a circle, or none if an edge may cross it.
fn Block.coating_around(self, x: F64, y: F64, radius: F64, hand: Hand) -> Material? {
  for patch in @edges {
    distance = patch.shape.distance(x, y, hand)
    if distance <= -radius { return patch.coating }
    if distance < radius { return none }
  }

  @beneath
}
