// Where the model has to choose between left and right, the seed's hand chooses. Each hand's
// choices are the mirror image of the other's, so that neither side gains over many seeds.
import splitmix

// A hand counts from its own edge of the surface. `sign` turns a step away from that edge into a
// step to the right.
pub table Hand | sign: Int {
  left         | 1
  right        | -1
}

// Seeds 1 and 2 have one hand each, as do 3 and 4, and so on, so any run of seeds is balanced.
// Which has which is scrambled, or the odd seeds would all be alike. Seed 1's is the left, and the
// yields that the owner already has depend on that.
pub fn Hand.of(seed: Int) -> Hand {
  index = u64.wrap(seed) -% 1
  if splitmix.mix(index / 2) % 2 == index % 2 { :left } else { :right }
}

// Returns a position across `width` whole units, as it's counted from this hand's edge.
pub fn Hand.from_edge(self, position: Int, width: Size) -> Int {
  if self == :left { position } else { width - 1 - position }
}

// Returns the hand that lays out a pattern, which repeats from the left edge. It can only start
// from the right edge instead if it fits the width exactly, and otherwise it has no mirror image.
pub fn Hand.for_pattern(self, pitch: Int, width: Size) -> Hand {
  if width % pitch == 0 { self } else { :left }
}

// A band, such as a thread, a line or the gap between two stripes, is drawn with its middle between
// two cells. If its width in cells is odd, its sides then split cells, so it's moved by half a cell
// to keep its width. Returns how many half cells that is, to the right. The cells and the pictures
// both go by this.
pub fn Hand.band_shift(self, width: Int) -> Int { @sign * width.floor_mod(2) }

// A level band is its own mirror image, so it's moved down for either hand.
pub fn level_band_shift(width: Int) -> Int { width.floor_mod(2) }

// An edge that slants splits only a cell here and there, so it's moved by just a hair. That's
// enough to decide for a cell whose center is on the edge, as a whole band's shift does.
pub const hair = 1e-9

pub fn Hand.hair_shift(self) -> F64 { F64(@sign) * hair }
