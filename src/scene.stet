// All that a camera can see at one moment, wherever it's aimed.
import ./lens { Lens }
import ./stroke { Stroke }

// A drop, as it's to be drawn.
pub data Figure { id: Int, lens: Lens, is_running: Bool }

pub data Scene {
  figures: List<Figure>,
  strokes: List<Stroke>,  // The newest is first.
  haze: F32,              // How far a pane has misted over, from 0 to 1.
  collected: F32,
}
