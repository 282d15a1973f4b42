// All that a camera can see at one moment, wherever it's aimed.
import ./drop { Drop }
import ./leaving { Course }
import ./lens { Lens }
import ./stroke { Stroke }

// A drop, as it's to be drawn.
pub data Figure {
  id: Int,
  lens: Lens,
  is_running: Bool,
  course: Course? = none,  // Only a drop that has left the surface has one.
}

pub fn Figure.of(drop: Drop, pull: Int, course: Course? = none) -> Figure {
  Figure { id: drop.id, lens: Lens.of(drop, pull), is_running: drop.speed > 0, course }
}

pub data Scene {
  figures: List<Figure>,
  strokes: List<Stroke>,  // The newest is first.
  haze: F32,              // How far a pane has misted over, from 0 to 1.
  collected: F32,
}
