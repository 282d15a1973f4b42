// The command line. The comments on Options are the text of --help.
import cli
import ./film { FrameRate, Slowdown, Timing }
import ./framing { Pixels, Spot, View }
import ./surface { Slope }
import ./world { Drying, Mist }

// Gathers mist into drops on each surface, and compares how much water reaches the gutter.
pub data Options {
  designs: DesignFiles,
  out: cli.File,          // where to make a folder for each surface
  seconds: Seconds = 20,  // how long the mist blows
  mist: Mist = 80,        // nanoliters a second, toward each square millimeter
  drying: Drying = 6,     // nanoliters a second, from each millimeter of a drop's radius
  slope: Slope?,          // degrees from level, in place of each design's own
  seed: Int = 1,          // another seed gives other mist, and other flaws
  seeds: SeedCount = 1,   // compare the means of this many seeds, from --seed up
  fps: FrameRate = 30,    // frames for each second
  pixels: Pixels = 800,   // the longer side of a frame
  skip: Size = 0,         // seconds to wait before the first frame
  view: View?,            // film a close-up of this many millimeters, such as 16x9
  at: Spot?,              // the view's center, in millimeters from the top left, such as 24,10.5
  follow: Bool,           // move the view with the largest drop that's collected
  slow: Slowdown?,        // take this many times as many frames
  no_frames: Bool,        // write only the yield tables
}
  where skip < seconds, "--skip has to be less than --seconds",
    seed <= Int.max_value() - (seeds - 1), "--seeds would run past the largest seed",
    not follow or at is none, "--at can't be used with --follow",
    at is none or view is not none, "--at needs --view",
    not follow or view is not none, "--follow needs --view",
    (seconds - skip) * fps * (slow else 1) <= most_frames, "--slow would take over 999,999 frames"

pub Options is cli.Cli {
  designs as "DESIGN", out as "-o --out FOLDER", view as "--view WxH", at as "--at X,Y"
}

pub type DesignFiles = List<cli.File> where it.size > 0
pub type Seconds = Int where 1 <= it <= 3600
pub type SeedCount = Int where 1 <= it <= 1000

// A frame's name has six digits.
const most_frames = 999_999

pub fn Options.timing(self) -> Timing {
  Timing { seconds: @seconds, skip: @skip, fps: @fps, slow: @slow }
}
