// Turns a run into frames: when each is taken, and what it shows.
import ./camera { Camera }
import ./image { Image }
import ./motion { Motion }
import ./scene { Scene }
import ./stage { Stage }
import ./world { World, ticks_per_second }

pub type FrameRate = Int where 1 <= it <= ticks_per_second
pub type Slowdown = Int where 2 <= it <= 32

// `skip` is in seconds.
pub data Timing { skip: Size, fps: FrameRate, slow: Slowdown? }

// Returns how many frames are taken in each second of mist.
fn Timing.rate(self) -> Int { @fps * (@slow else 1) }

pub fn Timing.skipped_ticks(self) -> Int { @skip * ticks_per_second }

// Returns how many frames should have been taken after this many ticks.
pub fn Timing.frames_due(self, ticks: Int) -> Int {
  max(ticks - @skipped_ticks(), 0) * @rate() / ticks_per_second
}

// Returns how much of a tick has passed at one of its frames, as so many parts of `rate()`.
fn Timing.parts_passed(self, tick: Int, frame: Int) -> Int {
  frame * ticks_per_second - (tick - 1 - @skipped_ticks()) * @rate()
}

pub type Film {
  timing: Timing,
  camera: Camera,
  stage: Stage = Stage(),
  motion: Motion? = none,  // That of the latest tick, in a slow film.
}

// `state` is the world before its first tick.
pub fn Film.new(timing: Timing, take camera: Camera, state: World) -> Film {
  var film = Film { timing, camera }
  film.watch(state)
  film
}

// This has to be called after every tick.
pub fn Film.watch(edit self, state: World) {
  @stage.watch(state)
  if @timing.slow is none or state.ticks < @timing.skipped_ticks() { return }
  now = @stage.scene(state)
  before = if @motion is some(latest) { latest.at(1.0) } else { now }
  @motion = Motion(before, now, state.mergers)
}

// Returns one of the frames that fell due in the latest tick.
pub fn Film.frame(edit self, state: World, number: Int) -> Image {
  scene: Scene = if @motion is some(latest) {
    latest.at(F32(@timing.parts_passed(state.ticks, number)) / F32(@timing.rate()))
  } else {
    @stage.scene(state)
  }

  @camera.shoot(state.surface, scene)
}
