// Turns a run into frames: when each is taken, and what it shows.
import ./camera { Camera }
import ./image { Image }
import ./motion { Motion }
import ./scene { Scene }
import ./stage { Stage }
import ./tracking { Track, settling_ticks }
import ./world { World, ticks_per_second }

pub type FrameRate = Int where 1 <= it <= ticks_per_second
pub type Slowdown = Int where 2 <= it <= 32

// `seconds` and `skip` count the mist's time, however slow the film is.
pub data Timing { seconds: Size, skip: Size, fps: FrameRate, slow: Slowdown? }

// Returns how many frames are taken in each second of mist.
fn Timing.rate(self) -> Int { @fps * (@slow else 1) }

pub fn Timing.last_tick(self) -> Int { @seconds * ticks_per_second }
pub fn Timing.skipped_ticks(self) -> Int { @skip * ticks_per_second }

// Returns how many frames should have been taken after this many ticks.
pub fn Timing.frames_due(self, ticks: Int) -> Int {
  // Frame k is due once k / (fps * slow) seconds have passed since the skip.
  claim every k: Int {
    if k >= 1 {
      (k <= result) == (60 * k <= (ticks - 60 * @skip) * (@fps * (@slow else 1)))
    }
  }

  max(ticks - @skipped_ticks(), 0) * @rate() / ticks_per_second
}

// Returns how much of a tick has passed at one of its frames, as so many parts of `rate()`.
fn Timing.parts_passed(self, tick: Int, frame: Int) -> Int {
  // The frame shows just its own moment, which is in the tick when it fell due.
  spec rate = @fps * (@slow else 1)
  claim (tick - 1 - 60 * @skip) * rate + result == 60 * frame
  claim if @frames_due(tick - 1) < frame <= @frames_due(tick) { 0 < result <= rate }

  frame * ticks_per_second - (tick - 1 - @skipped_ticks()) * @rate()
}

pub type Film {
  timing: Timing,
  camera: Camera,
  follows: Bool,
  track: Track? = none,
  stage: Stage = Stage(),
  motion: Motion? = none,  // That of the latest tick, in a slow film.
}

// `state` is the world before its first tick.
pub fn Film.new(timing: Timing, take camera: Camera, state: World, follows: Bool) -> Film {
  var film = Film { timing, camera, follows }
  film.watch(state)
  film
}

// This has to be called after every tick.
pub fn Film.watch(edit self, state: World) {
  @stage.watch(state)

  // The camera starts early, so that it's already moving with a drop that's running in frame 1.
  if @follows and state.ticks == max(@timing.skipped_ticks() - settling_ticks, 0) {
    @track =
      Track.scout(state, @stage, @camera.framing, @timing.skipped_ticks(), @timing.last_tick())
  }

  if @timing.slow is none or state.ticks < @timing.skipped_ticks() { return }
  now = @stage.scene(state)
  before = if @motion is some(latest) { latest.at(1.0) } else { now }
  @motion = Motion(before, now, state.mergers)
}

// Returns one of the frames that fell due in the latest tick.
pub fn Film.frame(edit self, state: World, number: Int) -> Image {
  parts = @timing.rate()
  passed = if @timing.slow is none { parts } else { @timing.parts_passed(state.ticks, number) }
  scene: Scene = if @motion is some(latest) {
    latest.at(F32(passed) / F32(parts))
  } else {
    @stage.scene(state)
  }

  if @track is some(track) {
    @camera.aim(track.aim(@camera.framing, scene, state.ticks, passed, parts))
  }

  @camera.shoot(scene)
}
