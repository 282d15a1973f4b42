import shading { gray, smoothstep, vec2 }
import ./design_file
import ./helpers { surface_of }
import ./surface { Design, Mesh }

test "threads are drawn just where they catch water" {
  weave = "mesh {each("1", "1.1")} {each("0.1", "0.4", "0.5")}"
  surface = surface_of("size 3 3\n{weave}", seed: each(1, 2))
  backdrop = Backdrop(surface)
  for row in 0..30 {
    for column in 0..30 {
      color = backdrop.over(gray(1.0), vec2(F32(column * 100 + 50), F32(row * 100 + 50)), 10.0)
      expect (color == gray(1.0)) == (surface.material(column, row) == :hole)
    }
  }
}

test "a patch that attracts is blue, and one that repels is brown" {
  surface = surface_of("size 3 1\nattract rect 0 0 1 1\nrepel rect 2 0 1 1")
  backdrop = Backdrop(surface)
  colors = [500, 1500, 2500].map(x => backdrop.over(gray(0.5), vec2(F32(x), 500.0), 10.0))
  expect colors[0].b > colors[0].r and colors[1] == gray(0.5) and colors[2].r > colors[2].b
}

test "no plain line shows between a patch that attracts and one that repels" {
  surface = surface_of("size 2 1\nrepel all\nattract rect 0 0 1 1")
  backdrop = Backdrop(surface)
  reds = [990, 1000, 1010].map(x => backdrop.over(gray(1.0), vec2(F32(x), 500.0), 10.0).r)
  expect reds[0] < reds[1] < reds[2]
}

// Returns how green a thread's axis is every 10 micrometers, from one crossing to the next.
fn along_thread(mesh: Mesh, is_upright: Bool, index: Int, threads: Threads) -> List<F32> {
  surface = Surface(Design { ..design_file.parse("size 8 8"), mesh })
  backdrop = Backdrop(surface)
  first_axis = mesh.thread % 2 * 50
  List.filled_by(10 * mesh.pitch + 1, at => {
    (across, along) = (F32(first_axis + 100 * index * mesh.pitch), F32(first_axis + 10 * at))
    (x, y) = if is_upright { (across, along) } else { (along, across) }
    backdrop.over(gray(1.0), vec2(x, y), 5.0, threads).g
  })
}

test "a thread is shaded smoothly from over to under, with no seam halfway between crossings" {
  mesh = each(Mesh { pitch: 20, thread: 5 }, Mesh { pitch: 30, thread: 2 })
  (is_upright, index) = (each(true, false), each(1, 2))
  levels = along_thread(mesh, is_upright, index, each(Threads.all))

  // This is the stretch between two crossings, which no other thread covers.
  clear = levels[5 * mesh.thread + 1..10 * mesh.pitch - 5 * mesh.thread]
  starts_over = is_upright == (index == 1)
  fading = if starts_over { copy clear } else { clear.reversed() }
  for at in 1..fading.size { expect 0.0 < fading[at - 1] - fading[at] < 0.001 }
  expect fading[0] - fading[fading.size - 1] > 0.05
}

type ThreadWidth = Int where 1 <= it <= 30
type HoleWidth = Int where 1 <= it <= 60
type PixelWidth = Int where 2 <= it <= 200  // In hundredths of a millimeter.
type Offset = Int where 0 <= it < 1000      // In micrometers.

table Pattern | line: Str {
  bare        | ""
  coated      | "attract all"
  half        | "repel rect 0 0 10 20"
  striped     | "attract stripes 0.7 0.3"
}

// Returns the mean color of a square, weighted toward its middle. Spots run from -1 to 1 each way.
fn blurred(spots: [(F32, F32)], color: fn(F32, F32) -> Rgb) -> Rgb {
  var total = shading.black, weights: F32 = 0.0
  for (x, y) in spots {
    weight = smoothstep(1.0, 0.0, x.abs()) * smoothstep(1.0, 0.0, y.abs())
    total += color(x, y) * weight
    weights += weight
  }

  total / weights
}

fn part_way(step: Int, steps: Int) -> F32 { F32(2 * (step % steps) + 1) / F32(steps) - 1.0 }

// A false band, or a wrong level, is what's left of a difference when both pictures are blurred.
test "at any scale, any part of any weave looks like its larger picture scaled down" (
  thread: ThreadWidth,
  hole: HoleWidth,
  width: PixelWidth,
  offset: (Offset, Offset),
  pattern: Pattern,
  threads: Threads,
  is_second_seed: Bool,
) {
  set_time_limit(120s)
  patched = design_file.parse("size 20 20\n{pattern.line}")
  design = Design { ..patched, mesh: Mesh { pitch: thread + hole, thread } }
  surface = Surface(design, seed: if is_second_seed { 2 } else { 1 })
  (backdrop, pixel) = (Backdrop(surface), F32(10 * width))

  // The square is 8 pixels wide, against a bright sky. The larger picture's samples each have a
  // column and a row to themselves, so that they can't fall in step with the threads.
  (x, y, reach) = (F32(9500 + offset.0), F32(9500 + offset.1), 4.0 * pixel)
  small = blurred(
    List.filled_by(64, at => (part_way(at, 8), part_way(at / 8, 8))),
    (right, down) => {
      backdrop.over(gray(0.8), vec2(x + reach * right, y + reach * down), pixel, threads)
    },
  )
  spots = List.filled_by(17_711, at => (part_way(at, 17_711), part_way(10_946 * at, 17_711)))
  large = blurred(spots, (right, down) => {
    backdrop.over(gray(0.8), vec2(x + reach * right, y + reach * down), 1.0, threads)
  })

  // Over so few pixels, it matters where they fall on a wider thread's sheen. Stripes that are in
  // step with the threads may coat more or less of them than their share. Wet threads are brighter.
  is_fine = 100.0 * F32(thread) < 2.0 * pixel and pattern != :striped
  gap = 255.0 * ((small.r + small.g + small.b) - (large.r + large.g + large.b)).abs() / 3.0
  expect gap < (if is_fine { 5.0 } else { 8.0 }) * (if threads == :wet { 1.2 } else { 1.0 })
}

test "threads that are too fine to see dim the landscape evenly" (
  thread: ThreadWidth,
  hole: HoleWidth,
  offset: (Offset, Offset),
) {
  mesh = Mesh { pitch: thread + hole, thread }
  surface = Surface(Design { ..design_file.parse("size 20 20"), mesh })
  (backdrop, pixel) = (Backdrop(surface), F32(mesh.pitch * each(50, 93, 400)))
  (x, y) = (F32(10 * offset.0), F32(10 * offset.1))
  expect backdrop.over(gray(0.8), vec2(x, y), pixel)
    == backdrop.over(gray(0.8), vec2(0.0, 0.0), pixel)
}
