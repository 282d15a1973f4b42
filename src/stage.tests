import shading { vec2 }
import ./helpers { Sample, Take, misted_for }
import ./leaving { Course }
import ./stroke
import ./world { Mist }

test "every cell that the water feels as wet is at least that wet in the picture" (seed: Int) {
  set_time_limit(120s)
  shot = misted_for(500, "size 8 10\nrepel all", mist: 200, seed: seed)
  strokes = shot.scene().strokes
  var felt = 0, only_pictured = 0
  for row in 0..100 {
    y = F32(row * 100 + 50)
    in_row = strokes.filter(each => each.bounds().0.y <= y <= each.bounds().1.y)
    for column in 0..80 {
      pictured = stroke.wetness_at(in_row, vec2(F32(column) + 0.5, F32(row) + 0.5) * 100.0, 0.01)
      wetness = F32(shot.state.trails.wetness(column, row)) / 100.0

      // A center that's just on a drop's rim is pictured as half wet.
      expect pictured >= wetness - 1e-6 or is_on_a_rim(strokes, column, row)
      if wetness > 0.0 { felt += 1 } else if pictured > 0.01 { only_pictured += 1 }
    }
  }

  // The picture fills in the notches between one tick's circle and the next.
  expect felt > 1000 and only_pictured < felt / 20
}

fn is_on_a_rim(strokes: [Stroke], column: Int, row: Int) -> Bool {
  center = vec2(F32(column) + 0.5, F32(row) + 0.5) * 100.0
  strokes.any(each => ((center - each.to.center).length() - each.to.radius).abs() < 0.01)
}

// Runs a drop off a surface, and returns its figure in each tick from the one where it's counted.
fn exit_of(design: Str, x: Int) -> List<Figure> {
  var shot = Take(design), figures = List<Figure>()
  shot.put(Drop(x, 4000, 9000))
  for _ in 0..600 {
    shot.run(1)
    figure = shot.scene().figures.first_where(each => each.id == 1) else return figures
    expect (figure.course is not none) == (shot.state.collected + shot.state.lost > 0)
    if figure.course is not none { figures.push(figure) }
  }

  panic("it should be gone by now")
}

test "a drop that leaves by the bottom falls on, all inside the gutter or all outside it" {
  (gutter, course) = each(("0 11", Course.into_gutter), ("11 20", Course.past_gutter))
  figures = exit_of("size 20 40\ngutter {gutter}\nrepel all\nplain rect 8.5 0 3 40", 10_000)
  expect figures.size > 5 and figures.all(each => each.course == course)
  for at in 1..figures.size {
    expect 0.0 < figures[at].lens.center.y - figures[at - 1].lens.center.y < figures[at].lens.radius
  }

  last = figures[figures.size - 1].lens
  expect last.bounds().0.y >= 45_000.0 and last.center.x + last.radius <= 11_000.0
}

test "a drop that leaves by a side carries on until it's out of sight" {
  (line, x, course) =
    each(("3 2 -9 14", 3000, Course.over_left), ("17 2 29 14", 17_000, Course.over_right))
  figures = exit_of("size 20 40\nrepel all\nplain line {line} 3", x)
  expect figures.size > 3 and figures.all(each => each.course == course)
  (low, high) = figures[figures.size - 1].lens.bounds()
  expect high.x <= 0.0 or low.x >= 20_000.0
}

test "in any weather, no two drops in a scene touch, and none flickers or shows twice" (
  sample: Sample,
  mist: Mist,
  seed: Int,
) {
  var shot = Take(sample.design, mist, seed: seed), shown = Set<Int>(), ever = Set<Int>()
  for _ in 0..150 {
    shot.run(1)
    figures = shot.scene().figures
    now = Set.of(figures.map(each => each.id))
    expect now.size == figures.size and now.all(id => shown.has(id) or not ever.has(id))

    // The world's own drops are apart, and each is shown unless it's a speck beneath a leaver.
    for leaver in figures.filter(each => each.course is not none) {
      expect figures.count(
        each => (each.lens.center - leaver.lens.center).length()
          < each.lens.radius + leaver.lens.radius
      ) == 1
    }

    for each in shot.state.drops {
      if now.has(each.id) { continue }
      expect not ever.has(each.id) and shot.stage.leavers.any(leaver => leaver.drop.touches(each))
    }

    ever.add_all(now)
    shown = now
  }
}
