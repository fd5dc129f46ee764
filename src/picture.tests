import ./plain
import ./samples { Sampler }
import ./script
import ./show { Show }

fn balls_in(canvas: Canvas) -> List<Color> {
  cells = canvas.rows.flat_map(row => copy row)
  cells
    .filter_map(cell => if cell is :ball(color) { color } else { none })
    .sorted_by(color => Int(color))
}

test "the workings show every ball once, and the audience only those of a lifted or glass cup" {
  has_glass = each(false, true)
  for seed in 0..120 {
    trick = Sampler(seed, has_glass).trick(6)
    performance = Show.of(trick) catch _ { continue }
    performance.each_tick((_, now, _) => {
      expect balls_in(panel(now, :workings))
        == plain.balls_of(trick.setup).sorted_by(color => Int(color))
      exposed = now.balls.filter(
        ball => now.glass == ball.place
          or [now.arms.near, now.arms.far].any(
            arm => arm.motion is :raise | :show and ball.place == :on_spot(arm.column)
          )
      )
      expect balls_in(panel(now, :audience))
        == exposed.map(ball => ball.color).sorted_by(color => Int(color))
    })
  }
}

test "above the table, the audience's side draws a lone glass cup just as the workings' side does" {
  // The near arm tows it from the first spot, and the far arm from the last.
  (from, balls) = (each(1, 3), each("empty", "red blue green"))
  head = "table solid solid solid\nturntable empty empty empty\ncup {from} glass {balls}"
  performance = Show.of(script.parse("{head}\nslide {from} 2\nlift 2 {balls}\ntap 2"))
  performance.each_tick((_, now, _) => {
    expect panel(now, :audience).rows[title_row + 1..shaft_row]
      == panel(now, :workings).rows[title_row + 1..shaft_row]
  })
}

test "a ball is painted only when that's asked for" {
  now = Stage.new(script.parse("table trap trap\nturntable red empty\ncup 1 empty\ntap 1").setup)
  expect draw(now, true).contains("(\u{1b}[1;31mR\u{1b}[0m)")
  expect draw(now, false).contains("(R)")
}
