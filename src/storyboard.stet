// Turns a show into pictures, one for each tick.
import ./picture
import ./score
import ./show { Show }
import ./stage { Stage }

// Calls `visit` with the opening picture and then each tick's, under a line that says where the
// show has got to.
pub fn each_picture<E>(performance: Show, in_color: Bool, visit: fn(Str) fails E) {
  visit("tick 0\n{picture.draw(Stage.new(performance.trick.setup), in_color)}")
  var caption = ""
  performance.each_tick((tick, now, begun) => {
    if begun is some(timing) { caption = " -- {score.caption(timing)}" }
    visit("tick {tick}{caption}\n{picture.draw(now, in_color)}")
  })
}
