import ./plain_score
import ./samples { Sampler }
import ./script

fn expect_plain_score(performance: Show) {
  layout = Score.of(performance)
  var text = layout.headings(), page: Page? = Page {}, expected = ""
  while page is some(current) {
    text.add(layout.page_text(performance, current).utf8_lossy())
    page = current.next(performance)
  }

  plain_score.write(performance, line => expected.add(line.utf8_lossy()))
  expect text == expected
}

test "it writes the plain version's score for any machine" {
  (has_resets, has_glass) = (each(false, true), each(false, true))
  for seed in 0..400 {
    performance = Show.of(Sampler(seed, has_glass).trick(12, has_resets)) catch _ { continue }
    expect_plain_score(performance)
  }
}

const small_machine = "table trap trap\nturntable red empty\ncup 1 blue\ncup 2 empty\n"

test "a page may start at any point of a gesture, or have only the last row" {
  lifts = "lift 1 blue\n".repeat(each(0..3))
  expect_plain_score(
    Show.of(script.parse(small_machine + lifts + "tap 1\n".repeat(each(329..335))))
  )
}

test "the numbers of ticks and lines may grow by a digit" {
  routine = "lift 1 red\n\nswap 1 2\nlift 2 red blue and 1 empty\n".repeat(500)
  performance = Show.of(script.parse("{small_machine}{routine}{"\n".repeat(7000)}{routine}"))
  expect performance.tape.size() > 10_000
  expect_plain_score(performance)
}
