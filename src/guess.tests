import random
import ./outline { Outline }
import ./plain
import ./planner
import ./script
import ./search { Searcher }

// Counts the full acts whose first plan never met the true one, and so had to be made again whole.
fn planned_twice(trick: Script, act_size: Size) -> Int {
  var acts = Outline.new(trick), searcher = Searcher.new(trick.setup), state = State.of(trick.setup)
  var count = 0
  while acts.next_act(trick, act_size) is some(act) {
    draft = planner.plan(trick, act, act.guess, edit searcher)
    right = planner.plan(trick, act, state, edit searcher)
    count += Int(act.size == act_size and draft.end != right.end)
    state = right.end
  }

  count
}

// After the opening, the first three cups do a long routine that never needs a yellow ball.
fn routine(opening: Str, refrain: Str = "") -> Script {
  var rng = random.new(1), text = """
    table trap trap trap trap solid
    turntable red empty red blue blue empty
    cup 1 yellow
    cup 2 yellow
    cup 3 empty
    cup 4 empty
    {opening}
    lift 1 empty and 2 empty

    """

  for _ in 0..2000 {
    var pile: List<Color> = [:red, :red, :blue, :blue]
    text.add(
      "lift {1 + rng.below(3)} {plain.words_for(plain.random_handful(edit rng, edit pile))}\n"
    )
    text.add(refrain)
  }

  script.parse(text)
}

test "no act is planned twice, however long a cup keeps a ball" {
  opening = each("swap 1 4", "lift 4 yellow yellow", "lift 4 yellow\nlift 3 yellow yellow")
  trick = routine("{opening}\nslide 4 5", each("", "slide 5 4\nslide 4 5\n"))
  expect planned_twice(trick, 500) == 0
}
