import random
import ./outline { Outline }
import ./planner
import ./samples
import ./script
import ./search { Searcher }
import ./show { Show }

// Lists the full acts whose first plan never met the true one, and so had to be made again whole.
fn planned_twice(trick: Script, act_size: Size) -> List<Int> {
  var acts = Outline.new(trick), searcher = Searcher.new(trick.setup), state = State.of(trick.setup)
  var missed = List<Int>()
  while acts.next_act(trick, act_size) is some(act) {
    draft = planner.plan(trick, act, act.guess, edit searcher)
    right = planner.plan(trick, act, state, edit searcher)
    if act.size == act_size and draft.end != right.end { missed.push(act.first / act_size) }
    state = right.end
    if acts.needs_truth() { acts.learn(state) }
  }

  missed
}

// After the opening, the first three cups do a long routine that never needs both yellow balls.
fn routine(opening: Str, refrain: Str = "") -> Script {
  var rng = random.new(1), text = """
    table trap trap trap trap solid
    turntable red empty red blue blue empty
    cup 1 yellow
    cup 2 yellow
    cup 3 empty
    cup 4 empty
    {opening}
    lift 1 empty and 2 empty

    """

  for _ in 0..4000 {
    var pile: List<Color> = [:red, :red, :blue, :blue, :yellow]
    text.add(
      "lift {1 + rng.below(3)} {samples.words_for(samples.random_handful(edit rng, edit pile))}\n"
    )
    text.add(refrain)
  }

  script.parse(text)
}

test "no act is planned twice, however long a cup keeps a ball" {
  opening = each("swap 1 4", "lift 4 yellow yellow", "lift 4 yellow\nlift 3 yellow yellow")
  trick = routine("{opening}\nslide 4 5", each("", "slide 5 4\nslide 4 5\n"))
  expect planned_twice(trick, 500).is_empty()
}

test "a wrong guess at which cup gave up a ball is put right, and the show is the same" {
  // The pocket below the first cup is full, so the search takes the second cup's ball. The
  // guesses, and the plan from the first one's pockets, take the first cup's.
  trick = routine("lift 3 yellow\nswap {each(1, 2)} 4\nslide 4 5\nlift 3 empty")
  expect planned_twice(trick, 250) == [0, 1, 2, 3]
  expect Show.of(trick, 250) == Show.of(trick, trick.gestures.size)
}
