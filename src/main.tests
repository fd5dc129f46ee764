// These tests run the real main on a simulated machine.
import tasks
import server/scenarios { CommandResult, run_command, start_command }
import ./plain_score

const vanish_bytes: [u8] = embed "../tricks/vanish.cups"
const fair_bytes: [u8] = embed "../tricks/fair.cups"
const vanish_score: [u8] = embed "../test/vanish.score"
const vanish_picture: [u8] = embed "../test/vanish.picture"
const loose_returns_score: [u8] = embed "../test/loose_returns.score"
const lifts = embed "../test/lift/"
const crossings = embed "../test/crossing/"
const resets = embed "../test/reset/"
const glasses = embed "../test/glass/"

fn with_tool(scene: fn()) {
  scenarios.run(
    main,
    autostart: false,
    files: [("vanish", vanish_bytes.utf8_lossy()), ("fair", fair_bytes.utf8_lossy())],
    scene,
  )
}

type Folder = [(Str, [u8])]

fn file_in(folder: Folder, name: Str) -> Text {
  (folder.first_where(file => file.0 == name) else panic("no such file")).1.utf8_lossy()
}

// Expects the script NAME.cups to print NAME.score.
fn expect_score(folder: Folder, name: Str) {
  with_tool(() => {
    expect run_command("", input: file_in(folder, "{name}.cups"))
      == CommandResult { stdout: file_in(folder, "{name}.score") }
  })
}

// The score.

test "it prints the score of a file, or of standard input" with scenarios {
  with_tool(() => {
    expected = CommandResult { stdout: vanish_score.utf8_lossy() }
    expect run_command("vanish") == expected
    expect run_command("", input: vanish_bytes.utf8_lossy()) == expected
  })
}

test "the score tells of waits, and of balls in tow" with scenarios {
  with_tool(() => {
    output = run_command("fair").stdout
    expect output.contains("-- line 17: lift 3 red red red (after a wait of 3 ticks)\n")
    expect output.contains(
      `  38  pull 3    pull 5    /#\  _   _   _   _  | ...  _   _   _   _   Y . . . . (. B G)  near tows RRR`
    )
  })
}

test "a score of many pages and blocks is printed whole and in order" with scenarios {
  with_tool(() => {
    input = vanish_bytes.utf8_lossy() + "lift 1 red\nswap 1 2\nlift 2 empty\n".repeat(700)
    performance = Show.of(script.parse(input))
    var expected = ""
    plain_score.write(performance, line => expected.add(line.utf8_lossy()))
    expect expected.size > 1 << 19
    expect run_command("", input)
      == CommandResult { stdout: "{expected}\n{score.summary(performance)}" }
  })
}

test "two trapdoors work at once for a lift of two cups" with scenarios {
  expect_score(lifts, "two_at_once")
}

test "a cup that crosses solid spots keeps the balls that it can" with scenarios {
  expect_score(
    crossings,
    each(
      "shuffle",
      "enough_for_both",
      "other_color",
      "lent",
      "vanished",
      "loaded",
      "first_to_leave",
    ),
  )
}

test "a reset brings the arms home and the balls back" with scenarios {
  expect_score(
    resets,
    each("honest", "one_passage", "one_turn", "loaded", "crossing", "sunk_early", "beside_glass"),
  )
}

test "the fair routine ends with a reset, which waits 25 ticks at most" {
  performance = Show.of(script.parse(fair_bytes.utf8_lossy()))
  expect performance.trick.gestures.last_items(2).map(next => next.wording())
    == ["slide 4 5", "reset"]
  expect performance.timings.last() is some(timing) and timing.wait <= 25
}

test "the score shows what's in the glass cup whenever it's on a spot" with scenarios {
  expect_score(glasses, each("shuffle", "beside", "empty"))
}

// The pictures and the film.

test "--pictures draws every tick" with scenarios {
  with_tool(() => {
    output = run_command("--pictures vanish").stdout
    expect output.count("the workings") == 18
    expect output.contains(vanish_picture.utf8_lossy())
    expect not output.contains("\u{1b}")
  })
}

test "the pictures follow a ball from its pocket to the cup that's lifted" with scenarios {
  with_tool(() => {
    expect run_command("--pictures", input: file_in(lifts, "from_pocket.cups"))
      == CommandResult { stdout: file_in(lifts, "from_pocket.pictures") }
  })
}

test "--play shows the same pictures, four to a second" with scenarios {
  with_tool(() => {
    start = Clock.monotonic()
    played = run_command("--play vanish")
    expect 18 * 250ms <= Clock.monotonic() - start < 5s
    expect played == run_command("--pictures vanish")
    expect run_command("--play --pictures vanish").exit_code == 2
  })
}

test "a reset has a caption in the pictures, and may be the whole show" with scenarios {
  with_tool(() => {
    expect run_command("--pictures", input: file_in(resets, "one_passage.cups")).stdout
      .contains("tick 16 -- line 7: reset (after a wait of 2 ticks)\n")
    expect run_command("", input: "table trap trap\nturntable red empty\ncup 1 empty\nreset").stdout
      .contains("\n1 gesture in 1 tick.\n")
  })
}

test "the pictures and the film show the audience what's in the glass cup" with scenarios {
  with_tool(() => {
    expect run_command(each("--pictures", "--play"), input: file_in(glasses, "slide.cups"))
      == CommandResult { stdout: file_in(glasses, "slide.pictures") }
  })
}

// Reading the input.

test "a long input is read in batches, whatever the length of its lines" with scenarios {
  with_tool(() => {
    padded =
      "# {"long ".repeat(20_000)}\n{vanish_bytes.utf8_lossy()}{"tap 1\r\n# ok\n".repeat(9000)}"
    expect run_command("", input: "{padded}tap 3\n{padded}") == CommandResult {
      exit_code: 1,
      stderr: "cups: line 18012: a spot is a number from 1 to 2, not `3`\n",
    }

    expect run_command("", input: "{padded}lift 2 blue").stderr
      .starts_with("cups: line 18012: this needs")
  })
}

const one_cup = "table trap trap\nturntable empty empty\ncup 1 red\n"

test "a line that a carriage return splits is refused, even in a comment" with scenarios {
  (input, line) = each(
    ("{one_cup}tap 1 # note\rlift 1 empty\n", 4),
    ("table trap trap\rturntable empty empty\rcup 1 red\rtap 1\r", 1),
  )

  reason = "a carriage return splits this line; end each line with a line feed"
  with_tool(() => {
    expect run_command("", input)
      == CommandResult { exit_code: 1, stderr: "cups: line {line}: {reason}\n" }
  })
}

test "a carriage return at either end of a line is harmless" with scenarios {
  head = "table trap trap\r\nturntable empty empty # two\r\r\ncup 1 red\n"
  with_tool(() => {
    expect run_command("", input: "{head}\rtap 1 # note\r \nlift 1 empty\r")
      == CommandResult { stdout: loose_returns_score.utf8_lossy() }
  })
}

test "routines that were saved with a byte order mark can be joined" with scenarios {
  routines =
    "\u{feff}# Første nummer\r\ntap 1\r\nlift 1 empty\r\nreset\r\n\u{feff}lift 1 red\nreset\n"
  with_tool(() => {
    expect run_command("", input: "\u{feff}{one_cup}{routines}")
      == CommandResult { stdout: file_in(resets, "joined.score") }
  })
}

test "a malformed line's first character outside ASCII is named" with scenarios {
  not_a_gesture = "a gesture is `lift`, `slide`, `swap`, `tap` or `reset`, not"
  (line, reason, code) = each(
    ("lift 1 red\u{a0}", "a ball is red, blue, green or yellow, not `red\u{a0}`", "00A0"),
    ("lift 1\u{a0}red", "expected a spot, and then colors or `empty`", "00A0"),
    ("\u{feff}tap\u{200b} 1\u{a0}# æske", "{not_a_gesture} `tap\u{200b}`", "200B"),
    ("reset\u{feff}lift 1 red", "{not_a_gesture} `reset\u{feff}lift`", "FEFF"),
  )

  with_tool(() => {
    expect run_command("", input: "{one_cup}{line}\n")
      == CommandResult { exit_code: 1, stderr: "cups: line 4: {reason} (the line has U+{code})\n" }
  })
}

test "a damaged script is staged or refused, without a panic" (position: u16, new_byte: u8?) {
  var input = copy fair_bytes
  index = Int(position) % input.size
  if new_byte is some(byte) { input[index] = byte } else { input.truncate(index) }
  _ = tasks.isolated(limits: tasks.Limits { cpu: :total(5s), memory: 1 << 28 }, () => {
    performance = Show.of(script.parse(input.utf8_lossy())) catch _ { return 0 }
    performance.tape.size()
  })
}

// Scripts that are refused.

test "a script that can't be performed prints no part of a show" with scenarios {
  with_tool(() => {
    expect run_command("", input: vanish_bytes.utf8_lossy() + "lift 2 blue") == CommandResult {
      exit_code: 1,
      stderr: "cups: line 11: this needs 1 blue ball, but the machine has 0\n",
    }

    expect run_command("", input: "")
      == CommandResult { exit_code: 1, stderr: "cups: line 1: expected a `table` line\n" }
    expect not run_command("", input: "table trap \u{1b}[2J").stderr.contains("\u{1b}")
  })
}

test "a reset is malformed unless the cups are back" with scenarios {
  with_tool(() => {
    head = "table trap trap trap trap\nturntable empty empty empty empty\ncup 2 empty\ncup 1 red"
    expect run_command("", input: "{head}\nslide 2 4\nslide 1 3\nreset\n")
      == CommandResult { exit_code: 1, stderr: "cups: line 7: a reset needs a cup on spot 1\n" }
  })
}

test "a reset is refused as a lift of its solid spots would be" with scenarios {
  with_tool(() => {
    away = "cup 2 red\nslide 2 1\nslide 1 2"
    expect run_command(
      "",
      input: "table trap solid\nturntable empty empty\n{away}\nlift 2 empty\nreset\n",
    )
      == CommandResult {
        exit_code: 1,
        stderr: "cups: line 7: spot 2 is solid, so its cup can't change from `empty`\n",
      }

    head = "table trap solid trap\nturntable empty empty empty\ncup 2 red\ncup 3 empty"
    reason = "this needs 1 red ball, but the machine has 1, with 1 stuck on solid spots for line 8"
    expect run_command("", input: "{head}\nslide 2 1\nslide 1 2\nlift 3 red\nreset\n")
      == CommandResult { exit_code: 1, stderr: "cups: line 7: {reason}\n" }
  })
}

test "a script that misuses the glass cup prints no part of a show" with scenarios {
  head = "table trap solid trap\nturntable empty empty empty"
  (lines, message) = each(
    ("cup 1 glass red\ncup 3 glass empty\ntap 1", "4: there's only one glass cup"),
    ("cup 1 glass empty\ncup 3 empty\nswap 1 3\nreset", "6: a reset needs the glass cup on spot 1"),
    (
      "cup 1 glass empty\ncup 3 empty\nswap 1 3\nslide 3 2\nreset",
      "7: a reset needs a cup on spot 3",
    ),
    ("cup 1 glass red\nlift 1 glass red", "4: a ball is red, blue, green or yellow, not `glass`"),
    (
      "cup 1 glass red\nlift 1 empty",
      "4: the glass cup on spot 1 can't hide a trapdoor, so it can't change from `red`",
    ),
    (
      "cup 1 glass red\nslide 1 2\nlift 2 empty",
      "5: the glass cup on spot 2 can't hide a trapdoor, so it can't change from `red`",
    ),
  )

  with_tool(() => {
    expect run_command("", input: "{head}\n{lines}\n")
      == CommandResult { exit_code: 1, stderr: "cups: line {message}\n" }
  })
}

test "a refusal names the load, the glass cup's balls and the stuck ones together" with scenarios {
  head = "table trap trap trap solid solid\nturntable red empty empty empty empty"
  cups = "cup 1 glass red\ncup 2 empty\ncup 3 empty"
  need = "this needs 1 red ball loaded before line 7"
  supply = "the machine has 2, with 1 in the glass cup and 1 stuck on solid spots for line 8"
  with_tool(() => {
    expect run_command("", input: "{head}\n{cups}\nslide 3 4\nslide 2 5\nlift 4 red\nlift 5 red\n")
      == CommandResult { exit_code: 1, stderr: "cups: line 9: {need}, but {supply}\n" }
  })
}

// The command line, and lost output.

test "a missing file or a wrong option exits with 2" with scenarios {
  with_tool(() => {
    expect run_command("x")
      == CommandResult { exit_code: 2, stderr: "cups: \"x\": no such file or folder\n" }
    expect run_command("--pictures --play") == CommandResult {
      exit_code: 2,
      stderr: "cups: choose either --pictures or --play (see --help)\n",
    }

    expect run_command("--louder").exit_code == 2
    expect run_command("--help").stdout.contains("usage")
  })
}

test "a reader that goes away ends the tool with 141" with scenarios {
  with_tool(() => {
    process = start_command("fair")
    process.close_output()
    expect process.wait_for_exit(1m) == 141
  })
}
