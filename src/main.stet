// cups [--pictures] [SCRIPT]
//
// Reads the script of a cups-and-balls trick, works out how the machine performs it, and prints
// what the audience sees beside what happens below the table.
import cli
import io
import system
import ./score
import ./script
import ./show { Show }
import ./storyboard

// Stages a cups-and-balls trick on a simulated machine. With no SCRIPT, it reads standard input.
data Options {
  script: cli.File?,
  pictures: Bool,  // draw each tick, in place of the score
}

Options is cli.Cli { script as "SCRIPT" }

fn read_script(file: cli.File?) -> List<u8> { io.reader_or_stdin(file?.path()).read_all() }

fn print_show(performance: Show, options: Options) {
  in_color = Terminal.is_terminal(:output)
  io.with_stdout(add => {
    if options.pictures {
      storyboard.each_frame(performance, in_color, frame => add("{frame}\n"))
    } else {
      score.write(performance, add)
      add("\n")
    }

    add(score.summary(performance))
  })
}

fn main() -> u8 {
  options = cli.read<Options>("cups") catch e { return cli.report(e) }
  source = read_script(options.script) catch e { return io.report(2, "cups: {e}") }

  // A byte that isn't UTF-8 is harmless in a comment, and anywhere else it makes an unknown word.
  performance = Show.of(script.parse(source.utf8_lossy())) catch mistake {
    return io.report(1, "cups: line {mistake.line}: {system.unquoted_line(mistake.reason)}")
  }

  print_show(performance, options) catch e {
    return io.report(3, "cups: the output is incomplete: {e}")
  }

  0
}
