// cups [--pictures | --play] [SCRIPT]
//
// Reads the script of a cups-and-balls trick, works out how the machine performs it, and prints
// what the audience sees beside what happens below the table.
import cli
import cores
import io
import system
import tasks
import ./input
import ./score { Page, Score }
import ./script { Mistake }
import ./show { Show }
import ./spool { Spool }
import ./storyboard

const tick_time = 250ms

// Stages a cups-and-balls trick on a simulated machine. With no SCRIPT, it reads standard input.
data Options {
  script: cli.File?,
  pictures: Bool,  // draw each tick, in place of the score
  play: Bool,      // show the pictures one after another, four to a second
} where not (pictures and play), "choose either --pictures or --play"

Options is cli.Cli { script as "SCRIPT" }

// Each form of the show ends with the summary, and has one way to write that suits it.
fn print_show(performance: Show, options: Options) {
  if options.play {
    play_pictures(performance)
  } else if options.pictures {
    print_pictures(performance)
  } else {
    print_score(performance)
  }
}

// A score is made about as fast as a file can take it, so it's printed in a Spool's large blocks.
fn print_score(performance: Show) {
  layout = Score.of(performance)
  var output = Spool.new()
  output.add(layout.headings())
  if (Page {}).next(performance) is none {
    // A single page is written before another core could start.
    output.add(layout.page_text(performance, Page {}))
  } else {
    // The pages are written on all cores, and printed in order.
    first: Page? = Page {}
    (output, _) = cores.fold_stream(
      first,
      (edit page) => replace(edit page, page?.next(performance)),
      :in_order,
      output,
      page => layout.page_text(performance, page),
      (edit printing, take text) => printing.add(text),
    )
  }

  output.finish(ending: "\n{score.summary(performance)}")
}

// Pictures take far longer to draw than to print, so the ordinary buffer is enough.
fn print_pictures(performance: Show) {
  in_color = Terminal.is_terminal(:output)
  io.with_stdout(add => {
    storyboard.each_picture(performance, in_color, picture => add("{picture}\n"))
    add(score.summary(performance))
  })
}

// Each picture has to be seen in its own tick, so nothing is buffered. That's also why a closed
// pipe is a failure here, and doesn't end the tool quietly.
//
// On a terminal, each picture replaces the last. Elsewhere they follow one another.
fn play_pictures(performance: Show) {
  is_terminal = Terminal.is_terminal(:output)
  clear_screen = if is_terminal { "\u{1b}[H\u{1b}[J" } else { "" }
  storyboard.each_picture(performance, is_terminal, picture => {
    io.write_stdout("{clear_screen}{picture}\n")
    _ = tasks.sleep(tick_time)  // Nothing cancels main's task, so this isn't cut short.
  })

  io.write_stdout(score.summary(performance))
}

fn report_lost_output(problem: io.Error) -> u8 {
  io.report(3, "cups: the output is incomplete: {problem}")
}

// Prints the help, or what's wrong with the command line.
fn report_usage(stop: cli.Error) -> u8 {
  code = cli.report(stop)

  // `cli.report` doesn't say whether the help could be written, but this fails if it wasn't.
  io.with_stdout(_ => {}) catch e { return report_lost_output(e) }
  code
}

fn main() -> u8 {
  // A show is printed only by calls that fail if they can't write, and any failure exits with 3.
  claim never uses Stdout except [io.with_stdout, io.write_stdout, cli.read, cli.report]
  claim if result != 3 { io.with_stdout never failed and io.write_stdout never failed }

  options = cli.read<Options>("cups", prints_help: false) catch e { return report_usage(e) }
  performance = Show.of(input.read_script(io.reader_or_stdin(options.script?.path()))) catch e {
    return match e {
      io.Error(problem) => io.report(2, "cups: {problem}")
      Mistake(mistake) =>
        io.report(1, "cups: line {mistake.line}: {system.unquoted_line(mistake.reason)}")
    }
  }

  print_show(performance, options) catch e { return report_lost_output(e) }
  0
}
