// Reads a script from a file or a pipe, a batch of lines at a time. The batches are skimmed on all
// cores, and the text isn't kept.
import cores
import io
import ./script { Mistake, Parser, Script }
import ./skim { Skimmed }

const batch_size = 1 << 15

// Fails with an io.Error if the input can't be read to its end, and otherwise with its first
// Mistake.
pub fn read_script(take reader: io.Reader) -> Script {
  var progress = Progress { parser: Parser.new(reader.size() else 0) }, batches = Batches { reader }

  // A short script is over before another core could start.
  if batches.next() is some(text) { progress.add(skim.lines(text)) }
  if not batches.is_over {
    (progress, _) = cores.fold_stream(
      batches,
      Batches.next,
      :in_order,
      progress,
      text => skim.lines(text),
      (edit so_far, take skimmed) => so_far.add(skimmed),
    )
  }

  if progress.mistake is some(mistake) { fail mistake }
  progress.parser.finish()
}

type Batches { reader: io.Reader, is_over: Bool = false }

// Returns some whole lines, or none at the end of the input.
fn Batches.next(edit self) -> List<u8>? {
  if @is_over { return none }
  var wanted = batch_size
  loop {
    @is_over = @reader.fill(wanted) < wanted
    buffered = @reader.buffered()
    last_break = buffered.first_items(wanted).find_last('\n')
    if @is_over or last_break is not none {
      size = if not @is_over and last_break is some(at) { at + 1 } else { buffered.size }
      var text = List<u8>()
      text.reserve_exact(size + skim.padding)
      text.extend(buffered[..size])
      @reader.skip(size)
      return text
    }

    wanted *= 2
  }
}

type Progress { parser: Parser, mistake: Mistake? = none }

fn Progress.add(edit self, skimmed: Skimmed) {
  if @mistake is none {
    @parser.add_lines(skimmed) catch mistake { @mistake = mistake }
  }
}
