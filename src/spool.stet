// Prints a long text in blocks of one size. A file takes whole, aligned blocks about a fifth
// faster than pieces that end anywhere.
import io

const block_size = 1 << 16

pub type Spool { held: List<u8> = [] }

pub fn Spool.new() -> Spool { Spool {} }

// Only the ends of the text are copied.
pub fn Spool.add(edit self, text: [u8]) {
  room = min(block_size - @held.size, text.size)
  @held.extend(text[..room])
  if @held.size < block_size { return }
  @flush()
  end = room + (text.size - room).round_down(block_size)
  if end > room { print_now(text[room..end]) }
  @held.extend(text[end..])
}

// Prints all that's still held, and then the ending.
pub fn Spool.finish(take self, ending: [u8]) {
  @flush()
  print_now(ending)
}

fn Spool.flush(edit self) {
  print_now(@held)
  @held.clear()
}

// Fails with an io.Error if the bytes can't be written. Unlike `io.write_stdout`, it lets a closed
// pipe end the tool quietly.
fn print_now(bytes: [u8]) { io.with_stdout(add => add(bytes)) }
