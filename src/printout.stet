// Turns the bytes that a program sends to its terminal into the text that a person would read.
// They may arrive in pieces that end anywhere, even inside an escape sequence.
import ./codes { Action, Decoder }

// The text has no control characters but newlines. It may not be UTF-8.
pub type Printout {
  pub readonly text: List<u8> = [],
  decoder: Decoder = Decoder(),
  has_returned: Bool = false,
}

pub fn Printout.new() -> Printout { Printout {} }

pub fn Printout.add(edit self, bytes: [u8]) {
  for byte in bytes {
    if @decoder.decode(byte) is some(action) { @apply(action) }
  }
}

// Forgets the text, but not a sequence that has begun.
pub fn Printout.clear(edit self) { @text.clear() }

fn Printout.apply(edit self, action: Action) {
  match action {
    :print(byte) => @text.push(byte)
    // A line may end with CR, LF, CR LF, or CR CR LF once the terminal has added its own CR.
    :end_line | :carriage_return => if not @has_returned { @text.push('\n') }
    :move_back => if @text.last() != '\n' { _ = @text.pop() }
    :tab | :jump => @text.push(' ')
  }

  @has_returned = action is :carriage_return
}
