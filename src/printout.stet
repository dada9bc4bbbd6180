// Turns the bytes that a program sends to its terminal into the text that a person would read.
// They may arrive in pieces that end anywhere, even inside an escape sequence.

const bell: u8 = 0x07
const backspace: u8 = 0x08
const escape: u8 = 0x1b
const delete: u8 = 0x7f

type State =
  | in_text
  | after_return
  | in_escape            // after ESC
  | in_control_sequence  // after ESC [
  | in_title             // after ESC ]

// The text has no control characters but newlines. It may not be UTF-8.
pub type Printout { pub readonly text: List<u8> = [], state: State = :in_text }

pub fn Printout.new() -> Printout { Printout {} }

pub fn Printout.add(edit self, bytes: [u8]) {
  for byte in bytes {
    @state = match @state {
      :in_text | :after_return => @print(byte)
      :in_escape => state_after_escape(byte)
      :in_control_sequence if byte < '@' => :in_control_sequence
      :in_control_sequence => {
        // A color can change inside a word, but a cursor movement separates two.
        if byte != 'm' { @text.push(' ') }
        :in_text
      }
      :in_title if byte == bell => :in_text
      :in_title if byte == escape => :in_escape
      :in_title => :in_title
    }
  }
}

// Forgets the text, but not a sequence that has begun.
pub fn Printout.clear(edit self) { @text.clear() }

fn Printout.print(edit self, byte: u8) -> State {
  if byte == escape { return :in_escape }
  if byte == '\r' or byte == '\n' {
    // A line may end with CR, LF, CR LF, or CR CR LF once the terminal has added its own CR.
    if @state is :in_text { @text.push('\n') }
    return if byte == '\r' { :after_return } else { :in_text }
  }

  if byte == backspace {
    if @text.last() != '\n' { _ = @text.pop() }
  } else if byte == '\t' {
    @text.push(' ')
  } else if byte < ' ' or byte == delete {
    return @state  // Old programs pad their lines with these, to give a printer time.
  } else {
    @text.push(byte)
  }

  :in_text
}

table state_after_escape(byte: u8) -> State {
  '['       => :in_control_sequence
  ']'       => :in_title
  ' '..='/' => :in_escape
  else      => :in_text
}
