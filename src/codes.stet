// Decodes the bytes that a program sends to its terminal into what they ask the terminal to do.

const bell: u8 = 0x07
const backspace: u8 = 0x08
const cancel: u8 = 0x18
const substitute: u8 = 0x1a
const escape: u8 = 0x1b
const delete: u8 = 0x7f

pub type Action =
  | print(u8)
  | end_line
  | carriage_return
  | tab
  | move_back
  | jump  // The cursor moves in some other way, or the screen is cleared or rearranged.

type State =
  | in_text
  | in_escape            // after ESC
  | in_longer_escape     // after ESC and a sign such as (
  | in_control_sequence  // after ESC [
  | in_title             // after ESC ]
  | in_message           // after ESC P, X, ^ or _

// What has come since ESC [. A number that's left out is 0.
data Parameters {
  numbers: [u16; 2] = [0, 0],  // No code that matters here has more.
  position: Size = 0,
  sign: u8? = none,  // One such as ? or > gives the final letter another meaning.
}

pub type Decoder { state: State = :in_text, parameters: Parameters = Parameters {} }

pub fn Decoder.new() -> Decoder { Decoder {} }

// Returns none partway through a code, and for one that neither moves the cursor nor changes text.
pub fn Decoder.decode(edit self, byte: u8) -> Action? {
  if byte == escape {
    @state = :in_escape
  } else if byte == cancel or byte == substitute or (byte == bell and @state is :in_title) {
    @state = :in_text
  } else {
    match @state {
      :in_title | :in_message => {}
      _ if byte < ' ' or byte == delete => return control_action(byte)
      :in_text => return :print(byte)
      :in_escape => {
        @state = state_after_escape(byte)
        @parameters = Parameters {}
      }
      :in_longer_escape => if byte > '/' { @state = :in_text }
      :in_control_sequence if byte < '@' => @parameters.add(byte)
      :in_control_sequence => {
        @state = :in_text
        return sequence_action(byte, @parameters)
      }
    }
  }

  none
}

table state_after_escape(byte: u8) -> State {
  '['                      => :in_control_sequence
  ']'                      => :in_title
  'P' or 'X' or '^' or '_' => :in_message
  ' '..='/'                => :in_longer_escape
  else                     => :in_text
}

fn Parameters.add(edit self, byte: u8) {
  if byte == ';' or byte == ':' {
    @position += 1
  } else if not byte.is_digit() {
    @sign = byte
  } else if @position < @numbers.size {
    // As on a terminal, a larger number means no more than the largest.
    edit number = @numbers[@position]
    number = u16.of(Int(number) * 10 + Int(byte - '0')) else u16.max_value()
  }
}

fn control_action(byte: u8) -> Action? {
  match byte {
    '\n' => :end_line
    '\r' => :carriage_return
    '\t' => :tab
    _ if byte == backspace => :move_back
    else => none  // Old programs pad their lines with these, to give a printer time.
  }
}

fn sequence_action(letter: u8, parameters: Parameters) -> Action? {
  [first, _] = parameters.numbers
  if parameters.sign == '?' and letter is 'h' | 'l' {
    switches_screens = first is 47 | 1047 | 1049
    return if switches_screens { :jump } else { none }
  }

  if parameters.sign is some(sign) and not (sign == '?' and letter is 'J' | 'K') { return none }
  match letter {
    'J' | 'K' if first is 1 | 2 => :jump
    'A'..='I' | 'L' | 'M' | 'S' | 'T' | 'Z' | '`' | 'a' | 'b' | 'd'..='f' | 'r' | 'u' => :jump
    else => none
  }
}
