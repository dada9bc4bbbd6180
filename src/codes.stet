// Decodes the bytes that a program sends to its terminal into what they ask the terminal to do.
import ./row { Change }

const bell: u8 = 0x07
const backspace: u8 = 0x08
const vertical_tab: u8 = 0x0b
const form_feed: u8 = 0x0c
const cancel: u8 = 0x18
const substitute: u8 = 0x1a
const escape: u8 = 0x1b
const delete: u8 = 0x7f

pub type Action =
  | print(u8)
  | end_line
  | carriage_return
  | tab
  | move_by(distance: Int)  // along the row
  | move_to(column: Int)
  | save_cursor
  | restore_cursor
  | change(Change)
  | jump(column: Int?)  // The cursor moves in some other way, or the screen is rearranged.

type State =
  | in_text
  | in_escape            // after ESC
  | in_longer_escape     // after ESC and a sign such as (
  | in_control_sequence  // after ESC [
  | in_title             // after ESC ]
  | in_message           // after ESC P, X, ^ or _

// What has come since ESC [. A number that's left out is 0.
data Parameters {
  numbers: [u16; 2] = [0, 0],  // No code that matters here has more.
  position: Size = 0,
  sign: u8? = none,  // One such as ? or > gives the final letter another meaning.
}

pub type Decoder { state: State = :in_text, parameters: Parameters = Parameters {} }

pub fn Decoder.new() -> Decoder { Decoder {} }

// Returns none partway through a code, and for one that neither moves the cursor nor changes text.
pub fn Decoder.decode(edit self, byte: u8) -> Action? {
  if byte == escape {
    @state = :in_escape
  } else if byte == cancel or byte == substitute or (byte == bell and @state is :in_title) {
    @state = :in_text
  } else {
    match @state {
      :in_title | :in_message => {}
      _ if byte < ' ' or byte == delete => return control_action(byte)
      :in_text => return :print(byte)
      :in_escape => {
        @state = state_after_escape(byte)
        @parameters = Parameters {}
        return escape_action(byte)
      }
      :in_longer_escape => if byte > '/' { @state = :in_text }
      :in_control_sequence if byte < '@' => @parameters.add(byte)
      :in_control_sequence => {
        @state = :in_text
        return sequence_action(byte, @parameters)
      }
    }
  }

  none
}

table state_after_escape(byte: u8) -> State {
  '['                      => :in_control_sequence
  ']'                      => :in_title
  'P' or 'X' or '^' or '_' => :in_message
  ' '..='/'                => :in_longer_escape
  else                     => :in_text
}

fn Parameters.add(edit self, byte: u8) {
  if byte == ';' or byte == ':' {
    @position += 1
  } else if not byte.is_digit() {
    @sign = byte
  } else if @position < @numbers.size {
    // As on a terminal, a larger number means no more than the largest.
    edit number = @numbers[@position]
    number = u16.of(Int(number) * 10 + Int(byte - '0')) else u16.max_value()
  }
}

fn control_action(byte: u8) -> Action? {
  match byte {
    '\n' => :end_line
    '\r' => :carriage_return
    '\t' => :tab
    _ if byte == vertical_tab or byte == form_feed => :end_line
    _ if byte == backspace => :move_by(-1)
    else => none  // Old programs pad their lines with these, to give a printer time.
  }
}

table escape_action(letter: u8) -> Action? {
  '7'        => :save_cursor
  '8'        => :restore_cursor
  'D' or 'E' => :end_line
  'M'        => :jump(none)  // up a row
  'c'        => :jump(0)     // a reset
  else       => none
}

fn sequence_action(letter: u8, parameters: Parameters) -> Action? {
  if parameters.sign == '?' and letter is 'h' | 'l' {
    switches_screens = parameters.numbers.any(mode => mode is 47 | 1047 | 1049)
    return if switches_screens { :jump(none) } else { none }
  }

  if parameters.sign is some(sign) and not (sign == '?' and letter is 'J' | 'K') { return none }
  [first, second] = parameters.numbers
  count = max(Int(first), 1)
  match letter {
    'C' | 'a' => :move_by(count)
    'D' => :move_by(-count)
    'G' | '`' => :move_to(count - 1)
    's' => :save_cursor
    'u' => :restore_cursor
    'K' | 'J' if first == 0 => :change(:erase_to_end)
    'K' if first == 1 => :change(:erase_from_start)
    'K' if first == 2 => :change(:erase_all)
    'X' => :change(:erase(count))
    'P' => :change(:delete(count))
    '@' => :change(:insert(count))
    'H' | 'f' => :jump(max(Int(second), 1) - 1)
    'E' | 'F' | 'L' | 'M' | 'r' => :jump(0)
    'J' if first is 1 | 2 => :jump(none)
    'A' | 'B' | 'I' | 'S' | 'T' | 'Z' | 'b' | 'd' | 'e' => :jump(none)
    else => none
  }
}
