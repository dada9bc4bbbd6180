// Turns the bytes that a program sends to its terminal into the text that a person would read.
// They may arrive in pieces that end anywhere, even inside an escape sequence.
import ./codes { Action, Decoder }
import ./row { Column, Row }

const tab_width = 8

// The text has no control characters but newlines. It may not be UTF-8.
pub type Printout {
  pub readonly text: List<u8> = [],
  finished_size: Size = 0,  // This much of it can't change any more, and the rest is the row's.
  decoder: Decoder = Decoder(),
  row: Row = Row(),
  has_returned: Bool = false,  // Nothing has happened on the screen since a CR.
  saved_column: Column = 0,
  is_on_saved_row: Bool = false,
}

pub fn Printout.new() -> Printout { Printout {} }

pub fn Printout.add(edit self, bytes: [u8]) {
  @text.truncate(@finished_size)
  for byte in bytes {
    if @decoder.decode(byte) is some(action) { @apply(action) }
  }

  @finished_size = @text.size
  @row.add_to(edit @text)
}

// Forgets the text, but not where the cursor is, or a sequence that has begun.
pub fn Printout.clear(edit self) {
  @text.clear()
  @finished_size = 0
  @row.forget()
}

fn Printout.apply(edit self, action: Action) {
  cursor = @row.cursor
  match action {
    :print(byte) => @print(byte)
    :tab => @tab()
    :end_line => @end_line()
    :carriage_return => {
      @row.move_to(0)
      @has_returned = true
    }
    :move_by(distance) => @move_to(cursor + distance)
    :move_to(column) => @move_to(column)
    :jump(column) => @jump(column else cursor)
    :save_cursor => {
      @saved_column = cursor
      @is_on_saved_row = true
    }
    :restore_cursor => {
      if @is_on_saved_row { @move_to(@saved_column) } else { @jump(@saved_column) }
      @is_on_saved_row = true
    }
    :change(change) => {
      @row.change(change)
      @has_returned = false
    }
  }
}

fn Printout.print(edit self, byte: u8) {
  if @has_returned { @end_line() }  // Some programs end their lines with just a CR.
  if not @row.has_room_for(byte) { @finish_row("", 0) }  // A line that wraps is still one line.
  @row.print(byte)
}

fn Printout.tab(edit self) {
  if @has_returned { @end_line() }

  // A tab separates two words even where the row has no stop left.
  stop = (@row.cursor + 1).round_up(tab_width)
  if stop < row.width { @row.move_to(stop) } else { @print(' ') }
}

fn Printout.move_to(edit self, column: Int) {
  if column != @row.cursor { @row.move_to(column) }
  if @row.cursor > 0 { @has_returned = false }
}

fn Printout.end_line(edit self) { @finish_row("\n", 0) }

// The other rows aren't kept, so what's printed next is read as the next word.
fn Printout.jump(edit self, column: Int) {
  @finish_row(if @has_returned { "\n" } else { " " }, column)
}

fn Printout.finish_row(edit self, separator: Str, next_column: Int) {
  @row.add_to(edit @text)
  @text.extend(separator)
  @row.move_to(next_column)
  @row.forget()
  @has_returned = false
  @is_on_saved_row = false
}
