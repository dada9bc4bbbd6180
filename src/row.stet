// The row of the terminal that the cursor is on, whose text can still be changed.

pub const width = 250

// The cursor is at `width` once the row is full.
pub type Column = Int where 0 <= it <= width

// A cell has the bytes of one character, with the last in its lowest bits.
const blank: u32 = 0

// Each of these works from the cursor, and leaves it where it is.
pub type Change =
  | erase_to_end
  | erase_from_start
  | erase_all
  | erase(Size)
  | delete(Size)  // The rest of the row moves left.
  | insert(Size)  // It moves right, and what goes over the edge is lost.

pub type Row {
  cells: List<u32> = [],  // Those past its end are blank.
  pub readonly cursor: Column = 0,
  start: Column = 0,  // where the cursor was when the cells were last forgotten
}

pub fn Row.new() -> Row { Row {} }

pub fn Row.forget(edit self) {
  @cells.clear()
  @start = @cursor
}

// The cursor stops at either edge.
pub fn Row.move_to(edit self, column: Int) { @cursor = column.clamp(0, width - 1) }

pub fn Row.has_room_for(self, byte: u8) -> Bool { @cursor < width or @is_continued_by(byte) }

pub fn Row.print(edit self, byte: u8) {
  if @is_continued_by(byte) {
    @cells[@cursor - 1] = (@cells[@cursor - 1] << 8) | u32(byte)
    return
  }

  @cells.grow_to(@cursor + 1, blank)
  @cells[@cursor] = byte
  @cursor += 1
}

// Returns whether the byte is part of an unfinished UTF-8 character just before the cursor.
fn Row.is_continued_by(self, byte: u8) -> Bool {
  byte is 0x80..=0xbf
    and @cells.get(@cursor - 1) is some(0xc2..=0xf4 | 0xe080..=0xf4bf | 0xf08080..=0xf4bfbf)
}

pub fn Row.change(edit self, change: Change) {
  at = min(@cursor, @cells.size)
  match change {
    :erase_to_end => @cells.truncate(at)
    :erase_from_start => @erase(0, at + 1)
    :erase_all => @cells.clear()
    :erase(count) => @erase(at, at + count)
    :delete(count) => @cells.remove_range(at, min(at + count, @cells.size))
    :insert(count) => {
      @cells.replace_range(at, at, List.filled(min(count, width), blank))
      @cells.truncate(width)
    }
  }
}

fn Row.erase(edit self, from: Size, end: Size) {
  for column in from..min(end, @cells.size) { @cells[column] = blank }
}

// A gap that the cursor skipped, or that was erased, is one space however wide it is.
pub fn Row.add_to(self, edit text: List<u8>) {
  var is_in_gap = false, has_begun = false
  for column, cell in @cells {
    if cell == blank {
      is_in_gap = has_begun or column >= @start
      continue
    }

    if is_in_gap { text.push(' ') }
    is_in_gap = false
    has_begun = true
    for byte in cell.be_bytes() {
      if byte != 0 { text.push(byte) }
    }
  }
}
