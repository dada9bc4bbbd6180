import extra/tui

fn plain(sent: Str) -> Text {
  var printout = Printout()
  printout.add(sent)
  printout.text.utf8_lossy()
}

expect plain("a\r\nb\r\r\nc\rd\n\ne") == "a\nb\nc\nd\n\ne"
expect plain("a\r\u{0}\u{0}\n\u{7}b\tc\u{7f}") == "a\nb c"
expect plain("1\u{8}12\u{8}2\n\u{8}3") == "12\n3"
expect plain("DELAY \u{1b}[1;31m12\u{1b}[0m.5") == "DELAY 12.5"
expect plain("*** \u{1b}[31m\u{1b}[KERROR\u{1b}[m\u{1b}[K 31") == "*** ERROR 31"
expect plain("12\u{1b}[20C34") == "12 34"
expect plain("\u{1b}]0;title\u{7}a\u{1b}]0;title\u{1b}\\b\u{1b}(Bc") == "abc"

// In these, ^ stands for ESC and < for a backspace.
fn shown(sent: Str) -> Text { plain(sent.replace("^", "\u{1b}").replace("<", "\u{8}")) }

test "a figure that's updated in place is read as a terminal shows it" {
  expect shown("DELAY     0^[5D   52\r\n") == "DELAY    52\n"
  expect shown("DELAY ^799^852\r\n") == "DELAY 52\n"
  expect shown("DELAY 42<<5\r\n") == "DELAY 52\n"
}

test "a figure isn't joined to what's printed below it, as on the next page" {
  expect shown("WAIT 28{each("\u{c}", "\u{b}", "^D", "^E")}08 JAN") == "WAIT 28\n08 JAN"
}

test "a carriage return only rewrites its line if a movement or an erasure comes before more text" {
  expect shown("DELAY 0\r^[KDELAY 52\r\n") == "DELAY 52\n"
  expect shown("DELAY 0\r^[6C52\r\n") == "DELAY 52\n"
  expect shown("DELAY 0\r{each("", "<", "^[G")}DELAY 52\r\n") == "DELAY 0\nDELAY 52\n"
}

test "what's printed after a jump to another row is the next word, and can be rewritten too" {
  expect shown("DELAY 0\r\n^[A^[7G52") == "DELAY 0\n  52"
  expect shown("DELAY ^70\r\n^899^852") == "DELAY 0\n 52"
  expect shown("A LONG HEADING^[2J^[5;1HDELAY^[9G52") == "A LONG HEADING  DELAY 52"
}

test "a line that's longer than a row stays whole" {
  padding = ".".repeat(each(238..=251))
  expect shown("{padding}É€ 12^[K^7^834\t56") == "{padding}É€ 1234 56"
}

expect shown("AB^[99999999999999999999DC^[99999999999999999999CD") == "CB D"

test "columns are counted from the start of the row, even if its prompt has been forgotten" {
  var printout = Printout()
  printout.add("OK> ")
  printout.clear()
  printout.add("DELAY 99\u{1b}[11G52")
  expect printout.text.utf8_lossy() == "DELAY 52"
}

// Each of these follows an ESC. They set styles and modes, ask questions, save the cursor, carry
// messages that aren't shown, or are interrupted.
const idle_codes = "[m|[1;38:5:196m|[>4;2m|[?25l|[?25h|[?2004h|[4l|[2 q|=|>|(B|[3J"
  + "|[6n|[c|[?u|[>1u|[?7s|[?7r|[?1$p|[22;0t|7|[s"
  + "|]0;title\u{7}|]8;;link\u{1b}\\|P$qm\u{1b}\\|_note\u{1b}\\|^note\u{1b}\\|Xnote\u{1b}\\"
  + "|[12\u{18}|[1\u{1b}[m|[1\u{0}\u{7f}m"

// These only change what's beyond the cursor, where there's no text unless it has returned.
const edits_ahead = "[K|[0K|[?K|[J|[0J|[4X|[P|[2@"

table Key | sent: Str {
  letter  | "E"
  digit   | "1"
  accent  | "é"
  space   | " "
  tab     | "\t"
  cr      | "\r"
  lf      | "\n"
}

test "codes that neither move the cursor nor change the screen make no difference" (
  keys: List<(Key, Bool)>,
) {
  bare = keys.map(((key, _)) => key.sent).join("")
  (codes, suits_return) = each((idle_codes[..], true), (edits_ahead[..], false))
  for code in codes.split('|') {
    var coded = ""
    for (key, has_code) in keys {
      coded.add(key.sent)
      if has_code and (suits_return or key is not :cr) { coded.add("\u{1b}{code}") }
    }

    expect plain(coded) == plain(bare)
  }
}

type Amount = Int where 0 <= it <= 12

table Command | letter: Str {
  forward     | "C"
  back        | "D"
  to_column   | "G"
  blank_out   | "X"
  delete      | "P"
  insert      | "@"
}

table Code         | sent: Str {
  backspace        | "\u{8}"
  tab              | "\t"
  new_line         | "\r\n"
  return_and_go    | "\r\u{1b}[2C"
  return_and_erase | "\r\u{1b}[K"
  erase_to_end     | "\u{1b}[K"
  erase_below      | "\u{1b}[J"
  erase_to_start   | "\u{1b}[1K"
  erase_line       | "\u{1b}[2K"
  color            | "\u{1b}[31m"
}

type Stroke =
  | number(u16)
  | word
  | command(Command, Amount?)
  | code(Code)
  | save(is_dec: Bool)
  | restore(is_dec: Bool)

// These are too few to reach the right margin, where terminals differ.
type Strokes = List<Stroke> where it.size <= 19

fn sent_by(strokes: [Stroke]) -> Text {
  var sent = "", is_saved_on_line = false
  for stroke in strokes {
    match stroke {
      :number(number) => sent.add("{number}")
      :word => sent.add("DÉLAI € ")
      :command(command, some(amount)) => sent.add("\u{1b}[{amount}{command.letter}")
      :command(command, none) => sent.add("\u{1b}[{command.letter}")
      :code(code) => {
        sent.add(code.sent)
        if code is :new_line { is_saved_on_line = false }
      }
      :save(is_dec) => {
        sent.add(if is_dec { "\u{1b}7" } else { "\u{1b}[s" })
        is_saved_on_line = true
      }
      :restore(is_dec) => if is_saved_on_line {
        sent.add(if is_dec { "\u{1b}8" } else { "\u{1b}[u" })
      }
    }
  }

  sent
}

fn words_by_line(text: Str) -> List<Text> {
  text.trim_end().lines().map(line => line.words().list().join(" "))
}

test "however a line is rewritten, it has the words that a terminal emulator shows" (
  strokes: Strokes,
) {
  sent = "DELAY 1234" + sent_by(strokes)
  var pane = tui.Pane.new(250, 20, 0)
  _ = pane.push(sent)
  expect words_by_line(plain(sent)) == words_by_line(pane.frame(0).text())
}

test "where the pieces end makes no difference" (pieces: List<List<u8>>) {
  var whole = Printout(), piecemeal = Printout()
  whole.add(concat(pieces.map(piece => piece[..])))
  for piece in pieces { piecemeal.add(piece) }
  expect piecemeal.text == whole.text
  expect whole.text.all(byte => byte >= ' ' or byte == '\n')
}

test "nor does it for a line that's rewritten, even at the right margin" (strokes: Strokes) {
  sent = ".".repeat(each(0, 245, 250)) + sent_by(strokes)
  var piecemeal = Printout()
  for byte in sent.bytes { piecemeal.add([byte]) }
  expect piecemeal.text.utf8_lossy() == plain(sent)
}
