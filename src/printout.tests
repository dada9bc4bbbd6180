fn plain(sent: Str) -> Text {
  var printout = Printout()
  printout.add(sent)
  printout.text.utf8_lossy()
}

expect plain("a\r\nb\r\r\nc\rd\n\ne") == "a\nb\nc\nd\n\ne"
expect plain("a\r\u{0}\u{0}\n\u{7}b\tc\u{7f}") == "a\nb c"
expect plain("1\u{8}12\u{8}2\n\u{8}3") == "12\n3"
expect plain("DELAY \u{1b}[1;31m12\u{1b}[0m.5") == "DELAY 12.5"
expect plain("*** \u{1b}[31m\u{1b}[KERROR\u{1b}[m\u{1b}[K 31") == "*** ERROR 31"
expect plain("12\u{1b}[20C34") == "12 34"
expect plain("\u{1b}]0;title\u{7}a\u{1b}]0;title\u{1b}\\b\u{1b}(Bc") == "abc"

test "where the pieces end makes no difference" (pieces: List<List<u8>>) {
  var whole = Printout(), piecemeal = Printout()
  whole.add(concat(pieces.map(piece => piece[..])))
  for piece in pieces { piecemeal.add(piece) }
  expect piecemeal.text == whole.text
  expect whole.text.all(byte => byte >= ' ' or byte == '\n')
}
