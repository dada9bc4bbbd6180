const report = """
  VEHICLE DELAY REPORT
  ARM        FLOW   QUEUE
  ARM 1       600    12.3
  ARM 10      250     0.1
  VEHICLE DELAY =  9.25 S/VEH   WAIT:31.5s
  """

expect total(report, ["VEHICLE DELAY #"]) == 9.25
expect total(report, ["VEHICLE  DELAY=# S/VEH"]) == 9.25
expect total(report, ["WAIT: #s"]) == 31.5
expect total(report, ["ARM 1 * #", "ARM 10 * #"]) == 12.4
expect total(report, ["ARM * * #"]) fails :repeated(_)
expect total(report, ["ARM 2 * #"]) fails :missing(_)
expect total(report, ["QUEUE * #"]) fails :missing(_)  // A pattern doesn't span lines.
expect total("A 9e9 B 9e9", ["A #", "B #"]) fails :too_large
expect total("A 1.0000000006 B 1.0000000004", ["A #"]) == 1.000000001
expect total("A 1.0000000006 B 1.0000000004", ["B #"]) == 1

test "a figure may be written as Fortran does" {
  expect total("DELAY {each("12.5", "+12.50", "0.125E+02", ".125D+02", "125.e-1")}", ["DELAY #"])
    == 12.5
}

test "an exponent needs no sign, but it does need an E or a D, and no blank" {
  expect total("DELAY {each("52.", "0.520E02", "0.520D02")}", ["DELAY #"]) == 52
  word = each("0.520E 02", "0.520+002", "0.520d+02", "0.520Q+02")
  expect total("DELAY {word}", ["DELAY #"]) fails :missing(_)
}

test "nothing else is taken for a figure" {
  word = each("*****", "NaN", "Infinity", "-1", "1,250", "12,5", "1:30", "12k", "1e300", "")
  expect total("DELAY {word}", ["DELAY #"]) fails :missing(_)
}

test "a wide figure may touch the colon after a numbered label" {
  expect total("ARM 1: 75.0", ["ARM 1: #"]) == 75
  expect total("ARM 1:125.0", ["ARM 1: #"]) == 125
  expect total("PHASE 2:20", ["PHASE 2: #"]) == 20
}

test "a queue that fills its column isn't replaced by the next column's figure" {
  expect total("EAST  380 0.45 225.0  2.0", ["EAST * * # *"]) == 225
  expect total("EAST  380 1.80{each("3600.0", "******")}  0.5", ["EAST * * #"]) fails :missing(_)
}

test "a pattern with a * before its # doesn't match where it leaves a figure on the line" {
  (line, pattern): (Str, Pattern) = each(
    ("EAST 380 40.0 0.9", "EAST * #"),
    ("EAST 380 40.0 SECS SAT=.9D0 OK", "EAST * # SECS"),
    ("EAST 380 40.0 0.9 12", "EAST * # *"),
    ("EAST 380 40.0s 0.9s", "EAST * #s"),
    ("EAST 380 40.0 ARM 1:125", "EAST * # ARM 1:"),
  )

  expect total(line, [pattern]) fails :stops_short(_)
}

test "it may leave other words, and other patterns may leave figures" {
  rest = each("SECS", "*****", "-1", "08:30", "\n0.9")
  expect total("EAST 380 38.5 {rest}", ["EAST * #"]) == 38.5
  expect total("** WAIT 22 LONGEST 55", [each("WAIT #", "WAIT # *", "** WAIT #")]) == 22
}

test "a line where it would leave a figure doesn't count as a second match" {
  expect total("EAST 380 40.0 0.9\nEAST ARM 38.5\nEAST 1 2 3", ["EAST * #"]) == 38.5
}

test "a warning isn't read in place of a figure that overflowed" {
  row = each("EAST 380 ***** 1.9", "EAST 380***** 1.9")
  expect total("{row}\nWARNING: EAST IS 1.9 SATURATED", ["EAST * # *"]) fails :missing(_)
  expect total("DELAY *****\nOVERFLOW DELAY 2.5 HOURS", ["DELAY #"]) fails :missing(_)
}

type Cell = Int where 0 <= it <= 12_000  // in tenths

// Prints it as Fortran's F5.1 does, with asterisks if it doesn't fit.
fn fixed_width(cell: Cell) -> Text {
  if cell >= 10_000 { "*****" } else { "{cell / 10}.{cell % 10}".pad_start(5) }
}

test "a column of decimals is read rightly or not at all, however wide its neighbors are" (
  cells: [Cell; 5],
) {
  label = each("EAST", "EAST ")
  row = label + cells.map(fixed_width).join("")
  for column, cell in cells {
    stars_after = if column == 0 { 0 } else { cells.size - 1 - column }
    figure = total(row, ["EAST {"* ".repeat(column)}#{" *".repeat(stars_after)}"]) catch _ {
      expect cells.any(other => other >= 1_000)
      continue
    }

    expect figure * 10 == Figure(cell)
  }
}

data Column { cell: Cell, is_whole: Bool }

fn Column.figure(self) -> Figure {
  Figure.units(@cell * if @is_whole { 10.pow(9) } else { 10.pow(8) })
}

fn Column.printed(self, unit: Str) -> Text {
  (if @is_whole { "{@cell}".pad_start(5) } else { fixed_width(@cell) }) + unit
}

fn row_of(columns: [Column], unit: Str) -> Text {
  "EAST " + columns.map(column => column.printed(unit)).join("")
}

test "a pattern that counts its way to a column in a narrow row never misreads a wider row" (
  columns: [Column; 4],
) {
  unit = each("", "s")
  position = each(1..4)
  stars_after = each(0..4)
  pattern = "EAST {"* ".repeat(position)}#{unit}{" *".repeat(stars_after)}"

  narrow = columns.map(column => Column { ..column, cell: column.cell % 1_000 })
  first = total(row_of(narrow, unit), [pattern]) catch _ {
    expect position + 1 + stars_after != columns.size
    return
  }

  expect first == narrow[position].figure()
  later = total(row_of(columns, unit), [pattern]) catch _ {
    expect columns.any(column => column.cell >= 1_000)
    return
  }

  expect later == columns[position].figure()
}

type Width = Int where 2 <= it <= 12

// Each has a pattern, and what a line that matches it has before and after the figure.
const layouts: List<(Text, Text, Text)> = [
  ("DELAY #", " MEAN DELAY ", " LONGEST 55"),
  ("DELAY = # SECS", "* DELAY=", " SECS"),
  ("ARM 1: #", "ARM 1:", ""),
  ("EAST * # *", "EAST 380 ", " 1.9"),
  ("EAST * #s *", "EAST 380s ", "s 1.9s"),
  ("DELAY (#)", "DELAY (", ")"),
  ("DELAY.....#", "DELAY...", ""),
  ("DELAY ...#s", "DELAY .....", "s"),
  ("DELAY... #", "DELAY... ", ""),
  ("# SECS", "TOTAL ", " SECS"),
  ("A *** DELAY # ***", "A *** DELAY ", " ***"),
]

test "wherever a figure is read, asterisks in its place leave none, whatever the other lines say" (
  width: Width,
  others: (Bool, Bool, Bool),
) {
  (pattern, before, after) = each(layouts)
  readable = "{before}2.5{after}\n"
  expect total(readable, [pattern]) == 2.5

  var reply = "{each(before[..], before.trim_end_chars(" "))}{"*".repeat(width)}"
  reply += if after.contains("*") { after } else { each(after[..], after.trim_start()) }
  if others.0 { reply = readable + reply }
  if others.1 { reply = readable + reply }
  if others.2 { reply += "\n{readable}" }
  expect total(reply, [pattern]) fails :missing(_)
}

test "a row's overflow leaves no figure, however many of its neighbors overflow too" (
  overflows: [Bool; 4],
) {
  position = each(0..4)
  pattern = "EAST {"* ".repeat(position)}#{" *".repeat(3 - position)}"
  cells = overflows.map(is_over => if is_over { "*****" } else { " 12.5" })
  row = "EAST" + cells.join(each("", " "))
  if overflows[position] {
    expect total("{row}\nWARNING: EAST 1 2 3 4", [pattern]) fails :missing(_)
  }
}

test "asterisks may take the place of all the dots that lead up to a figure" {
  expect total("DELAY********\nDELAY..2", ["DELAY.....#"]) fails :missing(_)
  expect total("DELAY ********\nDELAY ..2", ["DELAY .....#"]) fails :missing(_)
}

test "a heading is never an overflow" {
  heading = each("*** VEHICLE DELAY ***", "   ** DELAY **", "**DELAY*****")
  expect total("{heading}\nDELAY 52", ["DELAY #"]) == 52
}

test "nor is a line that wouldn't match with a figure in place of its asterisks" {
  other = each(
    "WEST 380 ***** 1.9",
    "NORTHEAST 380 ***** 1.9",
    "EAST QUEUE *****",
    "EAST ***** CLOSED",
    "EAST ***** 40.0 1.9",
    "EAST 380 40.0 *****",
    "EAST 380 ***** 1.9 12",
    "EAST 380 * 1.9",
  )

  expect total("{other}\nEAST 380 52 0.9", ["EAST * # *"]) == 52
  expect total("DELAY 52 LONGEST *****\nDELAY 3**", ["DELAY #"]) == 52
  expect total("DELAY 52s\nDELAY *****{each("", "h", "secs")}", ["DELAY #s"]) == 52
  expect total("DELAY...52\nMAXDELAY...***", ["DELAY...#"]) == 52
  expect total("EAST 380 *52*\nEAST 380 ********", ["EAST * *#*"]) == 52
}

test "a printed figure reads back exactly, however it's set off from its label" (figure: Figure) {
  label = each("DELAY", "ARM 1", "G2")
  line = "{label}{each(" ", "=", ":", ": ", " = ")}{figure}"
  if figure >= 0 {
    expect total(line, ["{label}{each(" ", "=", ":")}#"]) == figure
  }
}

test "a dot that leads up to a figure isn't its decimal point" {
  expect total("DELAY.....103", ["DELAY.....#"]) == 103
  expect total("DELAY......97", ["DELAY.....#"]) == 97
  expect total("DELAY .97", ["DELAY #"]) == 0.97
  expect total("DELAY..... .97", ["DELAY..... #"]) == 0.97
}

type DotCount = Int where 1 <= it <= 6

test "a printed figure reads back exactly, however many dots the report and the pattern have" (
  column: Column,
  printed_dots: DotCount,
  pattern_dots: DotCount,
) {
  label = each("DELAY", "DELAY ", "DELAY:", "AV.DEL", "ARM 1", "")
  unit = each("", "s")
  figure = column.figure().text().without_trailing_zeros()
  line = "{label}{".".repeat(printed_dots)}{figure}{unit}"
  expect total(line, ["{label}{".".repeat(pattern_dots)}#{unit}"]) == column.figure()
}

test "a pattern's dots need at least one in the report, or part of a label could be the figure" {
  expect total("ARM12 IS CLOSED\nARM1....7", ["ARM1..#"]) == 7
}

test "a time is one word, and neither part of it is a figure" {
  expect total("ARM 1 08:30 12", ["ARM 1 {each("*", "08:30")} #"]) == 12
  expect total("ARM 1 DELAY 1:30 S", [each("ARM 1 DELAY #", "DELAY * #", "# S")]) fails :missing(_)
}

test "no reply causes a panic" (before: Text, after: Text, pattern_word: Text) {
  pattern = Pattern.of("{pattern_word} #") else return
  _ = total("{before} {pattern_word} {after}", [pattern]) catch _ { return }
}
