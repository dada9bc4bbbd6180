// Finds the figures in the model's report. A pattern is some words from one of its lines, with # in
// place of the figure and * for any other word, as in "NORTH ARM * #" or "MEAN DELAY = #s".
import ./history { Figure }

// Stands for a figure that overflowed. A reply has no control characters of its own.
const overflow_mark = "\u{1a}"

// A column has room for a space and a figure such as 0.9.
const narrowest_column = 4

pub type Pattern = Text where it.count("#") == 1, "needs exactly one #, in place of the figure"

pub type FigureError = missing(Pattern) | stops_short(Pattern) | repeated(Pattern) | too_large

FigureError is Shown {
  fn text(self) -> Text {
    match self {
      :missing(pattern) => "the reply has no figure that matches \"{pattern}\""
      :stops_short(pattern) =>
        "the reply has more figures on the line after \"{pattern}\": add a * for each later column"
      :repeated(pattern) => "the reply has several figures that match \"{pattern}\""
      :too_large => "the reply's figures are too large to add up"
    }
  }
}

// Adds up one figure for each pattern, such as the queue on each arm.
pub fn total(reply: Str, patterns: [Pattern]) -> Figure {
  var sum: Figure = 0
  for pattern in patterns {
    sum = sum.checked_add(only_match(reply, pattern)) else fail FigureError.too_large
  }

  sum
}

fn only_match(reply: Str, pattern: Pattern) -> Figure {
  lines = reply.lines()
  if lines.any(line => shows_overflow(line, pattern)) { fail FigureError.missing(pattern) }

  wanted = words_of(pattern)
  var found: Figure? = none, has_stopped_short = false
  for line in lines {
    words = words_of(line)
    for start in 0..words.size {
      reading = reading_of(words[start..], wanted) else continue
      if reading.stops_short {
        has_stopped_short = true
        continue
      }

      if found is not none { fail FigureError.repeated(pattern) }
      found = reading.figure
    }
  }

  if found is none and has_stopped_short { fail FigureError.stops_short(pattern) }
  found else fail FigureError.missing(pattern)
}

// Returns whether the line would match but for asterisks where the figure belongs. Any other line
// that matches is then likely to be a warning about it.
fn shows_overflow(line: Str, pattern: Pattern) -> Bool {
  is_heading = line.trim_start().starts_with("**")
  if is_heading or not line.contains("**") { return false }

  slot = words_of(pattern).first_where(word => word.contains("#")) else panic("a pattern has a #")
  wanted = words_of(mark_overflows(pattern, slot, 1))  // It may have rows of asterisks too.
  for most_columns in 1..=wanted.count(word => word == "*") + 1 {
    words = words_of(mark_overflows(line, slot, most_columns))
    for start in 0..words.size {
      if reading_of(words[start..], wanted) == Reading { figure: none, stops_short: false } {
        return true
      }
    }
  }

  false
}

// Replaces each row of asterisks by a mark, which is set off from its neighbors as the slot expects
// a figure to be. A long row may be several columns that have run together, and gets one for each.
fn mark_overflows(line: Str, slot: Str, most_columns: Int) -> Text {
  (prefix, _) = slot.cut('#')
  has_dots = prefix.ends_with(".")
  var mark = if has_dots { ".{overflow_mark}" } else { "{overflow_mark}" }
  if prefix.trim_end_chars(".").is_empty() { mark.insert(0, " ") }
  if slot.ends_with("#") { mark.add(" ") }

  var marked = "", rest = line
  while rest.cut_text("**") is (before, some(after)) {
    rest = after.trim_start_chars("*")
    width = 2 + after.size - rest.size
    marked.add(if has_dots { before.trim_end_chars(".") } else { before })
    marked.add(mark.repeat((width / narrowest_column).clamp(1, most_columns)))
  }

  marked + rest
}

// A pattern stops short if it counts columns up to its figure, but leaves a later figure out. That
// one would move under the # unseen, in a row where a whole number ran into its neighbor.
data Reading {
  figure: Figure?,  // none for the mark of an overflow
  stops_short: Bool,
}

// Returns none unless the words start with a match for the pattern's.
fn reading_of(words: [Text], wanted: [Text]) -> Reading? {
  var figure: Figure? = none, words_used = 0, rest_of_word: Str? = none
  for expected in wanted {
    if rest_of_word is none { words_used += 1 }
    word = rest_of_word.take() else try words.get(words_used - 1)
    if expected.contains("#") {
      shown = try text_under(expected, word)
      if shown != overflow_mark { figure = try parse_figure(shown) }
    } else if expected == "*" {
      if may_be_several_columns(word) { return none }
    } else if expected != word {
      // What looks like a time is a label and its figure if the pattern says so, as in "ARM 1:125".
      rest_of_word = try (try word.strip_prefix(expected)).strip_prefix(":")
    }
  }

  place = wanted.find_where(word => word.contains("#")) else panic("a pattern has a #")
  stops_short = wanted[..place].has("*")
    and ((rest_of_word is some(rest) and is_figure(rest, wanted[place]))
      or words[words_used..].any(word => is_figure(word, wanted[place])))
  Reading { figure, stops_short }
}

// The slot is the pattern's word that has the #, such as "#s". Dots straight before the # stand for
// the word's whole run of dots there, so none of those is a decimal point.
fn text_under(slot: Str, word: Str) -> Str? {
  (prefix, suffix) = slot.cut('#')
  var rest = try word.strip_prefix(prefix.trim_end_chars("."))
  if prefix.ends_with(".") { rest = (try rest.strip_prefix(".")).trim_start_chars(".") }
  rest.strip_suffix(try suffix)
}

fn is_figure(word: Str, slot: Str) -> Bool {
  parse_figure(word) is not none
    or (text_under(slot, word) is some(shown) and parse_figure(shown) is not none)
}

// A figure that fills its column, or overflows into asterisks, touches the one before it. Counting
// the two as one word would put the next column's figure in its place.
fn may_be_several_columns(word: Str) -> Bool {
  decimal_points = word.split('.').list()[1..].count(rest => rest.get(0) is some('0'..='9'))
  decimal_points > 1 or word.contains("**")
}

// In a fixed-width report, a wide figure touches its label, so = and : separate words too. A time
// such as 1:30 stays whole, or it would be read as 1.
fn words_of(line: Str) -> List<Text> {
  var spaced = copy line.bytes
  for index, byte in line.bytes {
    is_in_time = index > 0
      and line[index - 1].is_digit()
      and line.get(index + 1) is some(next)
      and next.is_digit()
    if byte == '=' or (byte == ':' and not is_in_time) { spaced[index] = ' ' }
  }

  spaced.words().map(word => word.utf8_lossy())
}

// Accepts Fortran's forms too, such as .5, 12. and 0.125D+02. A negative number isn't a figure: old
// models print one to say that they have no answer, and it would beat every real plan.
fn parse_figure(word: Str) -> Figure? {
  number = try word.replace("D", "E").to_float()
  if number < 0.0 { return none }
  Figure.read(word) else Figure.from_float(number, :half_even)
}
