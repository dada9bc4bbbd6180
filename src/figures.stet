// Finds the figures in the model's report. A pattern is some words from one of its lines, with # in
// place of the figure and * for any other word, as in "NORTH ARM * #" or "MEAN DELAY = #s".
import ./history { Figure }

pub type Pattern = Text where it.count("#") == 1, "needs exactly one #, in place of the figure"

pub type FigureError = missing(Pattern) | stops_short(Pattern) | repeated(Pattern) | too_large

FigureError is Shown {
  fn text(self) -> Text {
    match self {
      :missing(pattern) => "the reply has no figure that matches \"{pattern}\""
      :stops_short(pattern) =>
        "the reply has more figures on the line after \"{pattern}\": add a * for each later column"
      :repeated(pattern) => "the reply has several figures that match \"{pattern}\""
      :too_large => "the reply's figures are too large to add up"
    }
  }
}

// Adds up one figure for each pattern, such as the queue on each arm.
pub fn total(reply: Str, patterns: [Pattern]) -> Figure {
  var sum: Figure = 0
  for pattern in patterns {
    sum = sum.checked_add(only_match(reply, pattern)) else fail FigureError.too_large
  }

  sum
}

fn only_match(reply: Str, pattern: Pattern) -> Figure {
  template = Template(pattern)
  lines = reply.lines()
  if lines.any(line => shows_overflow(line, pattern, template.slot)) {
    fail FigureError.missing(pattern)
  }

  var found: Figure? = none, has_stopped_short = false
  for line in lines {
    words = words_of(line)
    for start in 0..words.size {
      fit = template.fit(words[start..]) else continue
      if fit.skips_asterisks { continue }  // They may be any number of columns.
      figure = parse_figure(fit.in_slot) else continue
      if template.stops_short(fit) {
        has_stopped_short = true
        continue
      }

      if found is not none { fail FigureError.repeated(pattern) }
      found = figure
    }
  }

  if found is none and has_stopped_short { fail FigureError.stops_short(pattern) }
  found else fail FigureError.missing(pattern)
}

// A pattern that has been taken apart. The slot is its word that has the #, such as "DELAY...#s".
data Template { words: List<Text>, slot_place: Size, slot: Slot }
data Slot { prefix: Text, has_dots: Bool, suffix: Text }

fn Template.new(pattern: Str) -> Template {
  words = words_of(pattern)
  for slot_place, word in words {
    (before, some(suffix)) = word.cut('#') else continue
    slot = Slot { prefix: before.trim_end_chars("."), has_dots: before.ends_with("."), suffix }
    return Template { words, slot_place, slot }
  }

  panic("a pattern has a #")
}

// Returns the part of the word that's under the #. Dots straight before the # stand for the word's
// whole run of dots there, so none of those is a decimal point.
fn Slot.content_of(self, word: Str) -> Str? {
  var rest = try word.strip_prefix(@prefix)
  if @has_dots { rest = (try rest.strip_prefix(".")).trim_start_chars(".") }
  rest.strip_suffix(@suffix)
}

// A place where a template fits a line's words, whether or not that puts a figure in its slot.
data Fit {
  in_slot: Str,
  skips_asterisks: Bool,  // One of its * words stands for a word that has a row of them.
  rest_of_word: Str?,     // what it leaves of its last word
  later_words: [Text],
}

// Returns none unless the template fits the first of these words.
fn Template.fit(self, words: [Text]) -> Fit? {
  var in_slot: Str = "", skips_asterisks = false, words_used = 0, rest_of_word: Str? = none
  for place, expected in @words {
    if rest_of_word is none { words_used += 1 }
    word = rest_of_word.take() else try words.get(words_used - 1)
    if place == @slot_place {
      in_slot = try @slot.content_of(word)
    } else if expected == "*" {
      if has_several_decimal_points(word) { return none }
      if word.contains("**") { skips_asterisks = true }
    } else if expected != word {
      // What looks like a time is a label and its figure if the pattern says so, as in "ARM 1:125".
      rest_of_word = try (try word.strip_prefix(expected)).strip_prefix(":")
    }
  }

  Fit { in_slot, skips_asterisks, rest_of_word, later_words: words[words_used..] }
}

// A pattern stops short if it counts columns up to its figure, but leaves a later figure out. That
// one would move under the # unseen, in a row where a whole number ran into its neighbor.
fn Template.stops_short(self, fit: Fit) -> Bool {
  @words[..@slot_place].has("*")
    and ((fit.rest_of_word is some(rest) and is_figure(rest, @slot))
      or fit.later_words.any(word => is_figure(word, @slot)))
}

fn is_figure(word: Str, slot: Slot) -> Bool {
  parse_figure(word) is not none
    or (slot.content_of(word) is some(content) and parse_figure(content) is not none)
}

// A figure that fills its column touches the one before it. Counting the two as one word would put
// the next column's figure in its place.
fn has_several_decimal_points(word: Str) -> Bool {
  word.split('.').list()[1..].count(rest => rest.get(0) is some('0'..='9')) > 1
}

// One column that has overflowed, whatever its width was. It takes three asterisks to keep a slot
// such as "*#*" from finding one in the middle of two that touch.
const overflowed_column = "***"

// A column has room for a space and a figure such as 0.9.
const narrowest_column = 4

// Returns whether the line would match but for asterisks where the figure belongs. Any other line
// that matches is then likely to be a warning about it.
fn shows_overflow(line: Str, pattern: Pattern, slot: Slot) -> Bool {
  is_heading = line.trim_start().starts_with("**")
  if is_heading or not line.contains("**") { return false }

  template = Template(split_asterisks(pattern, slot, 1))  // It may have rows of asterisks too.
  for most_columns in 1..=template.words.count(word => word == "*") + 1 {
    words = words_of(split_asterisks(line, slot, most_columns))
    for start in 0..words.size {
      fit = template.fit(words[start..]) else continue
      if fit.in_slot == overflowed_column and not template.stops_short(fit) { return true }
    }
  }

  false
}

// Rewrites each row of asterisks as the columns that it has room for, since several may have run
// together. Each is set off from its neighbors as the slot expects a figure to be.
fn split_asterisks(line: Str, slot: Slot, most_columns: Int) -> Text {
  var column = ""
  if slot.prefix.is_empty() { column.add(" ") }
  if slot.has_dots { column.add(".") }
  column.add(overflowed_column)
  if slot.suffix.is_empty() { column.add(" ") }

  var rewritten = "", rest = line
  while rest.cut_text("**") is (before, some(after)) {
    rest = after.trim_start_chars("*")
    width = 2 + after.size - rest.size
    rewritten.add(if slot.has_dots { before.trim_end_chars(".") } else { before })
    rewritten.add(column.repeat((width / narrowest_column).clamp(1, most_columns)))
  }

  rewritten + rest
}

// In a fixed-width report, a wide figure touches its label, so = and : separate words too. A time
// such as 1:30 stays whole, or it would be read as 1.
fn words_of(line: Str) -> List<Text> {
  var spaced = copy line.bytes
  for index, byte in line.bytes {
    is_in_time = index > 0
      and line[index - 1].is_digit()
      and line.get(index + 1) is some(next)
      and next.is_digit()
    if byte == '=' or (byte == ':' and not is_in_time) { spaced[index] = ' ' }
  }

  spaced.words().map(word => word.utf8_lossy())
}

// Accepts Fortran's .5, 12. and 0.125D+02 too. A negative number isn't a figure: old models print
// one to say that they have no answer, and it would beat every real plan.
fn parse_figure(word: Str) -> Figure? {
  number = try word.replace("D", "E").to_float()
  if number < 0.0 { return none }
  Figure.read(word) else Figure.from_float(number, :half_even)
}
