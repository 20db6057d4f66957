// A dance card, and the text that it's kept as.
import ./dance { Pairs, starting_pairs }
import ./dyes { Dye, Dyes }
import ./figures { Figure }
import ./plans { Figures }

// These limit a card's file, and not a dance.
pub const most_pairs = 1000
pub const most_beats = 100_000

// Some Windows editors begin a file with this.
const byte_order_mark = "\u{feff}"

// A ring with no dyes wears the first palette's.
pub data Card {
  pairs: Pairs = starting_pairs,
  roses: Dyes? = none,
  thorns: Dyes? = none,
  figures: Figures,
}

pub table Fault  | message: Text {
  unknown_line   | "expected pairs, roses, thorns or figure"
  repeated       | "pairs, roses and thorns come once each at most"
  after_figures  | "pairs, roses and thorns come before the figures"
  bad_pairs      | "expected a number of pairs from 1 to {most_pairs.with_commas()}"
  no_dyes        | "expected at least one color"
  unknown_dye    | "there's no such color"
  bad_figure     | "expected a line such as: figure 1 for 4"
  unknown_figure | "a figure's key is from 1 to {Figure.all.size}"
  no_beats       | "a figure needs at least one beat"
  too_many_beats | "a card has at most {most_beats.with_commas()} beats in all"
  odd_basket     | "the basket needs an even number of pairs"
  no_figures     | "a card needs at least one figure"
}

// `line` counts from 1, and is none if no one line is at fault.
pub data BadCard { fault: Fault, line: Int? }

pub fn BadCard.describe(self) -> Text {
  if @line is some(line) { "line {line}: {@fault.message}" } else { @fault.message }
}

// This takes bytes, since a comment needn't be UTF-8.
pub fn parse(text: [u8]) -> Card {
  claim if succeeds { result.pairs <= 1000 and result.figures.size <= 100_000 }
  claim if succeeds { result.pairs % 2 == 0 or not result.figures.has(:basket) }

  var draft = Draft {}
  for index, line in (text.strip_prefix(byte_order_mark) else text).lines() {
    words = line.words().list()
    if words.is_empty() or words[0].starts_with("#") { continue }
    draft.add_line(words[0].utf8_lossy(), words[1..]) catch fault {
      fail BadCard { fault, line: index + 1 }
    }
  }

  if draft.figures.is_empty() { fail BadCard { fault: :no_figures, line: none } }
  Card {
    pairs: draft.pairs else starting_pairs,
    roses: draft.roses,
    thorns: draft.thorns,
    figures: draft.figures,
  }
}

// A card that's being read.
type Draft {
  pairs: Pairs? = none,
  roses: Dyes? = none,
  thorns: Dyes? = none,
  figures: List<Figure> = [],
}
  claim (@pairs else starting_pairs) <= most_pairs and @figures.size <= most_beats
  claim every figure in @figures { figure.suits(@pairs else starting_pairs) }

fn Draft.add_line(edit self, keyword: Str, values: [[u8]]) {
  match keyword {
    "figure" => @add_figure(values)
    "pairs" | "roses" | "thorns" if not @figures.is_empty() => fail Fault.after_figures
    "pairs" if @pairs is none => @pairs = parse_pairs(values)
    "roses" if @roses is none => @roses = parse_dyes(values)
    "thorns" if @thorns is none => @thorns = parse_dyes(values)
    "pairs" | "roses" | "thorns" => fail Fault.repeated
    else => fail Fault.unknown_line
  }
}

fn Draft.add_figure(edit self, values: [[u8]]) {
  [key, "for", count] = values else fail Fault.bad_figure
  [digit] = key else fail Fault.unknown_figure
  figure = Figure.from_key(Char(digit)) else fail Fault.unknown_figure
  beats = count.parse_size_clamped() else fail Fault.bad_figure
  if beats == 0 { fail Fault.no_beats }
  if beats > most_beats - @figures.size { fail Fault.too_many_beats }
  if not figure.suits(@pairs else starting_pairs) { fail Fault.odd_basket }
  @figures.grow_by(beats, figure)
}

fn parse_pairs(values: [[u8]]) -> Pairs {
  [count] = values else fail Fault.bad_pairs
  pairs = count.parse_digits(10) else fail Fault.bad_pairs
  if not (1 <= pairs <= most_pairs) { fail Fault.bad_pairs }
  pairs
}

fn parse_dyes(names: [[u8]]) -> Dyes {
  if names.is_empty() { fail Fault.no_dyes }
  names.map(name => Dye.from_name(name.utf8_lossy()) else fail Fault.unknown_dye)
}

// Returns the text of the card's file, or none if a file can't hold it. The text is read back,
// which applies a file's limits, and means that a card that wouldn't open is never saved.
pub fn Card.file_text(self) -> Text? {
  claim if result is some(text) { parse(text) == self }

  text = @text()
  reopened = parse(text) catch _ { return none }
  if reopened == self { text } else { none }
}

fn Card.text(self) -> Text {
  var text = "pairs {@pairs}\n"
  if @roses is some(dyes) { text.add("roses {names(dyes)}\n") }
  if @thorns is some(dyes) { text.add("thorns {names(dyes)}\n") }
  for run in @figures.chunks_by(figure => figure) {
    text.add("figure {run[0].key()} for {run.size}\n")
  }

  text
}

fn names(dyes: [Dye]) -> Text { dyes.map(dye => dye.name).join(" ") }
