// The example card in README.md, which many tests dance.
pub const may = """
  # May morning
  pairs 4
  roses scarlet gold
  thorns white
  figure 1 for 4
  figure 6 for 8
  """

const may_file: [u8] = embed "../may.txt"

expect may_file == "{may}\n".bytes

// Reads a card whose lines are parted by slashes.
pub fn card_of(lines: Str) -> Card { parse(lines.replace(" / ", "\n")) }

test "a card gives its pairs, its colors and a figure for each beat" {
  expect parse(may) == Card {
    pairs: 4,
    roses: [:scarlet, :gold],
    thorns: [:white],
    figures: List.filled(4, Figure.over_one) + List.filled(8, Figure.basket),
  }
}

expect card_of("figure 7 for 1") == Card { pairs: 6, figures: [:barbers_pole] }

expect card_of("thorns sky / pairs 1 / roses lime teal / figure 2 for 1")
  == Card { pairs: 1, roses: [:lime, :teal], thorns: [:sky], figures: [:over_two] }

test "blank lines, comments, extra spaces and what Windows adds are ignored" {
  text: List<u8> = each(
    copy may.replace("\n", "\r\n").bytes,
    concat(["\u{feff}", may, "\r\n"]),
    concat(["\n \t\n  ", may.replace(" ", " \t ").replace("\n", "  \n\n  #figure 9\n ")]),
    concat(["# F", [0xea], "te, in Latin-1\n", may]),
  )
  expect parse(text) == parse(may)
}

test "a card may be as large as the limits" {
  card = card_of("pairs 1000 / figure 6 for 99999 / figure 7 for 1")
  expect card.pairs == 1000 and card.figures.size == 100_000
}

const bad_cards: List<(Text, Fault, Int?)> = [
  ("pairs 3 / # a note / figure 6 for 2", :odd_basket, 3),
  ("pairs 1 /  / figure 1 for 1 / figure 6 for 1 / figure 9 for 1", :odd_basket, 4),
  ("roses scarlet mauve / figure 1 for 1", :unknown_dye, 1),
  ("thorns / figure 1 for 1", :no_dyes, 1),
  ("figure 1 for 2 / pairs 4", :after_figures, 2),
  ("figure 6 for 2 / pairs 3", :after_figures, 2),
  ("figure 1 for 2 / roses gold", :after_figures, 2),
  ("figure 1 for 2 / thorns gold", :after_figures, 2),
  ("pairs 6 / pairs 6 / figure 1 for 1", :repeated, 2),
  ("roses gold / thorns sky / roses gold", :repeated, 3),
  ("thorns sky / thorns sky", :repeated, 2),
  ("figure 8 for 1", :unknown_figure, 1),
  ("figure 0 for 1", :unknown_figure, 1),
  ("figure 01 for 1", :unknown_figure, 1),
  ("figure 12 for 1", :unknown_figure, 1),
  ("figure +1 for 1", :unknown_figure, 1),
  ("figure ² for 1", :unknown_figure, 1),
  ("figure 1 for 0", :no_beats, 1),
  ("figure 1 for -1", :bad_figure, 1),
  ("figure 1 for", :bad_figure, 1),
  ("figure 1 by 4", :bad_figure, 1),
  ("figure 1 for 4 # plain", :bad_figure, 1),
  ("pairs 1001 / figure 1 for 1", :bad_pairs, 1),
  ("pairs 0", :bad_pairs, 1),
  ("pairs 4 4", :bad_pairs, 1),
  ("pairs 99999999999999999999", :bad_pairs, 1),
  ("figure 1 for 100000 / figure 2 for 1", :too_many_beats, 2),
  ("figure 1 for 1 / figure 1 for 99999999999999999999", :too_many_beats, 2),
  ("Pairs 4", :unknown_line, 1),
  ("", :no_figures, none),
  ("# a note / pairs 4", :no_figures, none),
]

test "a bad card is refused for its first fault" {
  (lines, fault, line) = each(bad_cards)
  expect card_of(lines) fails BadCard(bad) and bad == BadCard { fault, line }
}

test "a damaged card is read or refused, with no panic" (at: u8, damage: List<u8>) {
  cut = at % may.size
  _ = parse(concat([may.bytes[..cut], damage, may.bytes[cut..]])) catch BadCard(_) {}
}

expect card_of(
  "thorns sky / roses gold lime / figure 2 for 1 / figure 2 for 2 / figure 1 for 1 / figure 2 for 1"
).file_text()
  == "pairs 6\nroses gold lime\nthorns sky\nfigure 2 for 3\nfigure 1 for 1\nfigure 2 for 1\n"

type FilePairs = Size where 1 <= it <= 1000

test "any card within the limits is written, and reads back the same" (
  pairs: FilePairs,
  roses: Dyes?,
  thorns: Dyes?,
  called: Figures,
) {
  figures = called.map(figure => if figure.suits(pairs) { figure } else { :over_two })
  card = Card { pairs, roses, thorns, figures }
  expect card.file_text() is some(text) and parse(text) == card
}

test "a card is written up to the limits, and not beyond them" {
  (pairs, beats, fits) = each((1000, 100_000, true), (1001, 1, false), (2, 100_001, false))
  dyes = List.filled_by(pairs, number => Dye.all[number % Dye.all.size])
  figures = List.filled_by(beats, beat => Figure.all[beat % Figure.all.size])
  card = Card { pairs, roses: dyes, thorns: dyes, figures }
  expect (card.file_text() is not none) == fits
}
