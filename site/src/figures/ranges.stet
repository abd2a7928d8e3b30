// Figures, and the ranges of them that a manuscript cites. A table is held to the same rules, so
// throughout the code it's a Figure too, in a series whose noun is `:table`.
import ../lists { has_no_repeats }
import ../prose

pub table Noun | singular: Str | plural: Str {
  figure       | "Figure"      | "Figures"
  table        | "Table"       | "Tables"
}

pub table Tier  | qualifier: Str   | prefix: Str {
  main          | ""               | ""
  extended      | "Extended Data " | ""
  supplementary | ""               | "S"
}

// Each series is numbered, and has to be mentioned in order, apart from the others.
pub data Series { noun: Noun, tier: Tier = :main }

// A longer number next to the word "figure" is a year or an amount.
pub type FigureNumber = Int where 1 <= it <= 999
pub type FigureCount = Int where 0 <= it <= 999

pub data Figure { series: Series, number: FigureNumber }

// How many main figures and main tables the author says there are, if she has said.
pub data Declared { figures: FigureCount? = none, tables: FigureCount? = none }

// Only a main series has its number declared.
pub fn Declared.count_in(self, series: Series) -> FigureCount? {
  match (series.noun, series.tier) {
    (:figure, :main) => @figures
    (:table, :main) => @tables
    else => none
  }
}

// A citation of one figure is a range that ends where it starts.
pub data FigureRange { series: Series, first: FigureNumber, last: FigureNumber } where first <= last

pub fn FigureRange.covers(self, figure: Figure) -> Bool {
  figure.series == @series and @first <= figure.number <= @last
}

pub fn FigureRange.figures(self) -> List<Figure> {
  claim every figure: Figure { result.has(figure) == @covers(figure) }

  var figures = List<Figure>()
  for number in @first..=@last { figures.push(Figure { series: @series, number }) }

  figures
}

pub fn Figure.name(self) -> Text { name_figures([self]) }

pub fn in_order(figures: [Figure]) -> List<Figure> {
  claim every figure: Figure { result.has(figure) == figures.has(figure) }
  claim if has_no_repeats(figures) { has_no_repeats(result) }

  figures.sorted_by(figure => (Int(figure.series.noun), Int(figure.series.tier), figure.number))
}

// Names some different figures as an editor would, as in "Figures 1, 3–5 and 7".
pub fn name_figures(figures: [Figure]) -> Text {
  ordered = in_order(figures)
  prose.listed(ordered.chunks_by(figure => figure.series).map(same => name_series(same)))
}

fn name_series(figures: [Figure]) -> Text {
  Series { noun, tier } = figures[0].series
  var parts = List<Text>(), start = 0
  for at, figure in figures {
    if figures.get(at + 1) is some(next) and next.number == figure.number + 1 { continue }
    run = figures[start..at + 1].map(member => "{tier.prefix}{member.number}")
    if run.size > 2 { parts.push("{run[0]}–{run[run.size - 1]}") } else { parts.extend(run) }
    start = at + 1
  }

  "{tier.qualifier}{if figures.size == 1 { noun.singular } else { noun.plural }} {prose.listed(parts)}"
}

test "runs of three or more are named as ranges" {
  mains = [7, 3, 4, 5, 1, 8].map(number => Figure { series: Series { noun: :figure }, number })
  expect name_figures(mains) == "Figures 1, 3–5, 7 and 8"
  others = [
    Figure { series: Series { noun: :figure, tier: :supplementary }, number: 2 },
    Figure { series: Series { noun: :figure, tier: :extended }, number: 1 },
  ]
  expect name_figures(others) == "Extended Data Figure 1 and Figure S2"
  tables = [2, 1].map(number => Figure { series: Series { noun: :table }, number })
  expect name_figures(tables + others) == "Extended Data Figure 1, Figure S2 and Tables 1 and 2"
}
