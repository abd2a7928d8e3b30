import ./ranges { FigureNumber }

fn cite(first: FigureNumber, last: FigureNumber) -> FigureRange {
  FigureRange { series: Series { noun: :figure }, first, last }
}

fn fig(number: FigureNumber) -> Figure { Figure { series: Series { noun: :figure }, number } }

test "a range cites its ends and all between them, and nothing outside it" {
  expect uncited_figures([cite(2, 4)], cite(1, 5).figures()) == [fig(1), fig(5)]
}

test "a figure is missing if it's cited, skipped or declared, and has no caption" {
  expect missing_figures([cite(1, 3)], [fig(1)], Declared { figures: 0 }) == [fig(2), fig(3)]
  expect missing_figures([], [fig(3), fig(1)], Declared { figures: 0 }) == [fig(2)]
  expect missing_figures([], [fig(1)], Declared { figures: 2 }) == [fig(2)]
  expect missing_figures([], [], Declared { figures: 0 }).is_empty()
}

test "one mistyped citation doesn't make all the figures below it missing" {
  expect missing_figures([cite(45, 45)], [fig(1)], Declared { figures: 1 }) == [fig(45)]
}

test "only first mentions decide the order" {
  citations = [cite(1, 1), cite(4, 4), cite(2, 4), cite(1, 1)]
  expect figures_overtaken(citations, fig(4)) == [fig(2), fig(3)]
  expect figures_overtaken(citations, fig(each(1, 2, 3, 5))).is_empty()
}

test "neither an uncited figure nor another series puts a figure out of order" {
  supplement = FigureRange {
    series: Series { noun: :figure, tier: :supplementary },
    first: 1,
    last: 2,
  }

  expect figures_overtaken([cite(1, 1), cite(3, 3), supplement], fig(3)).is_empty()
}

fn main_table(number: FigureNumber) -> Figure { Figure { series: Series { noun: :table }, number } }

test "a table and a figure with the same number don't stand in for each other" {
  second_table = FigureRange { series: Series { noun: :table }, first: 2, last: 2 }
  expect uncited_figures([second_table], [fig(2), main_table(2)]) == [fig(2)]
  expect missing_figures([second_table], [fig(1), fig(2)], Declared {}) == [main_table(2)]
  expect figures_overtaken([second_table, cite(1, 1)], main_table(2)).is_empty()
}

test "figures and tables are each held to their own declared number" {
  expect missing_figures([], [fig(1)], Declared { figures: 1, tables: 2 })
    == [main_table(1), main_table(2)]
}
