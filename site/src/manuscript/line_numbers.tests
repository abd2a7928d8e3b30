fn numbered(layout: Str, first: Int, count: Int) -> Text {
  List.filled_by(count, at => layout.replace("#", "{first + at}")).join("\n")
}

test "it takes ten lines in a row, blank ones aside" {
  (layout, kept) = each(
    ("# We dug 7", "We dug 7"),
    ("7 were dug\t#", "7 were dug"),
    ("00# We dug #", "We dug"),
    ("# We dug\r\n ", "We dug\n"),
    ("#", ""),
  )
  expect without_line_numbers(numbered(layout, 95, 9)) is none
  expect without_line_numbers(numbered(layout, 95, 10)) == numbered(kept, 95, 10)
}

test "a number has to be bare" {
  layout = each("#. Ito", "[#] Ito", "+# Ito", "#a Ito", "Ito #.", "Ito–#", "Ito # Ito")
  expect without_line_numbers(numbered(layout, 1, 12)) is none
}

expect without_line_numbers("9223372036854775807 a 99999999999999999999\n".repeat(12)) is none

type Length = Int where 1 <= it <= 14

test "each run is judged alone, and a short one keeps its numbers" (runs: List<(Length, Bool)>) {
  var pasted = "", meant = ""
  for (length, is_at_start) in runs {
    // The count starts again, as it may on each page.
    run = numbered(if is_at_start { "# Kelp" } else { "Kelp #" }, 1, length)
    pasted.add("{run}\n")
    meant.add(if length >= 10 { "Kelp\n".repeat(length) } else { "{run}\n" })
  }

  expect (without_line_numbers(pasted) else pasted) == meant
}
