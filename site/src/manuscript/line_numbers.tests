import ../helpers { numbered }

test "it takes ten lines in a row, blank ones aside" {
  (layout, kept) =
    each(("# @ 7", "@ 7"), ("7 @\t#", "7 @"), ("00# @ #", "@"), ("# @\r\n ", "@\n"), ("#", ""))
  lines = List.filled(10, "We dug")
  expect without_line_numbers(numbered(lines[..9], layout, first: 95)) is none
  expect without_line_numbers(numbered(lines, layout, first: 95)) == numbered(lines, kept)
}

test "a number has to be bare" {
  layout = each("#. @", "[#] @", "+# @", "#a @", "@ #.", "@–#", "@ # @")
  expect without_line_numbers(numbered(List.filled(12, "Ito"), layout)) is none
}

expect without_line_numbers("9223372036854775807 a 99999999999999999999\n".repeat(12)) is none

type Length = Int where 1 <= it <= 14

test "each run is judged alone, and a short one keeps its numbers" (runs: List<(Length, Bool)>) {
  var pasted = "", meant = ""
  for (length, is_at_start) in runs {
    // The count starts again, as it may on each page.
    run = numbered(List.filled(length, "Kelp"), if is_at_start { "# @" } else { "@ #" })
    pasted.add("{run}\n")
    meant.add(if length >= 10 { "Kelp\n".repeat(length) } else { "{run}\n" })
  }

  expect (without_line_numbers(pasted) else pasted) == meant
}
