fn likeness(first: Str, second: Str) -> Likeness? {
  found = compare(Name(first), Name(second))
  expect compare(Name(second), Name(first)) == found
  found
}

test "the usual ways of retyping a name are noticed" {
  expect likeness("Université de Genève", "universite geneve.") == :punctuation
  expect likeness("Ecology & Evolution, Yale", "Ecology and Evolution; Yale") == :punctuation
  expect likeness("Dept. of Biol., Univ. of Oslo", "Department of Biology, University of Oslo")
    == :abbreviation
  expect likeness("MIT, Cambridge, USA", "Massachusetts Institute of Technology, Cambridge, U.S.A.")
    == :abbreviation
  expect likeness("Oxford University", "University of Oxford") == :order
  expect likeness("Karolinska Institute", each("Karolinksa Institute", "Karolinska Insitute"))
    == :spelling
  expect likeness("Cancer Centre", "Cancer Center") == :spelling
  expect likeness("Kyoto University", "Kyoto University, Kyoto 606-8501, Japan") == :address
  expect likeness("北京大学", "北京大学。") == :punctuation
}

test "different institutions aren't taken for one" {
  expect likeness("Department of Ecology, Yale", "Department of Geology, Yale") is none
  expect likeness("Department of Ecology, Yale", "Yale") is none
  expect likeness("University of California, Davis", "University of California, Irvine") is none
  expect likeness("Michigan State University", "University of Michigan") is none
  expect likeness("CNRS UMR 51750", "CNRS UMR 51751") is none
  expect likeness("University of York", "University of Cork") is none
  expect likeness("北京大学", "南京大学") is none
}

test "any two texts can be compared" (first: Text, second: Text) {
  _ = compare(Name(first), Name(second))
  expect compare(Name(first), Name(first)) == :punctuation
}

expect likeness("King's College London", "Kings College London") == :punctuation

test "a name is noticed whichever marks inside its words are kept, dropped or spaced" (
  picks: List<u8>,
) {
  name = "St. Mary's Children's Hospital, Sun Yat-sen University"
  var retyped = "", marks_seen = 0
  for char in name.chars {
    is_mark = char is '\'' | '-' | '.'
    pick = if is_mark { (picks.get(marks_seen) else 0) % 3 } else { 0 }
    retyped.add(["{char}", "", " "][pick])
    if is_mark { marks_seen += 1 }
  }

  expect likeness(name, retyped) == :punctuation
  expect likeness(name, retyped.replace("University", "Univ.")) == :abbreviation
  expect likeness(name, "{retyped}, China") == :address
}
