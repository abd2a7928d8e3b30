// Each name is written as "given/family".
fn labels_of(names: [Str]) -> List<Text> {
  label_authors(names.map(name => {
    (given, family) = name.cut('/')
    Author { id: 0, given, family: family else "" }
  }))
}

test "initials that nobody shares are enough" {
  expect labels_of(["Ana María/Ruiz", "Jean-Paul/van Dam", "J.R.R./O'Neil", "Sukarno", "/Åberg"])
    == ["A.M.R.", "J.-P.v.D.", "J.R.R.O.", "S.", "Å."]
}

test "a label grows only as far as it has to" {
  expect labels_of(["Wei/Zhang", "Ada/King", "Wen/Zhang", "Wanda/Zielinski"])
    == ["Wei Zhang", "A.K.", "Wen Zhang", "W. Zielinski"]
  expect labels_of(["Sukarno", "Suharto"]) == ["Sukarno", "Suharto"]
}

test "namesakes are numbered" {
  expect labels_of(["Wei/Zhang", "Ada/King", " Wei /Zhang"])
    == ["Wei Zhang (1)", "A.K.", "Wei Zhang (2)"]
  expect labels_of(["", ""]) == ["Unnamed author (1)", "Unnamed author (2)"]
}

test "an accent, a hyphen or a capital doesn't tell initials apart" {
  expect labels_of(["Émile/Roy", "Eva/Reed"]) == ["É. Roy", "E. Reed"]
  expect labels_of(["Jean-Paul/Roy", "John Peter/Reed"]) == ["J.-P. Roy", "J.P. Reed"]
  expect labels_of(["bell/hooks", "Ben/Hall"]) == ["b. hooks", "B. Hall"]
}

expect number_repeats(["Li (2)", "Li", "Li"]) == ["Li (2)", "Li (1)", "Li (3)"]

test "reordering authors with different names doesn't change their labels" {
  names = ["Wei/Zhang", "Wen/Zhang", "Wei/Zhou", "Ada/King", "Al/Khan", "Bo/Li"]
  expect labels_of(names.reversed()) == labels_of(names).reversed()
}

test "nor does a mark that can't be seen, or a space in place of a hyphen" {
  expect labels_of(["Wei/Zhang", "Wen/Zhang\u{200b}"]) == ["Wei Zhang", "Wen Zhang\u{200b}"]
  expect labels_of(["Ana/Gil Paz", "Abe/Gil-Paz"]) == ["Ana Gil Paz", "Abe Gil-Paz"]
}

// Each row is one family name, as a keyboard, a web page or a typesetter might give it.
const spellings: List<List<Text>> = [
  ["Zhang", "Zhang\u{200b}", "\u{202a}Zhang\u{202c}", "Zh\u{ad}ang", "\u{feff} Zhang", "Zhang*"],
  ["Gil-Paz", "Gil Paz", "Gil\u{2010}Paz", "Gil\u{2011}Paz", "Gil–Paz", "Gil-\u{200d}Paz"],
  ["O'Neil", "O’Neil", "O'NEIL\u{200e}"],
]

test "how a name was typed never decides how long a label is" (picks: List<(u8, u8, u8)>) {
  var usual = List<Author>(), varied = List<Author>()
  for (first, last, spelling) in picks.first_items(6) {
    (given, row) = (["Wei", "Wen", "Ada"][first % 3], spellings[last % spellings.size])
    usual.push(Author { id: 0, given, family: row[0] })
    varied.push(Author { id: 0, given, family: row[spelling % row.size] })
  }

  expect label_authors(varied).map(it => legible(it)) == label_authors(usual).map(it => legible(it))
}

fn legible(label: Str) -> Text {
  label.lower_ascii().bytes.filter(byte => byte is 'a'..='z' | '0'..='9' | '.').utf8_lossy()
}

test "a suffix gives no initial, and ends every longer label" (picks: List<(u8, u8)>) {
  suffix = each(" Jr.", ", Jr.", " Sr", " II", " III", " IV")
  plain = picks.first_items(5).map(((given, family)) => Author {
    id: 0,
    given: ["John", "Jane", "Ada"][given % 3],
    family: ["Smith", "Sato", "van Dam"][family % 3],
  })

  meant = label_authors(plain).map(label => match label.cut_text(" (") {
    (name, some(number)) => "{name}{suffix} ({number}"
    else => if label.has(' ') { label + suffix } else { label }
  })

  expect label_authors(plain.map(it => Author { ..it, family: it.family + suffix })) == meant
}

test "the stop of a Jr. doesn't tell labels apart" {
  expect labels_of(["John/Smith Jr.", "Jim/Smith Jr"]) == ["John Smith Jr.", "Jim Smith Jr"]
  expect labels_of(["Al/Li Sr.", "Al/Li Sr"]) == ["Al Li Sr. (1)", "Al Li Sr (2)"]
}

test "nor does a last stop" {
  expect labels_of(["Arun/K", "Anil/K."]) == ["Arun K", "Anil K."]
  expect labels_of(["Arun/K", "Arun/K."]) == ["Arun K (1)", "Arun K. (2)"]
}

expect labels_of(["Naoki/Ii", "Sok/IV", "Tom Lee/III", "John Smith Jr."])
  == ["N.I.", "S.I.", "T.L.", "J.S."]

// Left to the page, these are "A. Okafor", "A. Olsen", "M.-j.P." and "I.S.".
const coauthors = [
  Author { id: 1, given: "Amara", family: "Okafor" },
  Author { id: 2, given: "Anders", family: "Olsen" },
  Author { id: 3, given: "Min-jun", family: "Park" },
  Author { id: 4, given: "Ingrid", family: "Solberg" },
]

fn labels_after_typing(typed: [Str]) -> List<Text> {
  label_authors(List.filled_by(4, at => Author { ..coauthors[at], typed_label: typed[at] }))
}

test "a typed label loses only its spare spaces, and shortens nobody else's" {
  expect labels_after_typing(["  a.\u{a0} ok\t", " \u{a0} ", "MP", ""])
    == ["a. ok", "A. Olsen", "MP", "I.S."]
}

test "a typed label that reads like a worked-out one is numbered, wherever that one stands" {
  typed = each("I.S.", "i.s.", "Í.-S.", "I. S.", "I.S", "I.\u{200b}S.")
  expect labels_after_typing([typed, "", "", ""]) == ["{typed} (2)", "A. Olsen", "M.-j.P.", "I.S."]
  expect labels_after_typing(["", "", "", "A. Olsen"])
    == ["A. Okafor", "A. Olsen", "M.-j.P.", "A. Olsen (2)"]
}

test "a last stop doesn't tell typed labels apart, whatever comes before it" {
  typed = each("M.P", "(M.P.)", "M.P.*", "M.P.\u{200b}")
  expect labels_after_typing([typed, "{typed}.", "", ""])[..2] == [typed, "{typed}. (2)"]
}

test "the first author keeps a label that's typed for several" {
  expect labels_after_typing(["A.O.", "A.O.", "", "a.o."])
    == ["A.O.", "A.O. (2)", "M.-j.P.", "a.o. (3)"]
}

test "a number never makes a label that's typed for someone else" {
  expect labels_after_typing(["X", "X", "X (2)", "X3"]) == ["X", "X (4)", "X (2)", "X3"]
}

test "a label that nobody else is using may be typed" {
  expect labels_after_typing(["A. Olsen", "A. Okafor", "M.J.P.", "I.S."])
    == ["A. Olsen", "A. Okafor", "M.J.P.", "I.S."]
  expect labels_after_typing(["IS", "", "", ""]) == ["IS", "A. Olsen", "M.-j.P.", "I.S."]
}

const tempting_labels = ["", " ", "W.Z.", "w.z", "W. Zhang", "Wei Zhang (2)", "W.Z. (2)", "A.Z."]

test "whatever is typed, labels differ and blank fields keep theirs" (picks: List<(u8, u8, u8)>) {
  authors = picks.first_items(7).map(((given, family, typed)) => Author {
    id: 0,
    given: ["Wei", "Wen", "Ada"][given % 3],
    family: ["Zhang", "Zhou"][family % 2],
    typed_label: tempting_labels[typed % tempting_labels.size],
  })

  labels = label_authors(authors)
  cleared = label_authors(authors.map(it => Author { ..it, typed_label: "" }))
  expect Set.of(labels.map(it => legible(prose.sentence(it)))).size == authors.size
  for at, author in authors {
    if author.typed_label.is_blank() {
      expect labels[at] == cleared[at]
    } else {
      expect labels[at] == author.typed_label or labels[at].starts_with("{author.typed_label} (")
    }
  }
}

const unseen = [
  " ", "\t", "\u{a0}", "\u{3000}", "\u{200b}", "\u{200d}", "\u{2060}", "\u{feff}", "\u{ad}",
  "\u{202a}", "\u{fe0f}", "\u{3164}", "\u{2800}", "\u{1}", "\u{7f}", "\u{e0041}",
]

test "a label counts as typed just when some of it can be seen" (picks: List<u8>) {
  blank = picks.map(pick => "{unseen[pick % unseen.size]}").join("")
  expect labels_after_typing([blank, "", blank, blank]) == labels_after_typing(["", "", "", ""])
  for mark in ["X", "张", "†", "-", "7"] {
    expect labels_after_typing(["", "", "", blank + mark])[3].ends_with(mark)
  }
}
