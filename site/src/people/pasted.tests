import ../helpers { numbered }

test "headings say what each column is, and unknown columns are left out" {
  pasted = "Surname\tFirst name\tPhone\tAffiliation 1\tAffiliation 2\tE-mail\r\nRuiz\tAna María\t555\tLima\tOslo\tana@example.org\r\n\t\t\r\nLi\tBo"
  expect read_authors(pasted) == [
    Author {
      id: 0,
      given: "Ana María",
      family: "Ruiz",
      email: "ana@example.org",
      institutions: ["Lima", "Oslo"],
    },
    Author { id: 0, given: "Bo", family: "Li" },
  ]
}

test "without headings, a cell is known by what's in it" {
  pasted = "Jan van Dam | Software Institute; Oslo | 0000-0002-1825-0097 | Writing - review and editing, visualisation | jan@example.org"
  expect read_authors(pasted) == [
    Author {
      id: 0,
      given: "Jan",
      family: "van Dam",
      email: "jan@example.org",
      orcid: "0000-0002-1825-0097",
      institutions: ["Software Institute", "Oslo"],
      roles: [:visualization, :review_and_editing],
    },
  ]
}

test "a name is split in any of its usual forms" {
  authors = read_authors("Ruiz García, Ana\nBo|Li|Oslo\nAda M. King\nSukarno")
  expect authors.map(author => "{author.given}/{author.family}")
    == ["Ana/Ruiz García", "Bo/Li", "Ada M./King", "/Sukarno"]
}

test "any text can be pasted" (text: Text) {
  expect read_authors(text).all(author => author.has_name())
}

// Each cell of a row, with the headings that someone might put over it.
const headed_cells: List<(Text, List<Text>)> = [
  ("Ana", ["First", "First name", "Given name(s)", "Author first", "First and middle names"]),
  ("Ruiz", ["Last", "Last name", "Family name", "Surname (required)"]),
  ("Yale", ["Affiliation 1", "First affiliation", "Primary institution", "1st institution"]),
  ("Oslo", ["Institution name", "Second affiliation", "Last affiliation", "Other affiliations"]),
  (
    "ana@example.org",
    ["E-mail", "Institution email", "Institution's e-mail", "Work email address", "First email"],
  ),
  ("Software", ["Roles", "First contribution", "Main contributions"]),
  ("", ["Second email", "Third affiliation"]),
  (
    "555",
    ["First author", "Last updated", "Given consent", "Institution phone", "Previous institution"],
  ),
]

test "a cell goes to its own field, however the columns are headed and ordered" (
  picks: List<(u8, u8)>,
) {
  drawn = List
    .filled_by(headed_cells.size, at => {
      (heading, place) = picks.get(at) else (0, 0)
      (place, headed_cells[at].1[heading % headed_cells[at].1.size], headed_cells[at].0)
    })
    .sorted_by(it => it.0)
  cells = drawn.map(it => it.2)

  expect read_authors("{drawn.map(it => it.1).join("\t")}\n{cells.join("\t")}") == [
    Author {
      id: 0,
      given: "Ana",
      family: "Ruiz",
      email: "ana@example.org",
      institutions: cells.filter(cell => cell is "Yale" | "Oslo"),
      roles: [:software],
    },
  ]
}

test "no column of a name overwrites another" {
  pasted = each(
    "Name\tSurname\nAna\tRuiz",
    "Name\tFirst name\tLast name\nAna Ruiz\tAna\tRuiz",
    "First name\tLast name\tFull name\nAna\tRuiz\t",
    "First name\tLast name\tAuthor #\nAna\tRuiz\t1",
  )
  expect read_authors(pasted) == [Author { id: 0, given: "Ana", family: "Ruiz" }]
}

// Each of these sets of headings and cells says all of one name.
const name_layouts: List<List<(Text, Text)>> = [
  [("First name", "Ana María"), ("Last name", "Ruiz")],
  [("First name", "Ana"), ("Middle name", "María"), ("Last name", "Ruiz")],
  [("Name", "Ana María"), ("Surname", "Ruiz")],
  [("Name", "Ana"), ("Middle name", "María"), ("Surname", "Ruiz")],
  [("Name", "Ana Ruiz"), ("Middle name", "María")],
  [("First name", "Ana María"), ("Name", "Ruiz")],
  [("Name", "Ana María Ruiz"), ("First name", "Ana María"), ("Last name", "Ruiz")],
  [("Name", "Ana María Ruiz"), ("First name", ""), ("Last name", "")],
  [("Name", "Ana María Ruiz"), ("Last name", "Ruiz")],
  [("Name", "Ana María Ruiz"), ("First name", "Ana")],
  [("Given names", "Ana María"), ("First surname", "Ruiz"), ("Last name 2", "")],
  [("First and last name", "Ana María Ruiz")],
  [("Last name, first name", "Ruiz, Ana María")],
  [("Name of author", "Ana María Ruiz")],
  [("Co-author", "Ana María Ruiz")],
]

const other_cells: List<(Text, Text)> = [
  ("Author #", "1"), ("Full name", ""), ("ORCID", "0000-0002-1825-0097"), ("ORCID verified", "yes"),
  ("Affiliation1", "Yale"), ("Institution country", "USA"), ("Co-first author", "yes"),
]

test "an author is read whole from any columns, in any order" (places: List<u8>) {
  for layout in name_layouts {
    cells = layout + other_cells
    drawn = List
      .filled_by(cells.size, at => (places.get(at) else 0, cells[at]))
      .sorted_by(it => it.0)
      .map(it => it.1)
    pasted = "{drawn.map(it => it.0).join("\t")}\n{drawn.map(it => it.1).join("\t")}"
    ana = Author {
      id: 0,
      given: "Ana María",
      family: "Ruiz",
      orcid: "0000-0002-1825-0097",
      institutions: ["Yale"],
    }

    expect (pasted, read_authors(pasted)) == (pasted, [ana])
  }
}

test "without headings, a second given name doesn't make a family name an institution" {
  expect read_authors("Bo\tLi\tOslo\nAna María\tRuiz\tYale\nCy\tOde\tPune")[1]
    == Author { id: 0, given: "Ana María", family: "Ruiz", institutions: ["Yale"] }
}

test "without headings, an unusual name is read like the rest of its sheet" (place: u8) {
  (given, family) = each(("Ana María", "Ruiz"), ("J. R.", "van Dam"), ("", "Sukarno"), ("", "张伟"))
  var authors: List<Author> = [
    Author { id: 0, given: "Bo", family: "Li", institutions: ["Botany, Oslo"] },
    Author { id: 0, given: "Cy", family: "Ode", institutions: ["Pune University"] },
  ]
  authors.insert(place % 3, Author { id: 0, given, family, institutions: ["Yale"] })
  for gap in [" ", "\u{a0}", "\t"] {
    pasted = authors.map(it => "{it.given}{gap}{it.family}\t{it.institutions[0]}").join("\n")
    expect (pasted, read_authors(pasted)) == (pasted, authors)
  }
}

test "what follows a name changes nothing but the end of its family name, in any columns" {
  (suffix, gap) = (each("", "Jr.", "Sr", "II", "III", "IV"), each(" ", ", ", ",", ",\u{a0}"))
  sheets = name_layouts
      .map(it => "{it.map(cell => cell.0).join("\t")}\n{it.map(cell => cell.1).join("\t")}")
      .map(sheet => if sheet.contains("Ruiz,") {
        "{sheet}#"
      } else {
        sheet.replace("Ruiz", "Ruiz#")
      })
    + ["Jan van Dam# | Yale", "Ana | Ruiz# | Yale", "Name | Surname\nAna Ruiz | Ruiz#"]
  for degrees in ["", "PhD", "M.D.", "MSc", "M.P.H", "MD_Ph.D.", "Ph. D.", "MD/PhD", "MD, MS_MPH"] {
    ending = [suffix, degrees].filter(it => it != "").map(it => "_{it}").join("").replace("_", gap)
    for sheet in sheets {
      var meant = read_authors(sheet.replace("#", ""))[0]
      meant.family = tidy("{meant.family} {suffix}")
      pasted = sheet.replace("#", ending)
      expect (pasted, read_authors(pasted)) == (pasted, [meant])
    }
  }
}

test "a Jr. ends up after the family name, wherever it was written" {
  pasted = each(
    "Smith Jr., John",
    "Smith, Jr., John",
    "Smith, John, Jr.",
    "John Smith, MD, Jr.",
    "First | Last\nJohn Jr. | Smith",
  )
  expect read_authors(pasted) == [Author { id: 0, given: "John", family: "Smith Jr." }]
}

test "a name or initials that look like a degree or a suffix are kept" {
  (pasted, meant) = each(
    ("Rahman, MD", "MD/Rahman"),
    ("Rahman, MD, PhD", "MD/Rahman"),
    ("Abdur Rahman, Md.", "Md./Abdur Rahman"),
    ("MD Abdur Rahman", "MD Abdur/Rahman"),
    ("Smith Jr., M.D.", "M.D./Smith Jr."),
    ("Ivanov, IV", "IV/Ivanov"),
    ("Gil Paz, I.V.", "I.V./Gil Paz"),
    ("Gil Paz, M.A.", "M.A./Gil Paz"),
    ("Wei Li MA", "Wei Li/MA"),
    ("Naoki Ii", "Naoki/Ii"),
    ("First | Last\nAbdur Rahman | MD", "Abdur Rahman/MD"),
  )
  expect read_authors(pasted).map(author => "{author.given}/{author.family}") == [meant]
}

const unheaded_sheets = [
  "Ana Ruiz\tYale\nBo Li\tMIT",
  "Ana\tRuiz\tYale\nBo\tLi\tMIT",
  "Ruiz, Ana\nSukarno",
  "Ana María\tRuiz\tYale\nBo\tLi\tMIT\nCy\tOde\tPune",
  "Ana Ruiz, PhD\t0000000218250097\tSoftware",
]

test "numbering a list changes none of its authors" (first: u16) {
  for layout in ["#\t@", "#.\t@", " # \t@", "#. @", "# @", "@\t#"] {
    for sheet in unheaded_sheets {
      pasted = numbered(sheet.lines(), layout, first: first)
      expect (pasted, read_authors(pasted)) == (pasted, read_authors(sheet))
    }

    for cells in name_layouts {
      (headings, row) = (cells.map(it => it.0).join("\t"), cells.map(it => it.1).join("\t"))
      above = if layout.has('\t') {
        layout.replace("#", "Author #").replace("@", headings)
      } else {
        headings
      }

      pasted = "{above}\n{numbered([row], layout, first: first)}"
      expect (pasted, read_authors(pasted)) == (pasted, read_authors("{headings}\n{row}"))
    }
  }
}

expect read_authors("1\n2.\t\n3\t\tSukarno") == [Author { id: 0, family: "Sukarno" }]

test "a title before a whole name changes nothing, in any columns" {
  title = each("Dr ", "Dr. ", "Dr.", "Prof ", "Prof.\u{a0}", "Prof. Dr. ", "prof. dr. ")
  sheets = name_layouts
      .map(it => "{it.map(cell => cell.0).join("\t")}\n{it.map(cell => cell.1).join("\t")}")
      .map(sheet => sheet.replace("Ana", "#Ana"))
    + [
      "#Ana Ruiz",
      "#Ruiz, Ana | Yale",
      "1. #Jan van Dam Jr., PhD | Yale",
      "#Ana | Ruiz | Yale",
      "Bo | Li\n#Ana | Ruiz\nCy | Ode",
    ]
  for sheet in sheets {
    pasted = sheet.replace("#", title)
    expect (pasted, read_authors(pasted)) == (pasted, read_authors(sheet.replace("#", "")))
  }

  for row in ["Ana Ruiz | Yale", "Ana | Ruiz | Yale"] {
    expect read_authors("{title} | {row}") == read_authors(row)
  }
}

test "a title stays if only one word would be left, and so does what only looks like one" {
  (pasted, meant) = each(
    ("Dr. Ruiz | Yale", "Dr./Ruiz"),
    ("Dr. | Ruiz | Yale", "Dr./Ruiz"),
    ("Prof Ruiz, PhD", "Prof/Ruiz"),
    ("Dr. Smith Jr.", "Dr./Smith Jr."),
    ("First | Last\nDr | Ruiz", "Dr/Ruiz"),
    ("Drew Ana Ruiz", "Drew Ana/Ruiz"),
    ("DR Gil Paz", "DR Gil/Paz"),
    ("First | Last\nAna María | Prof", "Ana María/Prof"),
  )
  expect read_authors(pasted).map(author => "{author.given}/{author.family}") == [meant]
}
