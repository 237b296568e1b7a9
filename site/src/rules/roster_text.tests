import ./example

test "a roster reads back as it was written" {
  people = example.start().roster
    + [Founder { name: `Al "Jr", PhD`, employer: "A, B & Co", hours: 0, dollars: 7 }]
  expect parse(write(people)).people == people
}

test "a spreadsheet's rows can be pasted, and a name is enough" {
  expect parse(
    "Name\tEmployer\tHours\tDollars\r\nAnn\tAcme\t1,200\t$40,000\r\n\r\n Bob \r\nCal, Acme, 5"
  ).people
    == [
      Founder { name: "Ann", employer: "Acme", hours: 1200, dollars: 40_000 },
      Founder { name: "Bob", hours: 0, dollars: 0 },
      Founder { name: "Cal", employer: "Acme", hours: 5, dollars: 0 },
    ]
}

fn complaint(text: Str) -> Text {
  _ = parse(text) catch mistake { return mistake.message }
  "none"
}

test "a mistake is explained, with its line" {
  expect complaint("") == "There has to be at least one founder."
  expect complaint("Ann\n\nBob,,lots") == "Line 3: “lots” isn’t a whole number."
  expect complaint("Ann\t\t1,5") == "Line 1: “1,5” isn’t a whole number."
  expect complaint("Ann,,-1") == "Line 1: hours go from 0 to 20,000."
  expect complaint("Ann,,1,1000001") == "Line 1: dollars go from 0 to 1,000,000."
  expect complaint("Ann,Acme,5,40,000").contains("more than four entries")
  expect complaint("\"Ann").contains("quotes")
  expect complaint("Ann, \"Smith; Jones\",10,400").contains("quotes")
  expect complaint("Ann,,.00") == "Line 1: “.00” isn’t a whole number."
  expect complaint("Name,Employer,Afterhours\nAnn").contains("in that order")
  expect complaint("Ann\nann") == "There's already a founder called ann."
}

test "no text makes the reader panic" (text: Text) { _ = complaint(text) }

// Whatever a browser shows as a gap between words.
const gaps: List<Text> = [" ", "\t", "\n", "\r", "\u{A0}", "\u{2009}", "\u{202F}", "\u{3000}"]

// Words that mean something to the reader of a list.
const words: List<Text> = ["Ann", "Name", "hours", "42", "$5", ",", ";", "\"", "a\"b", "é"]

test "any roster reads back with the same amounts, and with its names as they look" (
  drawn: List<(List<(u8, u8)>, Hours, Dollars)>,
) {
  var people = List<Founder>(), as_seen = List<Founder>()
  for at, (pieces, hours, dollars) in drawn.first_items(14) {
    spaced = pieces.first_items(3).map(((word, gap)) => {
      words[word % words.size] + gaps[gap % gaps.size].repeat(1 + gap / 128)
    })

    plain = pieces.first_items(3).map(((word, _)) => words[word % words.size])
    people.push(Founder {
      name: "{spaced.join("")}{at}",
      employer: spaced.join(""),
      hours,
      dollars,
    })

    as_seen.push(Founder {
      name: (plain + ["{at}"]).join(" "),
      employer: plain.join(" "),
      hours,
      dollars,
    })
  }

  if not people.is_empty() { expect parse(write(people)).people == as_seen }
}

const unseen: List<Text> = ["\u{AD}", "\u{200B}", "\u{200E}", "\u{200F}", "\u{2060}", "\u{FEFF}"]

test "invisible characters make no difference to a list, wherever they are" (
  marks: List<(u8, u8)>,
) {
  // The joiners in the last name change how its letters and its picture are drawn, so they stay.
  list = "Name,Employer\n\"Lee, Ann\",Red Hat,10,$5\n\nZo\u{200C}ë 👩\u{200D}💻"
  var pieces = list.char_list().map(letter => "{letter}")
  for (place, mark) in marks {
    pieces.insert(place % (pieces.size + 1), unseen[mark % unseen.size])
  }

  expect parse(pieces.join("")).people == [
    Founder { name: "Lee, Ann", employer: "Red Hat", hours: 10, dollars: 5 },
    Founder { name: "Zo\u{200C}ë 👩\u{200D}💻", hours: 0, dollars: 0 },
  ]
}

test "a row of headings isn't a founder, however few columns it has" {
  expect parse("Name\tEmployer\nAnn\tAcme").people
    == [Founder { name: "Ann", employer: "Acme", hours: 0, dollars: 0 }]
  expect parse("\nName\nAnn").people == [Founder { name: "Ann", hours: 0, dollars: 0 }]
  expect parse("Who,Company,Hours,Given\nAnn").people.size == 1
}

test "a founder isn't dropped as a row of headings" {
  expect complaint("Ann\nBob,Acme,hours") == "Line 2: “hours” isn’t a whole number."
  expect complaint("Bob,Acme,hours,500\nAnn") == "Line 1: “hours” isn’t a whole number."
  expect parse("Name,Employer,0,0").people.size == 1
  expect complaint("Bob,Acme,10 hours\nAnn") == "Line 1: “10 hours” isn’t a whole number."
  expect complaint("Bob,Acme,ten hours,$4k\nAnn") == "Line 1: “ten hours” isn’t a whole number."
  expect parse("Bob,After Hours\nAnn").people.size == 2
}

test "an entry that's plainly in the wrong column is refused" {
  expect complaint("Ann\tAcme\t$500") == "Line 1: “$500” is where the hours go. Put 0 before it."
  expect complaint("Ann\t500\t2000")
    == "Line 1: “500” is where the employer goes. Put an empty entry before it."
  expect complaint("Ann,,40,000")
    == "Line 1: “000” starts with a zero. Leave commas out of numbers."
  expect complaint("Employer,Name,Hours,Dollars\nAcme,Ann,1,2")
    == "Line 1: the columns have to be name, employer, hours and dollars, in that order."
}

test "a spreadsheet's longer headings and its amounts with no cents are read" {
  titles = "Name\tEmployer\tHours worked\tDollars given"
  expect parse("{titles}\nAnn\tAcme\t1,200.00\t$4,000.00").people
    == [Founder { name: "Ann", employer: "Acme", hours: 1200, dollars: 4000 }]
  expect complaint("{titles}\nAnn\tAcme\t1,200.00\t$4,000.50")
    == "Line 2: “$4,000.50” isn’t a whole number."
  expect complaint("Name\tEmployer\tDollars given\tHours worked\nAnn\tAcme\t1,200.00\t$4,000.00")
    == "Line 1: the columns have to be name, employer, hours and dollars, in that order."
}

test "a line that's separated by semicolons is refused, but a name can have one" {
  expect complaint("Ann,Acme,10,400\nBob;Acme;20;100")
    == "Line 2: separate the entries with commas or tabs."
  expect parse("Ann,Smith; Jones,10,400").people
    == [Founder { name: "Ann", employer: "Smith; Jones", hours: 10, dollars: 400 }]
  expect parse("Ann\tSmith; Jones").people[0].employer == "Smith; Jones"
}

test "a line with a tab is refused if all that it has is one entry with a comma or a semicolon" {
  line = each(
    "Ann,Acme,0,900\t",
    "Ann;Acme\t \t\t\t\t",
    "Lee, Ann\t\t\t",
    "\"Lee, Ann\"\t\"\"",
    "Ann,\"Acme, Inc.\",0,900\t",
    "Name,Employer,Hours,Dollars\t",
  )
  expect complaint("{line}\nBob") == "Line 1: separate the entries with commas or tabs, not both."
  expect complaint("Lee, Ann\t\t0\nBob\t") == "none"
}

test "a line that's parted wrongly gets one complaint, even if it has several faults" {
  quotes = "quotes have to go round a whole entry, with no space outside them."
  semicolons = "separate the entries with commas or tabs."
  both = "separate the entries with commas or tabs, not both."
  too_many = "there are more than four entries. Leave commas out of numbers."
  (line, expected) = each(
    (`Robert "Bob" Lee`, quotes),
    (`Robert "Bob" Lee;Acme`, quotes),
    ("Robert \"Bob\" Lee\tAcme\t0\t900\t", quotes),
    ("Ann,Smith; Jones", semicolons),
    (`Ann;"Acme"`, semicolons),
    ("Ann;Acme\t", both),
    ("Ann;\"Acme\"\t\t\t\t", both),
    ("Ann,Acme,0,900,", too_many),
    ("Ann,Smith; Jones,0,900,", too_many),
    ("Ann\tAcme\t0\t900\t", too_many),
  )

  expect complaint(line) == "Line 1: {expected}"
}

test "only tabs part a line that has one, and only commas part any other" {
  expect parse("\"Robert \"\"Bob\"\" Lee\"\nAnn|Acme\nCal\tAcme,0,900").people == [
    Founder { name: `Robert "Bob" Lee`, hours: 0, dollars: 0 },
    Founder { name: "Ann|Acme", hours: 0, dollars: 0 },
    Founder { name: "Cal", employer: "Acme,0,900", hours: 0, dollars: 0 },
  ]
}

table Column | title: Str {
  person     | "Name"
  company    | "Employer"
  work       | "Hours"
  money      | "Dollars"
}

// As a spreadsheet shows it.
fn Column.cell(self, founder: Founder) -> Text {
  match self {
    :person => founder.name
    :company => founder.employer
    :work => founder.hours.with_commas()
    :money => "${founder.dollars.with_commas()}"
  }
}

test "a spreadsheet's columns are read rightly or refused, whichever of them it has" (
  chosen: List<Column>,
  has_headings: Bool,
  amounts: List<(Hours, Dollars)>,
) {
  // Without headings, nothing could tell a name from an employer, so the columns stay in order.
  var columns = List<Column>()
  for column in chosen + [:person] {
    if not columns.has(column) { columns.push(column) }
  }

  if not has_headings { columns.sort_by(column => Int(column)) }

  var lines = List<Text>(), people = List<Founder>()
  if has_headings {
    lines.push(columns.map(column => Text(column.title)).join("\t"))
  }

  for at, (hours, dollars) in [(Hours(7), Dollars(9))].list() + amounts.first_items(13) {
    founder = Founder {
      name: "P{at}",
      employer: if columns.has(:company) { "Acme {at}" } else { "" },
      hours: if columns.has(:work) { hours } else { 0 },
      dollars: if columns.has(:money) { dollars } else { 0 },
    }

    people.push(founder)
    lines.push(columns.map(column => column.cell(founder)).join("\t"))
  }

  if Column.all[..columns.size] == columns {
    expect parse(lines.join("\n")).people == people
  } else {
    expect parse(lines.join("\n")) fails Mistake { .. }
  }
}

const hours_titles: List<Text> = [
  "Hours", "Hours worked", "TOTAL HOURS", "Work (hours)", "hours/year",
]

table Separator | text: Str {
  tab           | "\t"
  comma         | ","
  semicolon     | ";"
}

test "however a spreadsheet is titled, formatted and saved, it's read rightly or refused" (
  separator: Separator,
  title: u8,
  names_columns_its_own_way: Bool,
  has_cents: Bool,
  is_quoted: Bool,
  amounts: List<(Hours, Dollars)>,
) {
  first: List<Text> = if names_columns_its_own_way {
    ["Who", "Company"]
  } else {
    ["Name", "Employer"]
  }

  var rows: List<List<Text>> = [first + [hours_titles[title % hours_titles.size], "Dollars given"]]
  var people = List<Founder>()
  cents = if has_cents { ".00" } else { "" }
  for at, (hours, dollars) in [(Hours(0), Dollars(4000))].list() + amounts.first_items(13) {
    people.push(Founder { name: "P{at}", employer: "After Hours", hours, dollars })
    cells: List<Text> = [
      "P{at}",
      "After Hours",
      "{hours.with_commas()}{cents}",
      "${dollars.with_commas()}{cents}",
    ]
    rows.push(
      if is_quoted or separator == :tab { cells } else { cells.map(cell => cell.replace(",", "")) }
    )
  }

  quote = if is_quoted { "\"" } else { "" }
  lines = rows.map(row => row.map(cell => "{quote}{cell}{quote}").join(separator.text))
  if separator == :semicolon {
    for line in lines {
      expect complaint(line) == "Line 1: separate the entries with commas or tabs."
    }
  } else {
    expect parse(lines.join("\n")).people == people
      and parse(lines[1..].join("\n")).people == people
  }
}

test "cents are never rounded away, or read as more dollars" (dollars: Dollars, cents: u8) {
  cell = "${dollars.with_commas()}.{(1 + cents % 99).zero_pad(2)}"
  expect complaint("Ann\t\t0\t{cell}") == "Line 1: “{cell}” isn’t a whole number."
}

// What a spreadsheet or an editor can leave at either end of a line, where nobody sees it.
table Stray   | text: Str {
  nothing     | ""
  space       | " "
  tab         | "\t"
  spaced_tab  | " \t\u{A0}"
  empty_cells | "\t\t\t\t"
  hidden_tab  | "\u{200B}\t\u{200B}"
}

test "blanks round a line never change who's in a list, though they may have it refused" (
  separator: Separator,
  is_quoted: Bool,
  drawn: List<(Stray, Stray, u8, Hours, Dollars)>,
) {
  var people = List<Founder>(), lines = List<Text>()
  for at, (before, after, length, hours, dollars) in drawn.first_items(3) {
    entries = 1 + length % 4
    founder = Founder {
      name: "P{at}",
      employer: if entries > 1 { "Acme" } else { "" },
      hours: if entries > 2 { hours } else { 0 },
      dollars: if entries > 3 { dollars } else { 0 },
    }

    quote = if is_quoted { "\"" } else { "" }
    cells: List<Text> = [founder.name, founder.employer, "{founder.hours}", "{founder.dollars}"]
    line = cells[..entries].map(cell => "{quote}{cell}{quote}").join(separator.text)
    people.push(founder)
    lines.push("{before.text}{line}{after.text}")
  }

  found = parse(lines.join("\n")) catch _ { return }
  expect found.people == people
}
