import ./example

test "a roster reads back as it was written" {
  people = example.start().roster
    + [Founder { name: `Al "Jr", PhD`, employer: "A, B & Co", hours: 0, dollars: 7 }]
  expect parse(write(people)) == people
}

test "a spreadsheet's rows can be pasted, and a name is enough" {
  expect parse(
    "Name\tEmployer\tHours\tDollars\r\nAnn\tAcme\t1,200\t$40,000\r\n\r\n Bob \r\nCal, Acme, 5"
  )
    == [
      Founder { name: "Ann", employer: "Acme", hours: 1200, dollars: 40_000 },
      Founder { name: "Bob", hours: 0, dollars: 0 },
      Founder { name: "Cal", employer: "Acme", hours: 5, dollars: 0 },
    ]
}

fn complaint(text: Str) -> Text {
  _ = parse(text) catch mistake { return mistake.message }
  "none"
}

test "a mistake is explained, with its line" {
  expect complaint("") == "There has to be at least one founder."
  expect complaint("Ann\n\nBob,,lots") == "Line 3: “lots” isn’t a whole number."
  expect complaint("Ann\t\t1,5") == "Line 1: “1,5” isn’t a whole number."
  expect complaint("Ann,,-1") == "Line 1: hours go from 0 to 20,000."
  expect complaint("Ann,,1,1000001") == "Line 1: dollars go from 0 to 1,000,000."
  expect complaint("Ann,Acme,5,40,000").contains("more than four entries")
  expect complaint("\"Ann").contains("quotes")
  expect complaint("Ann\nann") == "There's already a founder called ann."
}

test "no text makes the reader panic" (text: Text) { _ = complaint(text) }
