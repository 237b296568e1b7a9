// The roster as lines of text, to type or to paste from a spreadsheet.
import csv
import unicode
import ./founders { Dollars, Founder, Hours, Roster, tidy }

pub data Mistake { message: Text }

// A founder can look like headings, so whoever pasted the list has to be told if it had any.
pub data Listing { people: Roster, has_headings: Bool }

pub fn write(people: [Founder]) -> Text {
  var out = csv.Writer.for_programs(',', line_ending: :lf)
  for person in people {
    // A link or an older save can hold a tab or a line break, which would split the entry.
    out.write_row([tidy(person.name), tidy(person.employer), "{person.hours}", "{person.dollars}"])
  }

  out.take_text()
}

// Each line has a name, and may go on to an employer, hours and dollars. The first may be headings.
pub fn parse(text: Str) -> Listing {
  // No line is dropped unreported.
  claim if succeeds {
    result.people.size + Int(result.has_headings)
      == founders.without_invisibles(text).lines().count(line => not line.is_blank())
  }

  var people = List<Founder>(), has_headings = false

  // An invisible character would spoil a blank line, or the quotes round an entry.
  visible = founders.without_invisibles(text)
  lines = visible.lines()
  for at, line in lines {
    invariant people.size + Int(has_headings) == lines[..at].count(done => not done.is_blank())

    if line.is_blank() { continue }
    {
      cells = split(line)
      is_first = people.is_empty() and not has_headings
      if is_first and are_headings(cells) {
        check_order(cells)
        has_headings = true
      } else {
        people.push(read_founder(cells))
      }
    } catch mistake {
      fail Mistake { message: "Line {at + 1}: {mistake.message}" }
    }
  }

  if founders.problem_with(people) is some(message) { fail Mistake { message } }
  Listing { people, has_headings }
}

// Tabs part a line if it has one, and otherwise commas do. The first complaint that fits is made.
fn split(line: Str) -> List<Text> {
  has_tab = line.has('\t')
  Parted { cells, has_bad_quotes } = part_at(if has_tab { '\t' } else { ',' }, line)

  // A tab that nobody can see would turn a whole line of entries into one name.
  if has_tab and (cells[0].has(',') or cells[0].has(';')) and cells[1..].all(it => it.is_empty()) {
    fail Mistake { message: "separate the entries with commas or tabs, not both." }
  }

  // A semicolon is part of a name if all four entries are there. If the quotes don't suit commas,
  // it's only taken for the separator if they suit it.
  if not has_tab and line.has(';') {
    is_separator = if has_bad_quotes {
      not part_at(';', line).has_bad_quotes
    } else {
      cells.size < 4
    }

    if is_separator {
      fail Mistake { message: "separate the entries with commas or tabs." }
    }
  }

  if has_bad_quotes {
    fail Mistake { message: "quotes have to go round a whole entry, with no space outside them." }
  }

  if cells.size > 4 {
    fail Mistake { message: "there are more than four entries. Leave commas out of numbers." }
  }

  cells
}

// If the quotes are bad, the line is cut at every separator, which is enough to choose a complaint.
data Parted { cells: List<Text>, has_bad_quotes: Bool }

fn part_at(separator: csv.Separator, line: Str) -> Parted {
  rows = csv.rows(line, separator) catch _ {
    return Parted {
      cells: line.split(separator).list().map(cell => tidy(cell)),
      has_bad_quotes: true,
    }
  }

  Parted { cells: rows.flatten().map(cell => tidy(cell)), has_bad_quotes: false }
}

const headings: List<Text> = ["name", "employer", "hours", "dollars"]

fn are_headings(cells: [Text]) -> Bool {
  if cells.any(cell => is_number(cell)) { return false }
  if cells.any(cell => headings.has(cell.lower_ascii())) { return true }

  // "Hours worked" is a heading, but "10 hours" is a founder's, who mustn't be dropped unseen.
  cells.size > 2
    and says_hours(cells[2])
    and not cells[2..].any(cell => cell.bytes.any(it => it.is_digit()))
}

fn says_hours(title: Str) -> Bool {
  unicode
    .split_where(title, letter => not unicode.is_letter(letter))
    .any(word => word.equals_no_case_ascii("hours"))
}

// Other words will do for most headings, but "hours" is what tells the two amounts apart.
fn check_order(cells: [Text]) {
  titles = cells.map(cell => cell.lower_ascii())
  is_misplaced = any at, title in titles { headings.has(title) and headings[at] != title }
  has_amounts = any at, title in titles { at >= 2 and not title.is_empty() }
  is_known = if has_amounts { says_hours(titles[2]) } else { titles[0] == "name" }
  if is_misplaced or not is_known {
    fail Mistake {
      message: "the columns have to be name, employer, hours and dollars, in that order.",
    }
  }
}

fn read_founder(entries: [Text]) -> Founder {
  var cells = entries.list()
  cells.grow_to(4, "")

  // A column that's left out shifts the rest along. If all four are there, "42" is an employer.
  if entries.size < 4 and is_number(cells[1]) {
    fail Mistake {
      message: "“{cells[1]}” is where the employer goes. Put an empty entry before it.",
    }
  }

  if cells[2].starts_with("$") {
    fail Mistake { message: "“{cells[2]}” is where the hours go. Put 0 before it." }
  }

  hours = Hours.of(amount(cells[2]))
    else fail Mistake { message: "hours go from 0 to {founders.max_hours.with_commas()}." }
  dollars = Dollars.of(amount(cells[3]))
    else fail Mistake { message: "dollars go from 0 to {founders.max_dollars.with_commas()}." }
  Founder { name: cells[0], employer: cells[1], hours, dollars }
}

fn is_number(cell: Str) -> Bool {
  cell.replace("$", "").replace(",", "").to_float() is not none
}

// A comma may only mark thousands, so that "1,5" is never taken for 15.
fn amount(cell: Str) -> Int {
  if cell.is_empty() { return 0 }
  written = cell.trim_prefix("$").trim_suffix(".00")
  if written.replace(",", "").to_int() is some(number) {
    // This is the tail of a number such as 40,000, whose comma was taken as the end of an entry.
    if written.size > 1 and written.starts_with("0") {
      fail Mistake { message: "“{cell}” starts with a zero. Leave commas out of numbers." }
    }

    if not written.has(',') or written == number.with_commas() { return number }
  }

  fail Mistake { message: "“{cell}” isn’t a whole number." }
}
