// The roster as lines of text, to type or to paste from a spreadsheet.
import csv
import ./founders { Dollars, Founder, Hours, Roster, tidy }

pub data Mistake { message: Text }

pub fn write(people: [Founder]) -> Text {
  var out = csv.Writer.for_programs(',', line_ending: :lf)
  for person in people {
    // A link or an older save can hold a tab or a line break, which would split the entry.
    out.write_row([tidy(person.name), tidy(person.employer), "{person.hours}", "{person.dollars}"])
  }

  out.take_text()
}

// Each line has a name, and may go on to an employer, hours and dollars.
pub fn parse(text: Str) -> Roster {
  var people = List<Founder>()
  for at, line in text.lines() {
    if line.is_blank() { continue }
    person = parse_line(line) catch mistake {
      fail Mistake { message: "Line {at + 1}: {mistake.message}" }
    }

    if person is some(found) { people.push(found) }
  }

  if founders.problem_with(people) is some(message) { fail Mistake { message } }
  people
}

// Returns none for a spreadsheet's row of headings.
fn parse_line(line: Str) -> Founder? {
  rows = csv.rows(line, if line.has('\t') { '\t' } else { ',' }) catch _ {
    fail Mistake { message: "quotes have to go round a whole entry, with no space outside them." }
  }

  var cells = rows.flatten().map(cell => tidy(cell))
  if cells.size > 4 {
    fail Mistake { message: "there are more than four entries. Leave commas out of numbers." }
  }

  cells.grow_to(4, "")
  if cells[2].equals_no_case_ascii("hours") { return none }

  hours = Hours.of(amount(cells[2]))
    else fail Mistake { message: "hours go from 0 to {founders.max_hours.with_commas()}." }
  dollars = Dollars.of(amount(cells[3]))
    else fail Mistake { message: "dollars go from 0 to {founders.max_dollars.with_commas()}." }
  Founder { name: cells[0], employer: cells[1], hours, dollars }
}

// A comma may only mark thousands, so that "1,5" is never taken for 15.
fn amount(cell: Str) -> Int {
  if cell.is_empty() { return 0 }
  written = cell.strip_prefix("$") else cell
  if written.replace(",", "").to_int() is some(number) {
    if not written.has(',') or written == number.with_commas() { return number }
  }

  fail Mistake { message: "“{cell}” isn’t a whole number." }
}
