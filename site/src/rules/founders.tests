fn person(name: Str, employer: Str = "") -> Founder {
  Founder { name, employer, hours: 1, dollars: 1 }
}

fn crowd(size: Size) -> List<Founder> { List.filled_by(size, at => person("Person {at}")) }

test "a roster has from one to fourteen people" {
  expect [0, 1, 14, 15].map(size => Roster.of(crowd(size)) is not none)
    == [false, true, true, false]
}

test "names have to be present, short and different" {
  expect problem_with([person(" ")]) == "Everyone needs a name."
  expect problem_with([person("é".repeat(24))]) is none
  expect problem_with([person("Ada", "é".repeat(25))]) == "A name can have up to 24 characters."
  expect problem_with([person("Zoë"), person("Ada"), person("ZOË")])
    == "There's already a founder called ZOË."
}

test "an employer is the same however it's capitalized, and independents aren't colleagues" {
  people = [person("A", "Acme"), person("B"), person("C", "Solo"), person("D", "ACME"), person("E")]
  expect employers(people) == ["Acme", "Solo"]
  expect shared_employers(people) == ["Acme"]
}

test "spaces alone aren't an employer" {
  expect employers([person("A", "\u{A0}"), person("B", " ")]).is_empty()
}
