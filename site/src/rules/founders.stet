// The people who are writing the rules, and what each has contributed.
import json { Json }
import unicode
import ./game { max_voters }

pub const max_name_length = 24

// With these limits, fourteen people's exact weights fit in a Weight.
pub const max_hours = 20_000
pub const max_dollars = 1_000_000

pub type Hours = Int where 0 <= it <= max_hours, "Enter whole hours, from 0 to 20,000."
pub type Dollars = Int where 0 <= it <= max_dollars, "Enter whole dollars, from 0 to 1,000,000."

// `employer` is kept as it was entered, and `is_employer` says whether it names one.
pub data Founder { name: Text, employer: Text = "", hours: Hours, dollars: Dollars }
pub Founder is Json

pub type Roster = List<Founder> where 1 <= it.size <= max_voters and problem_with(it) is none

// Says why these people can't be a roster, in words for whoever entered them.
pub fn problem_with(people: [Founder]) -> Text? {
  if people.is_empty() { return "There has to be at least one founder." }
  if people.size > max_voters {
    return "There's room for {max_voters} founders, and no more."
  }

  for at, person in people {
    if is_same_name(person.name, "") { return "Everyone needs a name." }
    if max(person.name.char_count(), person.employer.char_count()) > max_name_length {
      return "A name can have up to {max_name_length} characters."
    }

    if people[..at].any(other => is_same_name(other.name, person.name)) {
      return "There's already a founder called {person.name}."
    }
  }

  none
}

// The person takes the place of `original`, or goes last if that's none. Returns none if `original`
// has since been changed or removed.
pub fn with_person(people: [Founder], person: Founder, original: Founder?) -> List<Founder>? {
  claim (result is none) == (original is some(before) and not people.has(before))

  // An edit never adds a voter, and overwrites nothing but what it began from.
  claim if result is some(changed) {
    changed.has(person)
      and changed.size == people.size + Int(original is none)
      and every at, other in people { changed[at] == other or original == other }
  }

  var changed = people.list()
  if original is some(before) {
    at = try people.find(before)
    changed[at] = person
  } else {
    changed.push(person)
  }

  changed
}

// A name as it looks on the page, with one plain space between words. Whatever is typed or pasted
// goes through this, so that a difference that can't be seen doesn't make two names of one.
pub fn tidy(name: Str) -> Text { unicode.words(without_invisibles(name)).join(" ") }

// The joiners U+200C and U+200D aren't here, since they change how some scripts are drawn.
const invisibles: List<Char> = [
  '\u{AD}', '\u{200B}', '\u{200E}', '\u{200F}', '\u{2060}', '\u{FEFF}',
]

pub fn without_invisibles(text: Str) -> Text {
  unicode.split_where(text, letter => invisibles.has(letter)).join("")
}

pub fn is_same_name(a: Str, b: Str) -> Bool { unicode.name_key(a) == unicode.name_key(b) }

// What the page writes for someone with no employer, and so what people type for it.
pub const independent = "Independent"

// Forms tidy what's typed, but a link can hold an employer that's only spaces.
pub fn is_employer(name: Str) -> Bool {
  not is_same_name(name, "") and not is_same_name(name, independent)
}

pub fn Founder.works_for(self, employer: Str) -> Bool {
  is_employer(@employer) and is_same_name(@employer, employer)
}

// Each employer once, as it was first spelled.
pub fn employers(people: [Founder]) -> List<Text> {
  claim every known in result { is_employer(known) }
  claim every person in people {
    if is_employer(person.employer) {
      any known in result { person.works_for(known) }
    }
  }

  var found = List<Text>()
  for at, person in people {
    invariant every done in people[..at] {
      if is_employer(done.employer) {
        any known in found { done.works_for(known) }
      }
    }

    if person.works_for(person.employer) and not found.any(known => person.works_for(known)) {
      found.push(person.employer)
    }
  }

  found
}

pub spec fn has_colleagues(people: [Founder], employer: Str) -> Bool {
  key = unicode.name_key(employer)
  key != unicode.name_key("")
    and key != unicode.name_key("Independent")
    and any later, person in people {
      unicode.name_key(person.employer) == key
        and any earlier in 0..later { unicode.name_key(people[earlier].employer) == key }
    }
}

pub fn staff_size(people: [Founder], employer: Str) -> Int {
  claim if has_colleagues(people, employer) { result > 1 }

  people.count(person => person.works_for(employer))
}

// The employers that have enough people here to form a bloc.
pub fn shared_employers(people: [Founder]) -> List<Text> {
  // The independents are never offered as a bloc.
  claim every employer in result {
    not is_same_name(employer, "") and not is_same_name(employer, "Independent")
  }

  claim covers_colleagues(result, people)

  all = employers(people)
  shared = all.filter(employer => staff_size(people, employer) > 1)

  prove covers_colleagues(all, people)
  shared
}

// Any two colleagues' employer is among these names.
pub spec fn covers_colleagues(names: [Text], people: [Founder]) -> Bool {
  every later, person in people {
    key = unicode.name_key(person.employer)
    every earlier in 0..later {
      if key == unicode.name_key(people[earlier].employer)
          and key != unicode.name_key("")
          and key != unicode.name_key("Independent") {
        any name in names { unicode.name_key(name) == key }
      }
    }
  }
}
