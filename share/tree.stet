// The family tree. Its top is one entry for the shared ancestors, and everyone else descends from
// them. Those who married in aren't recorded, so only a child of two cousins has two parents here.
import json { Json }

// Each generation can double the lines that lead to someone, so there has to be a limit.
pub const max_generations = 12

pub type Name = Text
  where not it.is_blank() and it.char_count() <= 100, "Enter a name of up to 100 characters."

pub type Years = Text where it.char_count() <= 40, "Keep the years to 40 characters."

pub data Person { name: Name, years: Years = "", parents: List<Int> = [] } where parents.size <= 2

// The family is sent the whole of a Person, so nothing private belongs in one.
pub Person is Json

// A line of descent: people's numbers, from the shared ancestors down.
pub type Line = List<Int>

pub data Tree { people: Map<Int, Person> = Map() }  // by number

// Such as "Rose Hale (1921–2004)". Families reuse names, so a choice of people shows this.
pub fn Person.label(self) -> Text {
  if @years.is_blank() { @name } else { "{@name} ({@years})" }
}

pub fn Tree.name_of(self, number: Int) -> Text {
  @people.get(number)?.name else panic("that person isn't in the tree")
}

pub fn Tree.children_of(self, number: Int) -> List<Int> {
  @people.keys().filter(child => @parents_of(child).has(number))
}

// Everyone but the shared ancestors.
pub fn Tree.descendants(self) -> List<Int> {
  @people.keys().filter(number => not @parents_of(number).is_empty())
}

fn Tree.parents_of(self, number: Int) -> List<Int> { @people.get(number)?.parents else [] }

// Whether everyone descends from one entry at the top, within `max_generations`. Someone whose
// parent is missing is never reached, and nor is someone who is their own ancestor.
pub fn Tree.is_sound(self) -> Bool {
  var reached = Set<Int>()
  for _ in 0..max_generations {
    reached =
      Set.of(@people.keys().filter(number => @parents_of(number).all(it => reached.has(it))))
  }

  reached.size == @people.size and @people.count((_, person) => person.parents.is_empty()) <= 1
}

// Every line that leads to someone, beginning with those through their first parent.
// allow(may-not-terminate): the server saves only sound trees, which have no loops.
pub fn Tree.lines_to(self, number: Int) -> List<Line> {
  claim every line in result { line.last() == number and @is_descent(line) }
  claim every line: Line {
    if line.last() == number and @is_descent(line) { result.has(line) }
  }

  person = @people.get(number) else return []
  if person.parents.is_empty() { return [[number]] }

  var lines = List<Line>()
  for done, parent in person.parents {
    invariant every start: Line {
      if start.last() is some(last) and person.parents[..done].has(last) and @is_descent(start) {
        any line in lines { line == start + [number] }
      }
    }

    for line in @lines_to(parent) { lines.push(line + [number]) }
  }

  prove every line: Line {
    if line.last() == number and @is_descent(line) { lines.has(line) }
  } by {
    start = above(line)
    prove @is_descent(start) and line == start + [number]
  }

  lines
}

// Whether `line` begins with someone who has no parents, and goes from parent to child.
pub spec fn Tree.is_descent(self, line: [Int]) -> Bool {
  opaque

  every step, number in line {
    @people.get(number) is some(person)
      and if step == 0 { person.parents.is_empty() } else { person.parents.has(line[step - 1]) }
  }
}

// Every line in the tree, with parents before their children.
pub fn Tree.all_lines(self) -> List<Line> {
  @people.keys().flat_map(number => @lines_to(number)).sorted()
}

// Such as "1.4.9".
pub fn line_key(line: [Int]) -> Text { line.map(number => "{number}").join(".") }

// Whoever a line leads to.
pub fn end_of(line: [Int]) -> Int { line.last() else panic("a line is never empty") }

// A line without its last step.
pub fn above(line: [Int]) -> Line { line[..line.size - 1] }

// The line that's most like `chosen`. A nearer ancestor counts for more than all those above them,
// and a tie goes to the earlier line.
pub fn closest_to(chosen: Line, lines: [Line]) -> Line? {
  claim (result is none) == lines.is_empty()
  claim if lines.has(chosen) { result == chosen }
  claim if result is some(line) {
    lines.has(line) and every other in lines { is_as_close(chosen, line, other) }
  }

  if lines.has(chosen) { return chosen }
  lines.min_by(line => chosen.reversed().map(person => not line.has(person)))
}

// Going up `chosen` from its end, `line` has its people for at least as far as `other` does.
pub spec fn is_as_close(chosen: [Int], line: [Int], other: [Int]) -> Bool {
  every start in 0..=chosen.size {
    if has_all_from(other, chosen, start) { has_all_from(line, chosen, start) }
  }
}

spec fn has_all_from(line: [Int], chosen: [Int], start: Int) -> Bool {
  every step, person in chosen { step < start or line.has(person) }
}
