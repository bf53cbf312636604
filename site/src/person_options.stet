// People as the choices in a combobox.
import text_search
import widgets/combobox
import ../../share/tree { Tree }

// Each label has a parent's name too, since cousins are often named after the same grandparent.
pub fn options_for(family_tree: Tree, numbers: [Int]) -> List<combobox.Option> {
  numbers.filter_map(number => {
    person = try family_tree.people.get(number)
    parentage = person.parents.first().map(parent => ", child of {family_tree.name_of(parent)}")
    combobox.Option { value: "{number}", label: "{person.label()}{parentage else ""}" }
  })
}

pub fn matching(options: [combobox.Option], search: Str) -> List<combobox.Option> {
  options.filter(option => text_search.contains(option.label, search))
}
