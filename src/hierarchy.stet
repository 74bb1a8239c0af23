// Which of a draft's interfaces, or of its records, descend from which. Asking takes the same time
// however many ancestors or descendants they have.

// Definitions are numbered so that each one's descendants come straight after it.
pub data Place { name: Text, number: Size, descendants: Size = 0 }

// Whether this is the other definition, or one of its descendants.
pub fn Place.is_within(self, other: Place) -> Bool {
  other.number <= @number <= other.number + other.descendants
}

// `parents` is in the order they were written, and `places` in the order of their numbers.
pub type Hierarchy { pub readonly parents: Map<Text, Text>, pub readonly places: Map<Text, Place> }

// Each parent has to be one of the names, and none may be its own ancestor.
pub fn Hierarchy.new(names: [Text], take parents: Map<Text, Text>) -> Hierarchy {
  var children = Map<Text, List<Text>>()
  for child, parent in parents { children.get_or_insert(parent, []).push(child) }

  var places = Map<Text, Place>(), waiting = names.filter(name => not parents.has(name))
  while waiting.pop() is some(name) {
    places[name] = Place { name, number: places.size }
    if children.get(name) is some(below) { waiting.extend(below) }
  }

  for name in reverse places.keys() {
    parent = parents.get(name) else continue
    family = 1 + (places.get(name)?.descendants else panic("it's one of the keys"))
    edit above = places.get(parent) else panic("a parent is numbered before its children")
    above.descendants += family
  }

  Hierarchy { parents, places }
}

// A name that isn't in the hierarchy is within none that is.
pub fn Hierarchy.place(self, name: Str) -> Place {
  @places.get(name) else Place { name, number: @places.size }
}
