// Finds growers or groups by name. Case, and spaces at either end, make no difference.
import unicode

pub type Kind = grower | group

pub type NameError = blank(Kind) | repeated(Kind, Text) | unknown(Kind, Text)

pub NameError is Shown {
  fn text(self) -> Text {
    match self {
      :blank(kind) => "a {kind.name} has no name"
      :repeated(kind, name) => "two {kind.name}s are named \"{name}\""
      :unknown(kind, name) => "no {kind.name} is named \"{name}\""
    }
  }
}

pub type Names { kind: Kind, positions: Map<Text, Size> }

pub fn Names.new(kind: Kind, names: [Text]) -> Names {
  // Each name finds its own position, so no two are the same.
  claim if succeeds {
    every position, name in names {
      result.find(name) returns _ and result.find(name) == position
    }
  }

  var positions = Map<Text, Size>()
  for position, name in names {
    key = unicode.name_key(name)
    if key.is_empty() { fail NameError.blank(kind) }
    if positions.has(key) { fail NameError.repeated(kind, name) }
    positions[key] = position
  }

  Names { kind, positions }
}

pub fn Names.find(self, name: Str) -> Size? { @positions.get(unicode.name_key(name)) }

pub fn Names.position(self, name: Str) -> Size {
  @find(name) else fail NameError.unknown(@kind, name)
}

test "a name is found however it's typed" {
  names = Names.new(:grower, ["Ann", "José"])
  expect names.position(" JOSÉ") == 1
  expect names.position("Jose") fails NameError.unknown(:grower, "Jose")
}

test "names have to tell people apart" {
  expect Names.new(:grower, ["Ann", "ann "]) fails NameError.repeated(:grower, "ann ")
  expect Names.new(:group, [" "]) fails NameError.blank(:group)
}
