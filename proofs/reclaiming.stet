// Says which former names can stay together, and why a claim to one may fail.

part of reclaiming

// Each of a scope's own variables has its former name under its id.
pub spec fn lists_names(names: [Text?], layout: Layout, former_names: Map<Text, Text>) -> Bool {
  every original: Text {
    if layout.ids.get(original) is some(id) and id >= layout.first_id {
      id < names.size and names[id] == former_names.get(original)
    }
  }
}

// No name that stays is kept, or stays for another variable, in a scope that needs its own.
pub spec fn can_all_stay(staying: [Text?], layouts: [Layout], extents: [Extent]) -> Bool {
  staying.size == extents.size and every id, stayed in staying {
    if stayed is some(name) {
      every scope in extents[id].scopes {
        scope < layouts.size
          and not layouts[scope].kept.has(name)
          and every other in 0..staying.size {
            if stays_in(staying, extents, other, scope, name) { other == id }
          }
      }
    }
  }
}

// A variable has kept a former name that's allowed, or else has a reason not to.
pub spec fn is_decided(
  staying: [Text?],
  former: [Text?],
  layouts: [Layout],
  extents: [Extent],
  alphabet: Alphabet,
  reserved: [Text],
  id: Int,
) -> Bool {
  require 0 <= id < staying.size, former.size == staying.size, extents.size == staying.size

  if former[id] is some(name) and alphabet.can_spell(name) and not reserved.has(name) {
    staying[id] == name
      or (staying[id] is none and is_forestalled(staying, layouts, extents, id, name))
  } else {
    staying[id] is none
  }
}

// Some scope that needs a variable keeps this name, or needs one that claimed it first.
pub spec fn is_forestalled(
  staying: [Text?],
  layouts: [Layout],
  extents: [Extent],
  id: Int,
  name: Text,
) -> Bool {
  require 0 <= id < extents.size, staying.size == extents.size

  any scope in extents[id].scopes {
    scope < layouts.size
      and (layouts[scope].kept.has(name) or any other in 0..staying.size {
        stays_in(staying, extents, other, scope, name) and goes_before(extents, other, id)
      })
  }
}

pub spec fn stays_in(
  staying: [Text?],
  extents: [Extent],
  id: Int,
  scope: Size,
  name: Text,
) -> Bool {
  require 0 <= id < staying.size, staying.size == extents.size

  staying[id] == name and extents[id].scopes.has(scope)
}

pub spec fn goes_before(extents: [Extent], one: Int, other: Int) -> Bool {
  require 0 <= one < extents.size, 0 <= other < extents.size

  extents[one].count > extents[other].count
    or (extents[one].count == extents[other].count and one < other)
}

// Each scope has taken just the names that it keeps, and those that stay there.
spec fn are_taken(
  taken: [Set<Text>],
  staying: [Text?],
  layouts: [Layout],
  extents: [Extent],
) -> Bool {
  taken.size == layouts.size and staying.size == extents.size and every scope: Size {
    every name: Text {
      if scope < taken.size {
        taken[scope].has(name)
          == (layouts[scope].kept.has(name)
            or any id in 0..staying.size { stays_in(staying, extents, id, scope, name) })
      }
    }
  }
}

spec fn has_added(taken: [Set<Text>], before: [Set<Text>], scopes: [Size], added: Text) -> Bool {
  taken.size == before.size and every scope: Size {
    every name: Text {
      if scope < taken.size {
        taken[scope].has(name) == (before[scope].has(name) or (name == added and scopes.has(scope)))
      }
    }
  }
}
