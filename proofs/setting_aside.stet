// Says how the rest are numbered. Proves that they can be named like any other variables, and that
// the names then fit together.

part of setting_aside

pub spec fn Rest.is_of(self, staying: [Text?], layouts: [Layout], extents: [Extent]) -> Bool {
  @new_ids.size == staying.size + 1
    and @has_renumbered(staying, extents)
    and @layouts.size == layouts.size
    and every at, layout in layouts { is_rest_of(@layouts[at], layout, staying, @new_ids) }
}

// Each of the rest so far has its extent under its new id.
pub spec fn Rest.has_renumbered(self, staying: [Text?], extents: [Extent]) -> Bool {
  are_new_ids(@new_ids, staying)
    and staying.size == extents.size
    and @new_ids.last() == @extents.size
    and every id in 0..@new_ids.size - 1 {
      if staying[id] is none { @extents.get(@new_ids[id]) == extents[id] }
    }
}

// The new ids so far are in the order of the old ones, with no repeats and no gaps.
pub spec fn are_new_ids(new_ids: [Size], staying: [Text?]) -> Bool {
  0 < new_ids.size <= staying.size + 1
    and new_ids[0] == 0
    and (every later in 0..new_ids.size {
      every id in 0..later { new_ids[id] + Int(staying[id] is none) <= new_ids[later] }
    })
    and every new_id in 0..new_ids[new_ids.size - 1] { is_given(new_ids, staying, new_id) }
}

pub spec fn is_given(new_ids: [Size], staying: [Text?], new_id: Int) -> Bool {
  any id in 0..min(new_ids.size - 1, staying.size) { staying[id] is none and new_ids[id] == new_id }
}

pub spec fn is_rest_of(rest: Layout, layout: Layout, staying: [Text?], new_ids: [Size]) -> Bool {
  new_ids.get(layout.first_id) == rest.first_id
    and new_ids.get(layout.end_id) == rest.end_id
    and (every name: Text {
      rest.ids.get(name) == new_id_of(layout, staying, new_ids, name)
    })
    and keeps_both(rest, layout, staying)
}

// It keeps just what the whole layout does, and the names that stay there.
pub spec fn keeps_both(rest: Layout, layout: Layout, staying: [Text?]) -> Bool {
  (every name: Text {
    (if layout.kept.has(name) { rest.kept.has(name) })
      and if layout.ids.get(name) is some(id)
          and id < staying.size
          and staying[id] is some(former) {
            rest.kept.has(former)
          }
  })
    and every written: Text {
      if rest.kept.has(written) {
        layout.kept.has(written) or any name: Text { stays_as(layout, staying, name, written) }
      }
    }
}

pub spec fn new_id_of(layout: Layout, staying: [Text?], new_ids: [Size], name: Text) -> Size? {
  id = try layout.ids.get(name)
  if id < staying.size and staying[id] is none { new_ids.get(id) } else { none }
}

pub spec fn stays_as(layout: Layout, staying: [Text?], name: Text, written: Text) -> Bool {
  layout.ids.get(name) is some(id) and id < staying.size and staying[id] == written
}

pub spec fn Rest.has_joined(self, chosen: [Text], staying: [Text?], rest_names: [Text]) -> Bool {
  chosen.size == staying.size < @new_ids.size and every id, name in chosen {
    if staying[id] is none { rest_names.get(@new_ids[id]) == name } else { staying[id] == name }
  }
}

// A scope has just the new ids of those of its variables that are among the rest.
spec fn has_new_ids(rest: Layout, layout: Layout, staying: [Text?], new_ids: [Size]) -> Bool {
  new_ids.size == staying.size + 1 and every id in 0..staying.size {
    if staying[id] is none { rest.has_id(new_ids[id]) == layout.has_id(id) }
  }
}

proof fn ids_are_counted(layout: Layout) {
  require layout.first_id <= layout.end_id,
    every id in layout.first_id..layout.end_id { layout.has_id(id) }
  require every one: Text {
    if layout.ids.get(one) is some(id) {
      id < layout.end_id and every other: Text {
        if layout.ids.get(other) == id { one == other }
      }
    }
  }

  claim layout.is_numbered()

  spec own = layout.ids.entry_list().filter(entry => entry.value >= layout.first_id)
  pigeonhole_in_range(own, entry => entry.value, layout.first_id, layout.end_id)
  spec ids = own.map(entry => Int(entry.value))
  prove every id in layout.first_id..layout.end_id {
    layout.has_id(id) and (any entry in own { entry.value == id }) and ids.has(id)
  }

  pigeonhole(range_list(layout.first_id, layout.end_id), id => id, ids)
}

proof fn scope_is_renumbered(rest: Layout, layout: Layout, staying: [Text?], new_ids: [Size]) {
  require are_new_ids(new_ids, staying), new_ids.size == staying.size + 1
  require layout.is_numbered(), layout.is_sound(), is_rest_of(rest, layout, staying, new_ids)
  claim has_new_ids(rest, layout, staying, new_ids) and rest.is_numbered()

  ids_are_counted(rest)
}

proof fn scope_is_nested(
  rest: Layout,
  rest_parent: Layout,
  layout: Layout,
  parent: Layout,
  staying: [Text?],
  new_ids: [Size],
) {
  require are_new_ids(new_ids, staying), is_rest_of(rest, layout, staying, new_ids)
  require has_new_ids(rest_parent, parent, staying, new_ids)
  claim if layout.is_within(parent) { rest.is_within(rest_parent) }
}

proof fn rest_is_laid_out(rest: Rest, staying: [Text?], layouts: [Layout], extents: [Extent]) {
  require are_numbered(layouts), are_nested(layouts), are_extents_of(extents, layouts)
  require rest.is_of(staying, layouts, extents), every layout in layouts { layout.is_sound() }
  claim are_numbered(rest.layouts)
  claim are_nested(rest.layouts)
  claim are_extents_of(rest.extents, rest.layouts)

  prove every at, layout in layouts {
    has_new_ids(rest.layouts[at], layout, staying, rest.new_ids) and rest.layouts[at].is_numbered()
  } by {
    scope_is_renumbered(rest.layouts[at], layout, staying, rest.new_ids)
  }

  prove every at, layout in layouts {
    if layout.is_within(Layout {}) { rest.layouts[at].is_within(Layout {}) }
  } by {
    scope_is_nested(rest.layouts[at], Layout {}, layout, Layout {}, staying, rest.new_ids)
  }

  prove every at, layout in layouts {
    every parent in 0..at {
      if layout.is_within(layouts[parent]) { rest.layouts[at].is_within(rest.layouts[parent]) }
    }
  } by {
    scope_is_nested(
      rest.layouts[at],
      rest.layouts[parent],
      layout,
      layouts[parent],
      staying,
      rest.new_ids,
    )
  }

  prove every at, layout in rest.layouts { is_listed(rest.extents, at, layout) }
  prove every new_id, extent in rest.extents {
    is_given(rest.new_ids, staying, new_id) and every scope in extent.scopes {
      scope < layouts.size and rest.layouts[scope].has_id(new_id)
    }
  }
}

// The names that stay are kept in the rest's layouts, so those that are chosen there avoid them.
pub proof fn joined_are_unambiguous(
  rest: Rest,
  staying: [Text?],
  layouts: [Layout],
  extents: [Extent],
  rest_names: [Text],
  chosen: [Text],
  at: Size,
) {
  require rest.is_of(staying, layouts, extents), rest.has_joined(chosen, staying, rest_names)
  require at < layouts.size,
    is_listed(extents, at, layouts[at]),
    can_all_stay(staying, layouts, extents)
  require is_unambiguous(rest_names, rest.layouts[at])
  claim is_unambiguous(chosen, layouts[at])

  // A name that stayed is kept among the rest, and one that was chosen isn't, so the two differ.
  prove every name: Text {
    if layouts[at].ids.get(name) is some(id) {
      if staying[id] is none {
        rest.layouts[at].ids.get(name) == rest.new_ids[id]
          and not rest.layouts[at].kept.has(chosen[id])
      } else {
        stays_as(layouts[at], staying, name, chosen[id])
          and rest.layouts[at].kept.has(chosen[id])
          and stays_in(staying, extents, id, at, chosen[id])
      }
    }
  }
}
