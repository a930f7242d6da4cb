// Sets aside the variables whose former names stay, so that the rest can be named as though those
// were kept names.

part proofs/setting_aside

import ./layout { Extent, Layout, are_extents_of, are_nested, are_numbered, id_count, is_listed }
import ./naming { is_unambiguous }
import ./reclaiming { can_all_stay, stays_in }

pub data Rest {
  // The rest's ids count up from 0. For each old id, and the end of them all, this has how many of
  // the rest come before it.
  new_ids: List<Size>,
  layouts: List<Layout>,
  extents: List<Extent>,
}

pub fn set_aside(staying: [Text?], layouts: [Layout], extents: [Extent]) -> Rest {
  proved require are_numbered(layouts) and are_nested(layouts) and are_extents_of(extents, layouts)
  proved require staying.size == extents.size and every layout in layouts { layout.is_sound() }
  claim result.is_of(staying, layouts, extents)
  claim are_numbered(result.layouts) and are_nested(result.layouts)
  claim are_extents_of(result.extents, result.layouts)

  var rest = Rest { new_ids: [0], layouts: [], extents: [] }
  for id, name in staying {
    invariant rest.new_ids.size == id + 1 and rest.has_renumbered(staying, extents)

    if name is none { rest.extents.push(extents[id]) }
    rest.new_ids.push(rest.extents.size)
  }

  prove every layout in layouts { layout.first_id <= layout.end_id <= staying.size }
  rest.layouts = layouts.map(layout => rest_of(layout, staying, rest.new_ids))
  proof rest_is_laid_out(rest, staying, layouts, extents)
  rest
}

fn rest_of(layout: Layout, staying: [Text?], new_ids: [Size]) -> Layout {
  proved require layout.is_numbered() and layout.end_id <= staying.size < new_ids.size
  claim is_rest_of(result, layout, staying, new_ids)

  var ids = Map<Text, Size>(), kept = copy layout.kept
  for name, id in layout.ids {
    invariant every other: Text {
      ids.get(other)
        == if _rest.has(other) { none } else { new_id_of(layout, staying, new_ids, other) }
    }

    invariant every written: Text {
      kept.has(written)
        == (layout.kept.has(written) or any other: Text {
          not _rest.has(other) and stays_as(layout, staying, other, written)
        })
    }

    if staying[id] is some(former) { kept.add(former) } else { ids[name] = new_ids[id] }
  }

  Layout { ids, kept, first_id: new_ids[layout.first_id], end_id: new_ids[layout.end_id] }
}

// Returns the name of every variable by its old id, given those of the rest by their new ones.
pub fn Rest.join_names(self, staying: [Text?], rest_names: [Text]) -> List<Text> {
  proved require are_new_ids(@new_ids, staying) and @new_ids.get(staying.size) == rest_names.size
  claim @has_joined(result, staying, rest_names)

  List.filled_by(staying.size, id => staying[id] else rest_names[@new_ids[id]])
}

pub spec fn Rest.is_of(self, staying: [Text?], layouts: [Layout], extents: [Extent]) -> Bool {
  @new_ids.size == staying.size + 1
    and @has_renumbered(staying, extents)
    and @layouts.size == layouts.size
    and every at, layout in layouts { is_rest_of(@layouts[at], layout, staying, @new_ids) }
}

// Each of the rest so far has its extent under its new id.
pub spec fn Rest.has_renumbered(self, staying: [Text?], extents: [Extent]) -> Bool {
  are_new_ids(@new_ids, staying)
    and staying.size == extents.size
    and @new_ids.last() == @extents.size
    and every id in 0..@new_ids.size - 1 {
      if staying[id] is none { @extents.get(@new_ids[id]) == extents[id] }
    }
}

// The new ids so far are in the order of the old ones, with no repeats and no gaps.
pub spec fn are_new_ids(new_ids: [Size], staying: [Text?]) -> Bool {
  0 < new_ids.size <= staying.size + 1
    and new_ids[0] == 0
    and (every later in 0..new_ids.size {
      every id in 0..later { new_ids[id] + Int(staying[id] is none) <= new_ids[later] }
    })
    and every new_id in 0..new_ids[new_ids.size - 1] { is_given(new_ids, staying, new_id) }
}

pub spec fn is_given(new_ids: [Size], staying: [Text?], new_id: Int) -> Bool {
  any id in 0..min(new_ids.size - 1, staying.size) { staying[id] is none and new_ids[id] == new_id }
}

pub spec fn is_rest_of(rest: Layout, layout: Layout, staying: [Text?], new_ids: [Size]) -> Bool {
  new_ids.get(layout.first_id) == rest.first_id
    and new_ids.get(layout.end_id) == rest.end_id
    and (every name: Text {
      rest.ids.get(name) == new_id_of(layout, staying, new_ids, name)
    })
    and keeps_both(rest, layout, staying)
}

// It keeps just what the whole layout does, and the names that stay there.
pub spec fn keeps_both(rest: Layout, layout: Layout, staying: [Text?]) -> Bool {
  (every name: Text {
    (if layout.kept.has(name) { rest.kept.has(name) })
      and if layout.ids.get(name) is some(id)
          and id < staying.size
          and staying[id] is some(former) {
            rest.kept.has(former)
          }
  })
    and every written: Text {
      if rest.kept.has(written) {
        layout.kept.has(written) or any name: Text { stays_as(layout, staying, name, written) }
      }
    }
}

pub spec fn new_id_of(layout: Layout, staying: [Text?], new_ids: [Size], name: Text) -> Size? {
  id = try layout.ids.get(name)
  if id < staying.size and staying[id] is none { new_ids.get(id) } else { none }
}

pub spec fn stays_as(layout: Layout, staying: [Text?], name: Text, written: Text) -> Bool {
  layout.ids.get(name) is some(id) and id < staying.size and staying[id] == written
}

pub spec fn Rest.has_joined(self, chosen: [Text], staying: [Text?], rest_names: [Text]) -> Bool {
  chosen.size == staying.size < @new_ids.size and every id, name in chosen {
    if staying[id] is none { rest_names.get(@new_ids[id]) == name } else { staying[id] == name }
  }
}
