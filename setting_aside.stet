// Sets aside the variables whose former names stay, so that the rest can be named as though those
// were kept names.

part proofs/setting_aside

import ./layout { Extent, Layout, are_extents_of, are_nested, are_numbered, id_count, is_listed }
import ./naming { is_unambiguous }
import ./reclaiming { can_all_stay, stays_in }

pub data Rest {
  // The rest's ids count up from 0. For each old id, and the end of them all, this has how many of
  // the rest come before it.
  new_ids: List<Size>,
  layouts: List<Layout>,
  extents: List<Extent>,
}

pub fn set_aside(staying: [Text?], layouts: [Layout], extents: [Extent]) -> Rest {
  proved require are_numbered(layouts) and are_nested(layouts) and are_extents_of(extents, layouts)
  proved require staying.size == extents.size and every layout in layouts { layout.is_sound() }
  claim result.is_of(staying, layouts, extents)
  claim are_numbered(result.layouts) and are_nested(result.layouts)
  claim are_extents_of(result.extents, result.layouts)

  var rest = Rest { new_ids: [0], layouts: [], extents: [] }
  for id, name in staying {
    invariant rest.new_ids.size == id + 1 and rest.has_renumbered(staying, extents)

    if name is none { rest.extents.push(extents[id]) }
    rest.new_ids.push(rest.extents.size)
  }

  prove every layout in layouts { layout.first_id <= layout.end_id <= staying.size }
  rest.layouts = layouts.map(layout => rest_of(layout, staying, rest.new_ids))
  proof rest_is_laid_out(rest, staying, layouts, extents)
  rest
}

fn rest_of(layout: Layout, staying: [Text?], new_ids: [Size]) -> Layout {
  proved require layout.is_numbered() and layout.end_id <= staying.size < new_ids.size
  claim is_rest_of(result, layout, staying, new_ids)

  var ids = Map<Text, Size>(), kept = copy layout.kept
  for name, id in layout.ids {
    invariant every other: Text {
      ids.get(other)
        == if _rest.has(other) { none } else { new_id_of(layout, staying, new_ids, other) }
    }

    invariant every written: Text {
      kept.has(written)
        == (layout.kept.has(written) or any other: Text {
          not _rest.has(other) and stays_as(layout, staying, other, written)
        })
    }

    if staying[id] is some(former) { kept.add(former) } else { ids[name] = new_ids[id] }
  }

  Layout { ids, kept, first_id: new_ids[layout.first_id], end_id: new_ids[layout.end_id] }
}

// Returns the name of every variable by its old id, given those of the rest by their new ones.
pub fn Rest.join_names(self, staying: [Text?], rest_names: [Text]) -> List<Text> {
  proved require are_new_ids(@new_ids, staying) and @new_ids.get(staying.size) == rest_names.size
  claim @has_joined(result, staying, rest_names)

  List.filled_by(staying.size, id => staying[id] else rest_names[@new_ids[id]])
}
