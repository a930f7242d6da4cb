// Sets aside the variables whose former names stay, so that the rest can be named as though those
// were kept names.

import ./layout { Extent, Layout }

// The other variables have new ids, which count up from 0 in the order of their old ones.
pub data Rest { layouts: List<Layout>, extents: List<Extent> }

pub fn set_aside(staying: [Text?], layouts: [Layout], extents: [Extent]) -> Rest {
  // There's one more new id than there are variables, for the last scope's end.
  var new_ids: List<Size> = [0], rest_extents = List<Extent>()
  for id, name in staying {
    if name is none { rest_extents.push(extents[id]) }
    new_ids.push(rest_extents.size)
  }

  Rest { layouts: layouts.map(layout => rest_of(layout, staying, new_ids)), extents: rest_extents }
}

fn rest_of(layout: Layout, staying: [Text?], new_ids: [Size]) -> Layout {
  var ids = Map<Text, Size>(), kept = copy layout.kept
  for name, id in layout.ids {
    if staying[id] is some(former) { kept.add(former) } else { ids[name] = new_ids[id] }
  }

  Layout { ids, kept, first_id: new_ids[layout.first_id], end_id: new_ids[layout.end_id] }
}

// Returns the name of every variable by its old id, given those of the rest by their new ones.
pub fn join_names(staying: [Text?], rest_names: [Text]) -> List<Text> {
  var names = List<Text>(), new_id: Size = 0
  for name in staying {
    if name is some(former) {
      names.push(former)
    } else {
      names.push(rest_names[new_id])
      new_id += 1
    }
  }

  names
}
