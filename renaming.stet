// Takes a tree through each stage of renaming, with or without an earlier release's table.

import ./alphabet { Alphabet }
import ./changes { Change, are_changes, list_changes }
import ./layout { Extent, Layout, find_extents, lay_out }
import ./matching { find_former_names }
import ./name_table { NameTable }
import ./naming { choose_names, is_unambiguous }
import ./needs { find_needs }
import ./reclaiming { claim_names, former_names_by_id }
import ./scope { Scope, is_tree }
import ./setting_aside { joined_are_unambiguous, set_aside }
import ./proofs/promises/brevity {
  afresh_is_renaming, is_brief, renaming_is_brief, rest_is_renaming,
}
import ./proofs/promises/former_names_stay { is_stable, renaming_is_stable }
import ./proofs/promises/meaning {
  are_variables_of, is_faithful, is_spelled_out, renaming_is_faithful, spells,
}

// Returns what to write for each name that each scope needs.
pub fn rename_afresh(
  scopes: [Scope],
  alphabet: Alphabet,
  reserved: [Text],
) -> List<Map<Text, Text>> {
  proved require is_tree(scopes)
  claim is_faithful(result, scopes, alphabet, reserved)
  claim is_brief(result, scopes, [], alphabet, reserved)

  (layouts, extents) = find_variables(scopes)
  chosen = choose_names(layouts, extents, alphabet, reserved)
  new_names = spell_out(layouts, chosen)
  proof renaming_is_faithful(scopes, layouts, extents, chosen, new_names, alphabet, reserved)
  proof afresh_is_renaming(scopes, layouts, extents, chosen, new_names)
  proof renaming_is_brief(scopes, [], layouts, extents, chosen, new_names, alphabet, reserved)
  new_names
}

// The same, but former names stay where they can. It also returns the changes.
pub fn rename_again(
  scopes: [Scope],
  earlier: NameTable,
  alphabet: Alphabet,
  reserved: [Text],
) -> (List<Map<Text, Text>>, List<Change>) {
  proved require is_tree(scopes)

  spec declared_earlier = earlier.declared()
  claim is_faithful(result.0, scopes, alphabet, reserved)
  claim is_brief(result.0, scopes, declared_earlier, alphabet, reserved)
  claim is_stable(result.0, scopes, declared_earlier, alphabet, reserved)
  claim are_changes(result.1, scopes, declared_earlier, result.0)

  (layouts, extents) = find_variables(scopes)
  former_names = find_former_names(scopes, earlier)
  former = former_names_by_id(layouts, former_names)
  staying = claim_names(former, layouts, extents, alphabet, reserved)
  rest = set_aside(staying, layouts, extents)
  rest_names = choose_names(rest.layouts, rest.extents, alphabet, reserved)
  chosen = rest.join_names(staying, rest_names)
  prove every at in 0..layouts.size { is_unambiguous(chosen, layouts[at]) } by {
    joined_are_unambiguous(rest, staying, layouts, extents, rest_names, chosen, at)
  }

  new_names = spell_out(layouts, chosen)
  proof renaming_is_faithful(scopes, layouts, extents, chosen, new_names, alphabet, reserved)
  proof renaming_is_stable(
    scopes, declared_earlier, layouts, extents, former_names, former, staying, chosen, new_names,
    alphabet, reserved,
  )
  proof rest_is_renaming(
    scopes, declared_earlier, layouts, extents, staying, rest, rest_names, chosen, new_names,
  )
  proof renaming_is_brief(
    scopes, declared_earlier, rest.layouts, rest.extents, rest_names, new_names, alphabet, reserved,
  )
  (new_names, list_changes(scopes, former_names, new_names))
}

fn find_variables(scopes: [Scope]) -> (List<Layout>, List<Extent>) {
  proved require is_tree(scopes)
  claim are_variables_of(result.0, result.1, scopes)

  needs = find_needs(scopes)
  layouts = lay_out(scopes, needs)
  extents = find_extents(layouts, needs)
  (layouts, extents)
}

fn spell_out(layouts: [Layout], chosen: [Text]) -> List<Map<Text, Text>> {
  proved require every layout in layouts { is_unambiguous(chosen, layout) }
  claim is_spelled_out(result, layouts, chosen)

  layouts.map(layout => new_names_in(layout, chosen))
}

fn new_names_in(layout: Layout, chosen: [Text]) -> Map<Text, Text> {
  proved require is_unambiguous(chosen, layout)
  claim spells(result, layout, chosen)

  var new_names = Map<Text, Text>()
  for name in layout.kept { new_names[name] = name }
  for name, id in layout.ids { new_names[name] = chosen[id] }
  new_names
}
