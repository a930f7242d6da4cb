// Says which scopes match and what a former name is, and what the counts and positions stand for.

part of matching

// The name that an earlier table gives for an original, in the scope that matches this one.
pub spec fn former_name(scopes: [Scope], earlier: [Declared], at: Int, original: Text) -> Text? {
  opaque
  was = try range_list(0, earlier.size).find_where(each => is_match(scopes, earlier, at, each))
  only_name(earlier[was].originals, original)
}

// The name that's given for an original, unless there are none or several.
pub spec fn only_name(originals: Map<Text, Text>, original: Text) -> Text? {
  opaque

  claim every name: Text { (result == name) == is_only_name(originals, original, name) }

  names = originals.keys()
  names[try names.find_where(name => is_only_name(originals, original, name))]
}

pub spec fn is_only_name(originals: Map<Text, Text>, original: Text, name: Text) -> Bool {
  originals.get(name) == original and every other: Text {
    if originals.get(other) == original { other == name }
  }
}

// Their parents match, or both are outermost, and they have the same label, and as many siblings
// with that label come before each.
pub spec fn is_match(scopes: [Scope], earlier: [Declared], at: Int, was: Int) -> Bool {
  decreases max(at, 0)

  if not (0 <= at < scopes.size and 0 <= was < earlier.size) { return false }
  scopes[at].label == earlier[was].label
    and turn_of(scopes, at) == earlier_turn_of(earlier, was)
    and if scopes[at].parent is some(parent) {
      parent < at
        and earlier[was].parent is some(before)
        and is_match(scopes, earlier, parent, before)
    } else {
      earlier[was].parent is none
    }
}

pub spec fn turn_of(scopes: [Scope], at: Int) -> Int {
  require 0 <= at < scopes.size

  scopes[..at].count(each => each.parent == scopes[at].parent and each.label == scopes[at].label)
}

pub spec fn earlier_turn_of(earlier: [Declared], was: Int) -> Int {
  require 0 <= was < earlier.size

  earlier[..was].count(
    each => each.parent == earlier[was].parent and each.label == earlier[was].label
  )
}

pub spec fn are_former_names(
  names: [Map<Text, Text>],
  scopes: [Scope],
  earlier: [Declared],
) -> Bool {
  names.size == scopes.size and every at in 0..scopes.size {
    every original: Text {
      names[at].get(original) == former_name(scopes, earlier, at, original)
    }
  }
}

pub proof fn former_names_differ(
  scopes: [Scope],
  earlier: [Declared],
  at: Int,
  one: Text,
  other: Text,
) {
  claim if former_name(scopes, earlier, at, one) is some(name)
      and former_name(scopes, earlier, at, other) == name {
    one == other
  }
}

spec fn Siblings.count(self, parent: Size?, label: Text) -> Int {
  @counts.get((parent, label)) else 0
}

// Each of the earlier scopes before an end is under its place, and nothing else is.
spec fn are_positions(positions: Map<Place, Size>, earlier: [Declared], end: Int) -> Bool {
  require 0 <= end <= earlier.size

  every place: Place {
    every was: Size {
      (positions.get(place) == was)
        == (was < end
          and place.parent == earlier[was].parent
          and place.label == earlier[was].label
          and place.turn == earlier_turn_of(earlier, was))
    }
  }
}

// Each scope so far has the one earlier scope that matches it, if there is one.
spec fn are_matches(matches: [Size?], scopes: [Scope], earlier: [Declared]) -> Bool {
  every at, found in matches {
    every was: Size { (found == was) == is_match(scopes, earlier, at, was) }
  }
}

proof fn former_name_is_in_match(
  matches: [Size?],
  scopes: [Scope],
  earlier: [Declared],
  at: Int,
  original: Text,
) {
  require are_matches(matches, scopes, earlier),
    0 <= at < matches.size,
    earlier.size <= Size.largest()
  claim if matches[at] is some(was) {
    was < earlier.size
      and former_name(scopes, earlier, at, original) == only_name(earlier[was].originals, original)
  } else {
    former_name(scopes, earlier, at, original) is none
  }

  if matches[at] is some(was) {
    spec positions = range_list(0, earlier.size)
    prove is_match(scopes, earlier, at, positions[was])
  }
}
