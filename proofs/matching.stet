// Says what the counts, positions and matches stand for.

part of matching

spec fn Siblings.count(self, parent: Size?, label: Text) -> Int {
  @counts.get((parent, label)) else 0
}

// Each of the earlier scopes before an end is under its place, and nothing else is.
spec fn are_positions(positions: Map<Place, Size>, earlier: [Declared], end: Int) -> Bool {
  require 0 <= end <= earlier.size

  every place: Place {
    every was: Size {
      (positions.get(place) == was)
        == (was < end
          and place.parent == earlier[was].parent
          and place.label == earlier[was].label
          and place.turn == earlier_turn_of(earlier, was))
    }
  }
}

// Each scope so far has the one earlier scope that matches it, if there is one.
spec fn are_matches(matches: [Size?], scopes: [Scope], earlier: [Declared]) -> Bool {
  every at, found in matches {
    every was: Size { (found == was) == is_match(scopes, earlier, at, was) }
  }
}

proof fn former_name_is_in_match(
  matches: [Size?],
  scopes: [Scope],
  earlier: [Declared],
  at: Int,
  original: Text,
) {
  require are_matches(matches, scopes, earlier),
    0 <= at < matches.size,
    earlier.size <= Size.largest()
  claim if matches[at] is some(was) {
    was < earlier.size
      and former_name(scopes, earlier, at, original) == only_name(earlier[was].originals, original)
  } else {
    former_name(scopes, earlier, at, original) is none
  }

  if matches[at] is some(was) {
    spec positions = range_list(0, earlier.size)
    prove is_match(scopes, earlier, at, positions[was])
  }
}
