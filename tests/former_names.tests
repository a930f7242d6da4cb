// Tries the rules about former names on generated runs of releases, against a slow model that
// shares no code with the package. The model follows rules 8 to 10 of NOTES.md, and "Which names
// stay" in README.md.

import random
import shortnames { Alphabet, Change, Renaming, Scope, shorten }
import ../test/helpers/saved_form { Saved, SavedScope }
import ./trees {
  Variable, alphabets, is_within, may_rename, means_the_same, random_scope, resolve, rewritten,
  short_spellings, some_words, words,
}

const labels: List<Text> = ["", "", "", "pay", "\"名"]

data Release {
  scopes: List<Scope>,
  letters: Text,
  digits: Text,
  reserved: List<Text>,
  earlier: Saved,
  renaming: Renaming,
}

fn pick(edit rng: random.Rng, choices: [Text]) -> Text { choices[rng.below(choices.size)] }

// Changes a few things in a script, and may add a scope anywhere.
fn edit_script(edit rng: random.Rng, edit scopes: List<Scope>) {
  for edit scope in scopes {
    match rng.below(12) {
      0 => scope.declares.insert(0, pick(edit rng, words))
      1 => scope.declares =
        scope.declares.filter(name => scope.exports.has(name) or rng.below(2) == 0)
      2 => scope.exports = scope.declares.filter(_ => rng.below(4) == 0)
      3 => scope.is_dynamic = not scope.is_dynamic and rng.below(3) == 0
      4..=8 => scope.uses = some_words(edit rng, words, 5)
      else => {}
    }
  }

  if scopes.size > 3 and rng.below(2) == 0 { return }
  at = rng.below(scopes.size + 1)
  for edit scope in scopes {
    if scope.parent is some(parent) and parent >= at { scope.parent = parent + 1 }
  }

  scopes.insert(at, Scope { ..random_scope(edit rng, words, at), label: pick(edit rng, labels) })
}

// Gives some originals other names, or more than one, and may move a scope.
fn edit_table(edit rng: random.Rng, edit saved: Saved) {
  for at in 0..saved.scopes.size {
    edit saved_scope = saved.scopes[at]
    for name in some_words(edit rng, words + short_spellings + ["", "1"], 4) {
      saved_scope.originals[name] = pick(edit rng, words)
    }

    if rng.below(10) == 0 {
      saved_scope.parent = if at == 0 or rng.below(2) == 0 { none } else { rng.below(at) }
    }
  }
}

fn random_releases(seed: u64) -> List<Release> {
  var rng = random.new(seed), releases = List<Release>()
  var scopes = List<Scope>(), earlier = Saved { scopes: [] }, style = rng.below(alphabets.size)
  for _ in 0..16 {
    edit_script(edit rng, edit scopes)
    if rng.below(4) == 0 { edit_table(edit rng, edit earlier) }
    if rng.below(6) == 0 { style = rng.below(alphabets.size) }
    (letters, digits) = alphabets[style]
    reserved = some_words(edit rng, words, 1)
    renaming = shorten(scopes, Alphabet(letters, digits), reserved, earlier.open())
    releases.push(Release { scopes, letters, digits, reserved, earlier, renaming })
    earlier = Saved.of(renaming.originals)
  }

  releases
}

fn Release.matches(self, at: Size, was: Size) -> Bool {
  scope = @scopes[at]
  saved_scope = @earlier.scopes[was]
  parents_match = match (scope.parent, saved_scope.parent) {
    (some(parent), some(earlier_parent)) => @matches(parent, earlier_parent)
    (none, none) => true
    else => false
  }

  parents_match
    and scope.label == saved_scope.label
    and @scopes[..at].count(other => other.parent == scope.parent and other.label == scope.label)
      == @earlier.scopes[..was].count(
        other => other.parent == saved_scope.parent and other.label == saved_scope.label
      )
}

fn Release.former_name(self, variable: Variable) -> Text? {
  var names = List<Text>()
  for was, saved_scope in @earlier.scopes {
    if not @matches(variable.scope, was) { continue }
    for name, original in saved_scope.originals {
      if original == variable.name { names.push(name) }
    }
  }

  if names.size == 1 { names[0] } else { none }
}

// In order of scope, and then of first declaration.
fn Release.variables(self) -> List<Variable> {
  var variables = List<Variable>()
  for at, scope in @scopes {
    for name in scope.declares { variables.push_unique(Variable { scope: at, name }) }
  }

  variables
}

// Each time that a name is written. An undeclared one has no home.
data Mention { scope: Size, name: Text, home: Size? }

fn Release.mentions(self) -> List<Mention> {
  var mentions = List<Mention>()
  for at, scope in @scopes {
    for name in scope.declares + scope.uses {
      mentions.push(Mention { scope: at, name, home: resolve(@scopes, at, name)?.0 })
    }
  }

  mentions
}

fn Release.is_needed_in(self, mention: Mention, at: Size) -> Bool {
  is_within(@scopes, mention.scope, at)
    and (mention.home is not some(home) or is_within(@scopes, at, home))
}

fn Release.is_allowed(self, name: Text) -> Bool {
  name.char_list().first() is some(first)
    and @letters.chars.has(first)
    and name.chars.all(char => (@letters + @digits).chars.has(char))
    and not @reserved.has(name)
}

// The name of something that's left alone, or whose claim has succeeded.
fn Release.settled_name(self, mention: Mention, stayed: Map<Variable, Text>) -> Text? {
  home = mention.home else return mention.name
  if not may_rename(@scopes, home, mention.name) { return mention.name }
  stayed.get(Variable { scope: home, name: mention.name })
}

fn Release.stayed(self) -> Map<Variable, Text> {
  mentions = @mentions()
  var stayed = Map<Variable, Text>()
  turns = @variables().sorted_by(
    variable => (
      -mentions.count(each => each.home == variable.scope and each.name == variable.name),
      variable.scope,
    )
  )

  for variable in turns {
    former = @former_name(variable) else continue
    if not may_rename(@scopes, variable.scope, variable.name) or not @is_allowed(former) {
      continue
    }

    own = mentions.filter(each => each.home == variable.scope and each.name == variable.name)
    rivals = mentions.filter(each => @settled_name(each, stayed) == former)
    var is_blocked = false
    for at in 0..@scopes.size {
      if own.any(each => @is_needed_in(each, at)) and rivals.any(each => @is_needed_in(each, at)) {
        is_blocked = true
      }
    }

    if not is_blocked { stayed[variable] = former }
  }

  stayed
}

// What to write for a name, if those that stayed are to be exports and nothing is to clash with
// them.
fn Release.pinned_name(self, stayed: Map<Variable, Text>, at: Size, name: Text) -> Text {
  @settled_name(Mention { scope: at, name, home: resolve(@scopes, at, name)?.0 }, stayed)
    else "#{name}"
}

fn Release.pinned_scope(self, stayed: Map<Variable, Text>, at: Size) -> Scope {
  declares = @scopes[at].declares.map(name => @pinned_name(stayed, at, name))
  Scope {
    ..@scopes[at],
    declares,
    uses: @scopes[at].uses.map(name => @pinned_name(stayed, at, name)),
    exports: declares.filter(name => not name.starts_with("#")),
  }
}

fn renamed(scopes: [Scope], renaming: Renaming) -> List<Scope> {
  List.filled_by(scopes.size, at => rewritten(scopes[at], at, renaming))
}

fn written(scopes: [Scope], renaming: Renaming) -> List<List<Text>> {
  renamed(scopes, renaming).map(scope => scope.declares + scope.uses)
}

test "names stay as the claims decide, and the rest are named as though those were kept" (
  seed: u64,
) {
  for release in random_releases(seed) {
    stayed = release.stayed()
    pinned = List.filled_by(release.scopes.size, at => release.pinned_scope(stayed, at))
    afresh = shorten(pinned, Alphabet(release.letters, release.digits), release.reserved)
    expect written(release.scopes, release.renaming) == written(pinned, afresh)
  }
}

test "the list of changes is exact" (seed: u64) {
  for release in random_releases(seed) {
    var changes = List<Change>()
    for variable in release.variables() {
      former_name = release.former_name(variable) else continue
      new_name = try release.renaming.new_name(variable.scope, variable.name)
      if new_name != former_name {
        changes.push(Change {
          scope: variable.scope,
          original: variable.name,
          former_name,
          new_name,
        })
      }
    }

    expect release.renaming.changes == changes
  }
}

test "whatever the table, meanings and kept names stay, and other names are allowed" (seed: u64) {
  for release in random_releases(seed) {
    expect means_the_same(release.scopes, renamed(release.scopes, release.renaming))
    for mention in release.mentions() {
      name = try release.renaming.new_name(mention.scope, mention.name)
      is_renamed = mention.home is some(home) and may_rename(release.scopes, home, mention.name)
      expect if is_renamed { release.is_allowed(name) } else { name == mention.name }
    }
  }
}

test "the new table has this release's scopes and variables, and nothing else" (seed: u64) {
  for release in random_releases(seed) {
    after = renamed(release.scopes, release.renaming)
    saved = Saved.of(release.renaming.originals)
    expect saved.scopes.size == after.size
    for at, scope in release.scopes {
      var originals = Map<Text, Text>()
      for i, name in scope.declares { originals[after[at].declares[i]] = name }
      expect saved.scopes[at] == SavedScope { parent: scope.parent, label: scope.label, originals }
    }
  }
}

test "an unchanged script gets exactly the same names" (seed: u64) {
  for release in random_releases(seed) {
    alphabet = Alphabet(release.letters, release.digits)
    again = shorten(release.scopes, alphabet, release.reserved, release.renaming.originals)
    expect written(release.scopes, again) == written(release.scopes, release.renaming)
    expect again.changes.is_empty()
  }
}

test "labels change no name, and nor does a table that gives no former names" (seed: u64) {
  for release in random_releases(seed) {
    alphabet = Alphabet(release.letters, release.digits)
    unlabelled = release.scopes.map(scope => Scope { ..scope, label: "" })
    afresh = written(unlabelled, shorten(unlabelled, alphabet, release.reserved))
    scopes = release.scopes.map(scope => Scope { ..scope, label: "new {scope.label}" })
    expect written(scopes, shorten(scopes, alphabet, release.reserved)) == afresh
    expect written(scopes, shorten(scopes, alphabet, release.reserved, release.renaming.originals))
      == afresh
  }
}
