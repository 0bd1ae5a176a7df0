// Each text has the letters that are seen in one minute, from minute 10.
fn spells_in(minutes: [Str]) -> List<Spell<Char>> {
  var log = SpellLog<Char>.new()
  for at, seen in minutes {
    for letter in seen.chars { log.note(letter, 10 + at) }
  }

  log.spells
}

fn spell(what: Char, first: Minutes, last: Minutes) -> Spell<Char> { Spell { what, first, last } }

test spells_in {
  ["", ""]          => []
  ["a", "a", "a"]   => [spell('a', 10, 12)]
  ["a", "", "a"]    => [spell('a', 10, 10), spell('a', 12, 12)]
  ["a", "b", "ab"]  => [spell('a', 10, 10), spell('b', 11, 12), spell('a', 12, 12)]
  ["b", "abc", "a"] => [spell('b', 10, 11), spell('a', 11, 12), spell('c', 11, 11)]
}

test "a spell is over in the minute after its last, unless that's past the end" {
  expect spell('a', 10, 12).over(end: 13) == 13
  expect spell('a', 10, 12).over(end: 12) is none
}
