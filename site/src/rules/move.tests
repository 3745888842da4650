import ./helpers

test "any journal reads back from JSON, and replays without a panic" (moves: List<Move>) {
  journal = Journal { field: Field { level: :bright, number: 1 }, moves }
  expect json.try_decode<Journal>(json.encode(journal)) == journal
  expect journal.replay().field == journal.field
}

test "no moves at all can take a world away once it's discovered" (moves: List<Move>) {
  var hunt = helpers.confirmed_hunt(Field { level: :bright, number: 1 })
  helpers.expose_beside(edit hunt, 0)
  discovered = copy hunt
  for move in moves { apply(edit hunt, move) }
  expect hunt == discovered
}
