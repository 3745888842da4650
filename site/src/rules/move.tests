test "any journal reads back from JSON, and replays without a panic" (moves: List<Move>) {
  journal = Journal { field: Field { level: :bright, number: 1 }, moves }
  expect json.try_decode<Journal>(json.encode(journal)) == journal
  expect journal.replay().hunt.field == journal.field
}

test "no moves at all can take a world away once it's discovered" (moves: List<Move>) {
  loose = Hunt(Field { level: :bright, number: 1 })
  nudges = searched.map(plate => Move.nudge(plate, loose.offset_of(plate).times(-1)))
  marks = searched.map(plate => Move.mark(plate, loose.sky.wanderer.place_on(plate)))
  winning = nudges + marks + [:report, :aim(loose.sky.wanderer.place_on(:fourth)), :expose]
  var history = Journal { field: loose.field, moves: winning }.replay()
  discovered = copy history.hunt
  for move in moves { history.play(move) }
  expect discovered.stage == :discovered and history.hunt == discovered
}

// This has every kind of move but giving up, and some of them only just succeed.
const first_version_hunt = `
  {"field": {"level": "deep", "number": 4821}, "moves": [
    {"nudge": ["second", {"x": -10, "y": 3}]}, {"nudge": ["third", {"x": 5, "y": -11}]},
    {"mark": ["first", {"x": 434, "y": 345}]}, {"mark": ["second", {"x": 151, "y": 389}]},
    {"mark": ["third", {"x": 321, "y": 366}]}, "report", "take_hint",
    {"mark": ["second", {"x": 365, "y": 355}]}, "report",
    {"aim": {"x": 233, "y": 382}}, "expose", {"aim": {"x": 219, "y": 367}}, "expose"
  ]}
  `

test "a hunt that the first version saved still ends as it did" {
  journal = json.try_decode<Journal>(first_version_hunt) else panic("it can't be read")
  hunt = journal.replay().hunt
  expect hunt.stage == :discovered and hunt.hints == 1 and hunt.false_alarms == 1
  expect hunt.misses == [Point { x: 233, y: 382 }]
  expect hunt.mistakes.map(mistake => mistake.light.nature) == [:dust(:second)]
}
