import ./field { Field }
import ./helpers { aligned_hunt }
import ./hunt { Hunt }
import ./move { Move, apply }
import ./plate { searched }
import ./point { Point }

const variable = Point { x: 249, y: 329 }
const dust = [Point { x: 778, y: 249 }, Point { x: 710, y: 311 }, Point { x: 589, y: 400 }]
const wanderer = [Point { x: 474, y: 268 }, Point { x: 500, y: 262 }, Point { x: 552, y: 250 }]

fn played(moves: [Move]) -> Hunt {
  var hunt = aligned_hunt(Field { level: :survey, number: 13 })
  for move in moves { apply(edit hunt, move) }
  hunt
}

fn notes_of(hunt: Hunt) -> List<(Point, Note)> {
  hunt.open_notes().map((place, note) => (place, note)).sorted_by(it => it.0.x)
}

fn marks_of(hunt: Hunt) -> List<Point?> { searched.map(plate => hunt.mark_on(plate)) }

test "a note jumps to the nearest speck on its plate, and a suspect remembers that plate" {
  hunt =
    played([:suspect(:second, dust[1].plus(Point { x: 3, y: -2 })), :rule_out(:third, variable)])
  expect notes_of(hunt) == [(variable, :ruled_out), (dust[1], :suspect(:second))]
  expect not played([:suspect(:first, dust[1])]).open_notes().has(dust[1])
}

test "from any plate, the same tool removes a star's note and the other replaces it" {
  (suspect, rule_out) = (Move.suspect(:first, variable), Move.rule_out(:first, variable))
  expect notes_of(played([suspect, :suspect(:second, variable)])) == []
  expect notes_of(played([rule_out, :rule_out(:third, variable)])) == []
  expect notes_of(played([suspect, :rule_out(:second, variable)])) == [(variable, :ruled_out)]
  expect notes_of(played([rule_out, :suspect(:third, variable)])) == [(variable, :suspect(:third))]
}

test "the wanderer is another speck on each plate, as dust is" {
  hunt = played([
    :mark(:second, wanderer[1]),
    :suspect(:third, wanderer[2]),
    :rule_out(:first, wanderer[0]),
  ])

  expect notes_of(hunt) == [(wanderer[0], :ruled_out), (wanderer[2], :suspect(:third))]
  expect marks_of(hunt) == [none, some(wanderer[1]), none]
}

test "ruling out takes every mark off a speck, and marking it takes that note off" {
  moves: List<Move> = [
    :mark(:first, variable),
    :mark(:second, variable),
    :rule_out(:third, variable),
  ]
  expect marks_of(played(moves)) == [none, none, none]
  marked = played(moves + [Move.mark(:second, variable)])
  expect marks_of(marked) == [none, some(variable), none] and notes_of(marked) == []
}

test "a false alarm takes the notes of the wrong marks, and rubbing out all leaves the right mark" {
  var moves: List<Move> = [:rule_out(:first, variable)]
  for i, place in [wanderer[0], dust[1], dust[2]] {
    moves += [Move.suspect(searched[i], place), Move.mark(searched[i], place)]
  }

  expect notes_of(played(moves)).size == 4
  var hunt = played(moves + [Move.report])
  expect notes_of(hunt) == [(variable, :ruled_out), (wanderer[0], :suspect(:first))]
  apply(edit hunt, :rub_out_notes)
  expect notes_of(hunt) == [] and marks_of(hunt) == [some(wanderer[0]), none, none]
  expect hunt.mistakes.size == 2 and hunt.rating() == 2
}

test "nothing is noted before the search or on plate IV, and no note shows after the search" {
  var loose = Hunt(Field { level: :survey, number: 13 })
  apply(edit loose, :suspect(:first, variable))
  expect loose == Hunt(loose.field)
  expect played([:rule_out(:fourth, variable)]) == played([])
  expect notes_of(played([:rule_out(:first, variable), :give_up])) == []
}
