import ./helpers { aligned_hunt }
import ./hunt { Hunt }
import ./move { Move, apply }
import ./plate { searched }
import ./point { Point }
import ./survey13 { dust_on_second, dust_on_third, test_field, true_places, variable_star }

fn played(moves: [Move]) -> Hunt {
  var hunt = aligned_hunt(test_field)
  for move in moves { apply(edit hunt, move) }
  hunt
}

fn notes_of(hunt: Hunt) -> List<(Point, Note)> {
  hunt.open_notes().map((place, note) => (place, note)).sorted_by(it => it.0.x)
}

fn marks_of(hunt: Hunt) -> List<Point?> { searched.map(plate => hunt.mark_on(plate)) }

test "a note jumps to the nearest speck on its plate, and a suspect remembers that plate" {
  hunt = played([
    :suspect(:second, dust_on_second.plus(Point { x: 3, y: -2 })),
    :rule_out(:third, variable_star),
  ])
  expect notes_of(hunt) == [(variable_star, :ruled_out), (dust_on_second, :suspect(:second))]
  expect not played([:suspect(:first, dust_on_second)]).open_notes().has(dust_on_second)
}

test "from any plate, the same tool removes a star's note and the other replaces it" {
  (suspect, rule_out) = (Move.suspect(:first, variable_star), Move.rule_out(:first, variable_star))
  expect notes_of(played([suspect, :suspect(:second, variable_star)])) == []
  expect notes_of(played([rule_out, :rule_out(:third, variable_star)])) == []
  expect notes_of(played([suspect, :rule_out(:second, variable_star)]))
    == [(variable_star, :ruled_out)]
  expect notes_of(played([rule_out, :suspect(:third, variable_star)]))
    == [(variable_star, :suspect(:third))]
}

test "the wanderer is another speck on each plate, as dust is" {
  hunt = played([
    :mark(:second, true_places[1]),
    :suspect(:third, true_places[2]),
    :rule_out(:first, true_places[0]),
  ])

  expect notes_of(hunt) == [(true_places[0], :ruled_out), (true_places[2], :suspect(:third))]
  expect marks_of(hunt) == [none, some(true_places[1]), none]
}

test "ruling out takes every mark off a speck, and marking it takes that note off" {
  moves: List<Move> = [
    :mark(:first, variable_star),
    :mark(:second, variable_star),
    :rule_out(:third, variable_star),
  ]
  expect marks_of(played(moves)) == [none, none, none]
  marked = played(moves + [Move.mark(:second, variable_star)])
  expect marks_of(marked) == [none, some(variable_star), none] and notes_of(marked) == []
}

test "a false alarm takes the notes of the wrong marks, and rubbing out all leaves the right mark" {
  var moves: List<Move> = [:rule_out(:first, variable_star)]
  for i, place in [true_places[0], dust_on_second, dust_on_third] {
    moves += [Move.suspect(searched[i], place), Move.mark(searched[i], place)]
  }

  expect notes_of(played(moves)).size == 4
  var hunt = played(moves + [Move.report])
  expect notes_of(hunt) == [(variable_star, :ruled_out), (true_places[0], :suspect(:first))]
  apply(edit hunt, :rub_out_notes)
  expect notes_of(hunt) == [] and marks_of(hunt) == [some(true_places[0]), none, none]
  expect hunt.mistakes.size == 2 and hunt.rating() == 2
}

test "nothing is noted before the search or on plate IV, and no note shows after the search" {
  var loose = Hunt(test_field)
  apply(edit loose, :suspect(:first, variable_star))
  expect loose == Hunt(loose.field)
  expect played([:rule_out(:fourth, variable_star)]) == played([])
  expect notes_of(played([:rule_out(:first, variable_star), :give_up])) == []
}
