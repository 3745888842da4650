import json
import ./move { Journal }
import ./plate { Plate, searched }
import ./point { Point }
import ./survey13 { middle_dust, test_field, true_places, variable_star }
import ./sweep { Panel }

const fresh = Hunt(test_field)

fn seat(plate: Plate) -> Move { :nudge(plate, fresh.offset_of(plate).times(-1)) }

fn lining_up() -> List<Move> { [seat(:second), seat(:third)] }

fn marking() -> List<Move> {
  searched.map(plate => Move.mark(plate, true_places[Int(plate)]))
}

fn played(moves: List<Move>) -> History { Journal { field: test_field, moves }.replay() }

test "each kind of move is taken back in turn, and the hunt is as it was before that move" {
  (start, moves): (List<Move>, List<Move>) = each(
    ([], [:nudge(:second, Point { x: 400 }), :nudge(:third, Point { y: 1 })]),
    (
      lining_up(),
      [
        :mark(:first, variable_star),
        :mark(:first, middle_dust),
        :mark(:second, variable_star),
        :suspect(:second, variable_star),
        :rule_out(:third, variable_star),
        :mark(:third, variable_star),
        :suspect(:first, middle_dust),
        :rub_out_notes,
        :tick(3),
        :tick(4),
        :untick(3),
        :clear_ticks,
      ],
    ),
    (lining_up() + marking() + [Move.report], [:aim(true_places[3]), :aim(middle_dust)]),
  )

  var history = played(start + moves)
  for at, move in reverse moves {
    expect history.undoable() == some(move) and history.play(:undo)
    expect history.hunt == played(start + moves[..at]).hunt
  }

  expect history.undoable() is none and not history.play(:undo)
}

test "undo stops at a final move" {
  searching = lining_up() + marking()
  predicting = searching + [Move.report]
  moves: List<Move> = each(
    [:nudge(:third, Point { x: 1 }), seat(:second)],
    lining_up(),
    searching + [Move.take_hint],
    searching + [Move.mark(:first, middle_dust), :report],
    searching + [Move.give_up],
    predicting,
    predicting + [Move.aim(middle_dust), :expose],
    predicting + [Move.aim(true_places[3]), :expose],
  )

  expect played(moves).undoable() is none
  expect played(moves + [Move.undo]).hunt == played(moves).hunt
}

test "undoing a mark puts back the verdict that it took away" {
  alarmed = lining_up() + marking() + [Move.mark(:first, middle_dust), :report]
  hunt = played(alarmed + [Move.mark(:first, variable_star), :undo, :undo]).hunt
  expect hunt.verdict_on(:first) == some(:dust(:first)) and hunt.rating() == 2
}

// The first versions saved every click and key, whatever came of it.
test "a saved move that changed nothing is neither taken back nor final" {
  idle: List<Move> = [:report, :expose, :mark(:fourth, middle_dust), :untick(1), seat(:second)]
  history = played(lining_up() + [Move.mark(:first, middle_dust)] + idle)
  expect history.undoable() == some(:mark(:first, middle_dust))
}

type Speck = wanderer | variable | dust

// A place that's drawn at random would seldom be near a speck, and never near the same one twice.
type Act =
  | undo
  | undo_twice
  | nudge(Plate, is_home: Bool)
  | mark(Plate, Speck)
  | suspect(Plate, Speck)
  | rule_out(Plate, Speck)
  | rub_out
  | tick(Panel, Bool)
  | report
  | hint
  | aim(is_right: Bool)
  | expose

fn place_of(speck: Speck, plate: Plate) -> Point {
  match speck {
    :wanderer => fresh.sky.wanderer.place_on(plate)
    :variable => variable_star
    :dust => middle_dust
  }
}

fn moves_for(act: Act) -> List<Move> {
  match act {
    :undo => [:undo]
    :undo_twice => [:undo, :undo]
    :nudge(plate, is_home) => [if is_home { seat(plate) } else { :nudge(plate, Point { x: 3 }) }]
    :mark(plate, speck) => [:mark(plate, place_of(speck, plate))]
    :suspect(plate, speck) => [:suspect(plate, place_of(speck, plate))]
    :rule_out(plate, speck) => [:rule_out(plate, place_of(speck, plate))]
    :rub_out => [:rub_out_notes]
    :tick(panel, is_ticked) => [if is_ticked { :tick(panel) } else { :untick(panel) }]
    :report => [:report]
    :hint => [:take_hint]
    :aim(is_right) => [:aim(if is_right { true_places[3] } else { middle_dust })]
    :expose => [:expose]
  }
}

// The model strikes the last move off a list, and plays the rest again.
fn play_again(standing: [Move]) -> Hunt {
  var hunt = copy fresh
  for made in standing { move.apply(edit hunt, made) }
  hunt
}

fn achieved(hunt: Hunt) -> (Int, List<Bool>, List<Int>) {
  seated = Plate.all.map(plate => hunt.is_seated(plate))
  (Int(hunt.stage), seated, [hunt.hints, hunt.false_alarms, hunt.misses.size])
}

test "undoing matches a model, and a saved hunt resumes just as it was left" (acts: List<Act>) {
  set_time_limit(120s)
  opening = (lining_up() + marking() + [Move.report])[..each(0, 2, 5, 6)]
  moves = opening + acts.flat_map(moves_for)
  var history = History(test_field), standing = List<Move>()
  for made in moves {
    now = play_again(standing)
    if made != :undo {
      if after_move(now, made) != now { standing.push(made) }
    } else if standing.size > 0 {
      if achieved(play_again(standing[..standing.size - 1])) == achieved(now) { _ = standing.pop() }
    }

    history.play(made)
    expect history.hunt == play_again(standing)
  }

  saved = json.encode(Journal { field: test_field, moves })
  expect json.try_decode<Journal>(saved)?.replay() == some(history)
}
