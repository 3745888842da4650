import json
import ./move { Journal }
import ./plate { Plate, searched }
import ./point { Point }
import ./sweep { Panel }

const survey = Field { level: :survey, number: 13 }
const fresh = Hunt(survey)
const wanderer = [Point { x: 474, y: 268 }, Point { x: 500, y: 262 }, Point { x: 552, y: 250 }]
const fourth = Point { x: 604, y: 238 }
const variable = Point { x: 249, y: 329 }
const dust = Point { x: 420, y: 231 }

fn seat(plate: Plate) -> Move { :nudge(plate, fresh.offset_of(plate).times(-1)) }

fn lining_up() -> List<Move> { [seat(:second), seat(:third)] }

fn marking() -> List<Move> {
  searched.map(plate => Move.mark(plate, wanderer[Int(plate)]))
}

fn played(moves: List<Move>) -> History { Journal { field: survey, moves }.replay() }

test "each kind of move is taken back in turn, and the hunt is as it was before that move" {
  (start, moves): (List<Move>, List<Move>) = each(
    ([], [:nudge(:second, Point { x: 400 }), :nudge(:third, Point { y: 1 })]),
    (
      lining_up(),
      [
        :mark(:first, variable), :mark(:first, dust), :mark(:second, variable),
        :suspect(:second, variable), :rule_out(:third, variable), :mark(:third, variable),
        :suspect(:first, dust), :rub_out_notes, :tick(3), :tick(4), :untick(3), :clear_ticks,
      ],
    ),
    (lining_up() + marking() + [Move.report], [:aim(fourth), :aim(dust)]),
  )

  var history = played(start + moves)
  for at, move in reverse moves {
    expect history.undoable() == some(move) and history.play(:undo)
    expect history.hunt == played(start + moves[..at]).hunt
  }

  expect history.undoable() is none and not history.play(:undo)
}

test "undo stops at a final move" {
  searching = lining_up() + marking()
  predicting = searching + [Move.report]
  moves: List<Move> = each(
    [:nudge(:third, Point { x: 1 }), seat(:second)],
    lining_up(),
    searching + [Move.take_hint],
    searching + [Move.mark(:first, dust), :report],
    searching + [Move.give_up],
    predicting,
    predicting + [Move.aim(dust), :expose],
    predicting + [Move.aim(fourth), :expose],
  )

  expect played(moves).undoable() is none
  expect played(moves + [Move.undo]).hunt == played(moves).hunt
}

test "undoing a mark puts back the verdict that it took away" {
  alarmed = lining_up() + marking() + [Move.mark(:first, dust), :report]
  hunt = played(alarmed + [Move.mark(:first, variable), :undo, :undo]).hunt
  expect hunt.verdict_on(:first) == some(:dust(:first)) and hunt.rating() == 2
}

// The first versions saved every click and key, whatever came of it.
test "a saved move that changed nothing is neither taken back nor final" {
  idle: List<Move> = [:report, :expose, :mark(:fourth, dust), :untick(1), seat(:second)]
  history = played(lining_up() + [Move.mark(:first, dust)] + idle)
  expect history.undoable() == some(:mark(:first, dust))
}

type Speck = wanderer | variable | dust

// A place that's drawn at random would seldom be near a speck, and never near the same one twice.
type Act =
  | undo
  | undo_twice
  | nudge(Plate, is_home: Bool)
  | mark(Plate, Speck)
  | suspect(Plate, Speck)
  | rule_out(Plate, Speck)
  | rub_out
  | tick(Panel, Bool)
  | report
  | hint
  | aim(is_right: Bool)
  | expose

fn place_of(speck: Speck, plate: Plate) -> Point {
  match speck {
    :wanderer => fresh.sky.wanderer.place_on(plate)
    :variable => variable
    :dust => dust
  }
}

fn moves_for(act: Act) -> List<Move> {
  match act {
    :undo => [:undo]
    :undo_twice => [:undo, :undo]
    :nudge(plate, is_home) => [if is_home { seat(plate) } else { :nudge(plate, Point { x: 3 }) }]
    :mark(plate, speck) => [:mark(plate, place_of(speck, plate))]
    :suspect(plate, speck) => [:suspect(plate, place_of(speck, plate))]
    :rule_out(plate, speck) => [:rule_out(plate, place_of(speck, plate))]
    :rub_out => [:rub_out_notes]
    :tick(panel, is_ticked) => [if is_ticked { :tick(panel) } else { :untick(panel) }]
    :report => [:report]
    :hint => [:take_hint]
    :aim(is_right) => [:aim(if is_right { fourth } else { dust })]
    :expose => [:expose]
  }
}

// The model strikes the last move off a list, and plays the rest again.
fn play_again(standing: [Move]) -> Hunt {
  var hunt = copy fresh
  for made in standing { move.apply(edit hunt, made) }
  hunt
}

fn achieved(hunt: Hunt) -> (Int, List<Bool>, List<Int>) {
  seated = Plate.all.map(plate => hunt.is_seated(plate))
  (Int(hunt.stage), seated, [hunt.hints, hunt.false_alarms, hunt.misses.size])
}

test "undoing matches a model, and a saved hunt resumes just as it was left" (acts: List<Act>) {
  set_time_limit(120s)
  opening = (lining_up() + marking() + [Move.report])[..each(0, 2, 5, 6)]
  moves = opening + acts.flat_map(moves_for)
  var history = History(survey), standing = List<Move>()
  for made in moves {
    now = play_again(standing)
    if made != :undo {
      if after_move(now, made) != now { standing.push(made) }
    } else if standing.size > 0 {
      if achieved(play_again(standing[..standing.size - 1])) == achieved(now) { _ = standing.pop() }
    }

    history.play(made)
    expect history.hunt == play_again(standing)
  }

  saved = json.encode(Journal { field: survey, moves })
  expect json.try_decode<Journal>(saved)?.replay() == some(history)
}
