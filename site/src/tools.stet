// The pencil, the ruler and the sweep. Notes and ticks are kept with the hunt, but these settings
// aren't.
import widgets/dialog
import ./game
import ./lens
import ./rules/pencil { Note }
import ./rules/plate { Plate }
import ./rules/point { Point }
import ./rules/ruler { Reading }
import ./rules/sweep { Panel, next_unticked }

pub table Pencil | label: Str {
  mark           | "Mark"
  suspect        | "Suspect"
  rule_out       | "Rule out"
}

pub var pencil = Pencil.mark
pub var is_hiding_notes = false
pub var is_ruler_on = false

live notes = game.hunt.open_notes()
pub live has_notes = not @notes.is_empty()
pub live shown_notes: Map<Point, Note> = if @is_hiding_notes { Map() } else { @notes }

live is_searching = game.hunt.stage == :searching

pub live reading: Reading? = if @is_searching and @is_ruler_on { read_ruler() } else { none }
pub live ruler_ring: Point? = if @reading is some(:ring(_, center)) { center } else { none }

pub live is_swept = next_unticked(game.hunt.ticks, 1) is none

pub fn choose_pencil(chosen: Pencil) {
  if @is_searching { @pencil = chosen }
}

pub fn use_pencil(plate: Plate, near: Point) {
  game.play(match @pencil {
    :mark => :mark(plate, near)
    :suspect => :suspect(plate, near)
    :rule_out => :rule_out(plate, near)
  })
}

pub fn toggle_notes() {
  if @has_notes { @is_hiding_notes = not @is_hiding_notes }
}

// A mark or a false alarm can change a note too.
task show_changed_notes {
  restart on @notes

  @is_hiding_notes = false
}

pub action ask_to_rub_out() {
  skip if running

  if not @has_notes { return }
  if await dialog.confirm(
    "Rub out all your notes?",
    detail: "Every suspect and ruled-out place will go. Your marks will stay.",
    accept: "Rub them out",
    decline: "Cancel",
    is_destructive: true,
  ) {
    game.play(:rub_out_notes)
  }
}

pub fn toggle_ruler() {
  if @is_searching { @is_ruler_on = not @is_ruler_on }
}

fn read_ruler() -> Reading {
  hunt = game.hunt
  nights = hunt.sky.wanderer.track.nights
  ruler.read(hunt.mark_on(:first), hunt.mark_on(:second), hunt.mark_on(:third), nights)
}

pub fn start_sweep() {
  if not @is_searching { return }
  if @is_swept { game.play(:clear_ticks) }
  sweep_from(1)
}

pub fn finish_panel() {
  panel = lens.panel else return
  game.play(:tick(panel))
  sweep_from(panel)
}

pub fn reopen_panel(panel: Panel) {
  game.play(:untick(panel))
  lens.show_panel(panel)
}

fn sweep_from(start: Panel) {
  if next_unticked(game.hunt.ticks, start) is some(next) {
    lens.show_panel(next)
  } else {
    lens.show_all()
  }
}

task put_away {
  restart on game.openings, game.hunt.stage

  @pencil = :mark
  @is_ruler_on = false
}
