// Playing by keys. One list of commands serves both the keys and the help sheet.
import browser
import widgets/shortcuts { Command }
import ./comparator
import ./eyepiece
import ./game
import ./hinting
import ./lens
import ./rules/direction { Direction }
import ./rules/plate { Plate }
import ./tools { Pencil }
import ./undoing

pub type Order =
  | flip
  | show(Plate)
  | blink
  | negative
  | steer(direction: Direction, is_far: Bool)
  | choose
  | report
  | hint
  | magnify(F64)
  | pencil(Pencil)
  | hide_notes
  | rub_out
  | ruler
  | sweep
  | panel_done
  | undo

// A control that has the focus needs these keys for itself.
pub fn plate_commands() -> List<Command<Order>> {
  var commands: List<Command<Order>> = [
    Command { id: :flip, label: "Flip to the next plate", keys: "space" },
    Command { id: :choose, label: "Use the pencil, or expose", keys: "enter" },
  ]

  for direction in Direction.all {
    label = "Move {direction.name}"
    commands.push(Command { id: :steer(direction, false), label, keys: direction.name })
    commands.push(Command { id: :steer(direction, true), label, keys: "shift+{direction.name}" })
  }

  commands
}

pub fn letter_commands() -> List<Command<Order>> {
  var commands: List<Command<Order>> = [
    Command { id: :blink, label: "Start or stop blinking", keys: "b" },
    Command { id: :negative, label: "Show the negative", keys: "n" },
    Command { id: :report, label: "Report a wanderer", keys: "r" },
    Command { id: :hint, label: "Take a hint", keys: "h" },
    Command { id: :magnify(2.0), label: "Zoom in", keys: "plus" },
    Command { id: :magnify(0.5), label: "Zoom out", keys: "-" },
    Command { id: :pencil(:mark), label: "Pencil: Mark", keys: "m" },
    Command { id: :pencil(:suspect), label: "Pencil: Suspect", keys: "s" },
    Command { id: :pencil(:rule_out), label: "Pencil: Rule out", keys: "x" },
    Command { id: :hide_notes, label: "Hide or show notes", keys: "v" },
    Command { id: :rub_out, label: "Rub out all notes", keys: "e" },
    Command { id: :ruler, label: "Switch the ruler on or off", keys: "u" },
    Command { id: :sweep, label: "Sweep", keys: "w" },
    Command { id: :panel_done, label: "Panel done", keys: "d" },
    Command { id: :undo, label: "Undo", keys: "z" },
    Command { id: :undo, label: "Undo", keys: "mod+z" },
  ]

  for plate in Plate.all {
    commands.push(Command {
      id: :show(plate),
      label: "Plate {plate.numeral}",
      keys: "{Int(plate) + 1}",
    })
  }

  commands
}

var listener = shortcuts.Listener()

pub fn press(event: KeyEvent) {
  commands = if has_focus("button, input") {
    letter_commands()
  } else {
    plate_commands() + letter_commands()
  }

  // Most keyboards need Shift for +, and the listener would take that for another shortcut.
  typed = KeyEvent { ..event, shift: event.shift and event.key != "+" }
  order = @listener.press(typed, commands) else return

  // A key that's held down would otherwise strobe the plates, or use up every hint.
  if event.repeat and order is not :steer(_, _) { return }
  obey(order)
}

fn obey(order: Order) {
  match order {
    :flip => comparator.flip()
    :show(plate) => comparator.show(plate)
    :blink => comparator.toggle_blinking()
    :negative => comparator.toggle_negative()
    :steer(direction, is_far) => eyepiece.steer(direction.step(if is_far { 20 } else { 4 }))
    :choose => eyepiece.act_at_cursor()
    :report => game.play(:report)
    :hint => hinting.take_hint()
    :magnify(factor) => lens.magnify(factor)
    :pencil(pencil) => tools.choose_pencil(pencil)
    :hide_notes => tools.toggle_notes()
    :rub_out => tools.ask_to_rub_out()
    :ruler => tools.toggle_ruler()
    :sweep => tools.start_sweep()
    :panel_done => tools.finish_panel()
    :undo => undoing.undo()
  }
}

// After a click on a button, Space should flip the plates, and not press that button again.
pub fn return_to_viewer(event: PointerEvent) {
  if event.click_count > 0 and not has_focus("form") { focus_viewer() }
}

// A tab's click doesn't bubble, so this starts as the pointer lifts, and waits until that's over.
pub action return_from_tab() {
  restart if running

  _ = await Window.next_frame()
  focus_viewer()
}

// The eyepiece isn't on the page while the catalog is.
fn focus_viewer() {
  if document.query_selector("div#viewer") is some(viewer) { viewer.focus(prevent_scroll: true) }
}

fn has_focus(selector: Str) -> Bool { document.active_element?.closest(selector) is not none }
