// The guide to the game: where it comes from, what each kind of speck does, and the keys.
import icons { Icon }
import widgets/dialog
import widgets/shortcuts
import ../keyboard
import ../rules/plate { Plate, searched }

table Specimen | title: Str        | habit: Str {
  wanderer     | "The wanderer"    | "It takes the same step every night. There's exactly one."
  dust         | "Dust"            | "It's on one plate only. Three specks of it never keep a steady pace."
  variable     | "A variable star" | "It flares and fades, but doesn't move."
  star         | "A star"          | "It blurs and dims along with all the others."
}

pub view HelpButton() {
  var is_open = false

  <button class="ghost" aria-label="How to play" on.click={@is_open = true}>
    <Icon name={icons.book_open}/>
    <span class="wide-only">"How to play"</span>
  </button>
  if @is_open { <Help on.close={@is_open = false}/> }
}

view Help(on.close) {
  live keys = keyboard.plate_commands().filter(command => command.id is not :steer(_, _))
    + keyboard.letter_commands()

  <dialog.Dialog class="help" aria-label="How to play" on.close={on.close()}>
    <header>
      <h2>"How to find a planet"</h2>
      <button class="ghost icon" aria-label="Close" on.click={on.close()}>
        <Icon name={icons.x}/>
      </button>
    </header>
    <p>
      "In 1930, Clyde Tombaugh found Pluto by flipping between photographs of the same stars, until "
      "one speck jumped. Line up your three plates, flip between them, and mark the speck that "
      "travels. Then say where it will be on a fourth night, and it's yours to name."
    </p>
    <ul class="specimens">
      for specimen in Specimen.all {
        <li>
          <div class="frames" aria-hidden="true">
            for plate in searched { <Frame specimen={specimen} plate={plate}/> }
          </div>
          <div><b>{specimen.title}</b><small>{specimen.habit}</small></div>
        </li>
      }
    </ul>
    <h3>"False trails"</h3>
    <p>
      "A star may lie in line between two specks of dust. But a star is on every plate, so it can't "
      "be the wanderer."
    </p>
    <p>
      "Check the nights, too. Even steps over uneven nights aren't steady motion: in twice the "
      "nights, the wanderer goes twice as far."
    </p>
    <Methods/>
    <Undoing/>
    <h3>"Keys"</h3>
    <p>
      "The arrows move a loose plate, the cursor, the telescope or the view. "
      "Hold Shift to go further."
    </p>
    <shortcuts.Sheet class="keys" commands={@keys}/>
  </dialog.Dialog>
}

view Methods() {
  <h3>"Searching by method"</h3>
  <p>"Three tools help while you search. They cost no stars, and know no more than you do."</p>
  <p>
    <b>"The pencil"</b>
    " chooses what a click, a tap or Enter does. Mark rings the speck that you'll report. Suspect "
    "draws a diamond, with the numeral of the plate that you saw it on. Rule out draws a square, and "
    "takes your marks off that speck. These notes show on every plate, and the same tool removes one. "
    "Hide notes clears the view for a while, and Rub out all removes them."
  </p>
  <p>
    <b>"The ruler"</b>
    " needs two marks. Its green ring shows where steady motion would put that speck on the remaining "
    "plate. With three marks, the logbook says how far II's is from its steady place, so you can test "
    "them before you report."
  </p>
  <p>
    <b>"The sweep"</b>
    " shows the plate in 12 overlapping panels, and at least one of them holds the wanderer on all "
    "three plates. Press Sweep to begin, and Panel done to tick one and go on. Choose a panel on the "
    "map to look at it again. Panning or zooming leaves the sweep, and keeps your ticks."
  </p>
}

view Undoing() {
  <h3>"Taking a move back"</h3>
  <p>
    "Undo takes back your last mark, note, tick, nudge or aim, and puts back whatever that replaced "
    "or removed. Press it again for the one before. It costs no stars, and there's no redo."
  </p>
  <p>
    "Some moves are final: a hint, a report, an exposure, giving up, and a plate's clicking into "
    "place. Undo can't take those back, or anything that came before them."
  </p>
}

view Frame(specimen: Specimen, plate: Plate) {
  live speck = speck_of(specimen, Int(plate))

  <svg viewBox="0 0 40 40">
    <circle class="neighbor" cx="8" cy="9" r="1.2"/>
    <circle class="neighbor" cx="33" cy="32" r="1.5"/>
    <circle class="speck" cx={@speck.x} cy={@speck.y} r={@speck.radius}/>
  </svg>
}

data Speck { x: Int = 20, y: Int = 20, radius: F64 = 2.5 }

fn speck_of(specimen: Specimen, night: Int) -> Speck {
  match specimen {
    :wanderer => Speck { x: 9 + 11 * night, y: 29 - 9 * night }
    :dust => Speck { radius: if night == 1 { 2.5 } else { 0.0 } }
    :variable => Speck { radius: [1.2, 4.5, 2.0][night] }
    :star => Speck { radius: [2.5, 2.9, 2.2][night] }
  }
}
