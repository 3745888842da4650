// The panel beside the eyepiece, which says what to do next.
import icons { Icon }
import ../game
import ../rules/hunt { Stage }
import ../saving
import ./aligning { Aligning }
import ./ending { Discovery, Loss }
import ./field_actions { FieldActions }
import ./predicting { Predicting }
import ./searching { Searching }

pub view Logbook() {
  <aside class="logbook" class.crowded={game.hunt.stage == :searching} aria-label="Logbook">
    <header>
      <h2>"{game.hunt.field.level.title} " <span>"No. {game.hunt.field.number}"</span></h2>
      <p>"Three nights, one patch of sky. One of these specks is a world that nobody has seen."</p>
    </header>
    if game.hunt.stage == :lost { <Loss/> } else { <Steps/> }
    if saving.has_unsaved_moves {
      <p class="danger" role="status">
        "Your latest moves couldn't be saved, so keep this tab open."
      </p>
    }
    <FieldActions/>
  </aside>
}

view Steps() {
  <ol>
    <Step stage={:aligning} title="Line up the plates"><Aligning/></Step>
    <Step stage={:searching} title="Find the wanderer"><Searching/></Step>
    <Step stage={:predicting} title="Predict its place"><Predicting/></Step>
    <Step stage={:discovered} title="Name your world"><Discovery/></Step>
  </ol>
}

// Only the step that the player is on shows its instructions.
view Step(stage: Stage, title: Str, children: view()) {
  live is_current = game.hunt.stage == stage
  live is_done = Int(stage) < Int(game.hunt.stage)

  <li aria-current={if @is_current { "step" }} class.done={@is_done}>
    <h3>
      <span class="count">
        if @is_done { <Icon name={icons.check}/> } else { "{Int(stage) + 1}" }
      </span>
      {title}
    </h3>
    if @is_current { <div class="instructions">children()</div> }
  </li>
}
