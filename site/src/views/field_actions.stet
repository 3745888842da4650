// The logbook's last row: sharing this field, giving it up, and starting another.
import browser
import icons { Icon }
import widgets/dialog
import widgets/toasts
import ../game
import ../link { link_to }
import ../rules/field { Level }

pub view FieldActions() {
  var is_choosing = false

  <footer class="actions">
    <button class={if game.hunt.is_over() { "primary" } else { "" }} on.click={@is_choosing = true}>
      "New plates"
    </button>
    if not game.hunt.is_over() {
      <button class="ghost" on.click={ask_to_give_up()}>"Give up"</button>
    }
    <button class="ghost share" on.click={copy_link()}><Icon name={icons.link}/>"Copy link"</button>
  </footer>
  if @is_choosing { <LevelChooser on.close={@is_choosing = false}/> }
}

action ask_to_give_up() {
  skip if running

  detail = "You'll be shown the wanderer, but it won't go in your catalog."
  if await dialog.confirm(
    "Give up on this field?",
    detail: detail,
    accept: "Show me",
    decline: "Keep looking",
  ) {
    game.play(:give_up)
  }
}

action copy_link() {
  skip if running

  link = link_to(game.hunt.field)
  if await Clipboard.write(link) {
    toasts.show("Copied. Whoever opens the link gets these same plates.")
  } else {
    toasts.show(
      "This browser wouldn't copy the link, which is {link}",
      kind: :warning,
      duration: 0s,
    )
  }
}

table description(level: Level) -> Str {
  :bright => "A quick, bright wanderer and little dust. Start here."
  :survey => "More dust, more variable stars, and uneven nights."
  :deep   => "A slow, faint speck in a crowd, through bad air."
}

view LevelChooser(on.close) {
  <dialog.Dialog aria-label="New plates" on.close={on.close()}>
    <h2>"Where will you look next?"</h2>
    if not game.hunt.is_over() {
      <p class="muted">"You'll lose your progress on these plates."</p>
    }
    <div class="levels">
      for level in Level.all {
        <button
          class="plain level"
          aria-label={level.title}
          autofocus={level == game.hunt.field.level}
          on.click={
            game.start(level)
            on.close()
          }
        >
          <b>{level.title}</b>
          <span class="difficulty">"{"●".repeat(Int(level) + 1)}{"○".repeat(2 - Int(level))}"</span>
          <small>{description(level)}</small>
        </button>
      }
    </div>
    <footer><button class="ghost" on.click={on.close()}>"Cancel"</button></footer>
  </dialog.Dialog>
}
