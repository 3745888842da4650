// The pieces of a catalog entry, which the logbook and the catalog both show.
import browser
import widgets/toasts
import ../collection
import ../paint/portrait { paint_portrait }
import ../rules/catalog { Entry, Name, longest_name, read_name }
import ../rules/field { Field }
import ../rules/hunt { Rating }

pub view Portrait(field: Field) {
  <canvas
    class="portrait"
    key={field.code()}
    width="240"
    height="240"
    aria-hidden="true"
    on.mount={paint_portrait(element, field)}
  ></canvas>
}

pub view Stars(rating: Rating) {
  <span class="stars" role="img" aria-label="{rating} of 3 stars">
    "{"★".repeat(rating)}{"☆".repeat(3 - rating)}"
  </span>
}

pub view CrashWarning() {
  if collection.is_at_risk {
    <p class="danger" role="status">
      "Your catalog couldn't be backed up, so a crash could cost its latest changes."
    </p>
  }
}

pub view NameForm(entry: Entry, saves_as_typed: Bool = false, on.done) {
  var typed: Text = entry.name
  live name = read_name(@typed)

  // An edit lasts until the name is saved by hand, or the focus leaves the box.
  var name_before_edit: Name? = none

  // A name that a crash took comes back after the box is drawn, and the box mustn't save over it.
  var last_name: Name = entry.name

  task follow_name {
    restart on entry.name

    if @name == @last_name and @name != entry.name { @typed = entry.name }
    @last_name = entry.name
  }

  fn save_typed() {
    before = @name_before_edit else entry.name
    @name_before_edit = before
    collection.rename(entry.field, @name else before)
  }

  fn save() {
    chosen = @name else return
    @name_before_edit = none
    collection.rename(entry.field, chosen)
    if collection.is_saved {
      toasts.show("{chosen} is in your catalog.", kind: :success)
    } else {
      // Stet's own notice doesn't come back once it has been dismissed.
      toasts.show("{chosen} couldn't be saved.", kind: :error)
    }

    on.done()
  }

  <form on.submit={save()}>
    <input
      aria-label="Name"
      autocomplete="off"
      aria-invalid={@name is none}
      value={edit @typed}
      on.input={if saves_as_typed { save_typed() }}
      on.blur={@name_before_edit = none}
    />
    <button disabled={@name is none}>"Save name"</button>
    if @name is none {
      <small class="danger">"A name has from 1 to {longest_name} characters."</small>
    }
  </form>
}
