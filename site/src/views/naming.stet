// The box in which a world is named.
import widgets/toasts
import ../collection
import ../rules/catalog { Entry, Name, longest_name, read_name }

// This saves a name only when it's asked to. `on.typing` gets none while the box has no valid name.
pub view NameForm(entry: Entry, on.save, on.typing: Name?, on.leave) {
  var typed: Text = entry.name
  live typed_name = read_name(@typed)

  // Another tab can rename the world, and the backup can bring back a name that a crash took. A box
  // that still has the old name follows, or "Save name" would put that one back.
  var known_name: Name = entry.name

  task follow_rename {
    restart on entry.name

    if entry.name == @known_name { return }
    if @typed_name == @known_name { @typed = entry.name }
    @known_name = entry.name
  }

  fn save() {
    name = @typed_name else return
    collection.rename(entry.field, name)
    if collection.is_saved {
      toasts.show("{name} is in your catalog.", kind: :success)
    } else {
      // Stet's own notice doesn't come back once it has been dismissed.
      toasts.show("{name} couldn't be saved.", kind: :error)
    }

    on.save()
  }

  <form on.submit={save()}>
    <input
      aria-label="Name"
      autocomplete="off"
      aria-invalid={@typed_name is none}
      value={edit @typed}
      on.input={on.typing(@typed_name)}
      on.blur={on.leave()}
    />
    <button disabled={@typed_name is none}>"Save name"</button>
    if @typed_name is none {
      <small class="danger">"A name has from 1 to {longest_name} characters."</small>
    }
  </form>
}

// The logbook's form also saves each name as it's typed. While the box has none that's valid, the
// world has the one from before the edit, which lasts until a save by hand or the focus leaves.
pub view NameAsTyped(entry: Entry) {
  var name_before_edit: Name? = none

  fn keep(typed: Name?) {
    before = @name_before_edit else entry.name
    @name_before_edit = before
    collection.rename(entry.field, typed else before)
  }

  fn end_edit() { @name_before_edit = none }

  <NameForm entry={entry} on.typing={keep(value)} on.save={end_edit()} on.leave={end_edit()}/>
}
