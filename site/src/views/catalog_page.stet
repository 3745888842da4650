// The table of every world that the player has found.
import fields
import icons { Icon }
import locale
import time { Date }
import extra/data_table
import widgets/dialog
import ../collection
import ../rules/catalog { Entry }
import ../rules/field { Field }
import ../rules/hunt { Rating }
import ../rules/world
import ./entry { CrashWarning, Portrait, Stars }
import ./naming { NameForm }

// An entry, with a field for each column to sort by.
data Row {
  number: Int,
  name: Text,
  field: Field,
  distance: Int,
  years: Int,
  rating: Rating,
  found_on: Date,
}

Row is fields.Fields

fn row_for(index: Int, entry: Entry) -> Row {
  Row {
    number: index + 1,
    name: entry.name,
    field: entry.field,
    distance: world.distance(entry.motion),
    years: world.orbit_years(entry.motion),
    rating: entry.rating,
    found_on: entry.found_on,
  }
}

pub view CatalogPage(on.leave) {
  <section class="catalog">
    <h2>"Your catalog of wanderers"</h2>
    if not collection.catalog.unread.is_empty() {
      <p class="danger">
        "Part of your catalog can't be read by this version of the page. It hasn't been erased."
      </p>
    }
    if not collection.is_saved {
      <p class="danger">"Your latest changes couldn't be saved, and won't outlast this page."</p>
    }
    <CrashWarning/>
    if collection.catalog.entries.is_empty() {
      <div class="empty">
        <Icon name={icons.telescope}/>
        <p>"Nothing here yet. Find a wanderer and predict its place, and it's yours to name."</p>
        <button class="primary" on.click={on.leave()}>"Back to the plates"</button>
      </div>
    } else {
      <Worlds entries={collection.catalog.entries}/>
      <p class="muted">
        "Three stars mean no hints, false alarms or misses. One AU is the Earth's distance from the Sun. "
        if collection.is_saved { "The catalog is kept in this browser." }
      </p>
    }
  </section>
}

view Worlds(entries: [Entry]) {
  var renaming: Field? = none

  live rows = List.filled_by(entries.size, i => row_for(i, entries[i]))
  live columns = [
    data_table.column("name", "World"),
    data_table.column("number", "Entry", numeric: true),
    data_table.column("distance", "Distance", numeric: true),
    data_table.column("years", "One orbit", numeric: true),
    data_table.column("rating", "Rating", numeric: true),
    data_table.column("found_on", "Found"),
    data_table.actions_column("Actions", width: 100),
  ]

  live table = data_table.table(@rows, row => row.field.code(), @columns, default_sort: "-number")

  <data_table.Table table={@table} label="Wanderers">
    view cell(row, column) {
      match column {
        "name" => <Title row={row}/>
        "number" => "No. {row.number}"
        "distance" => "{row.distance} AU"
        "years" => "{row.years} years"
        "rating" => <Stars rating={row.rating}/>
        "found_on" => "{locale.date(row.found_on)}"
        else => <button
          class="ghost small"
          aria-label="Rename {row.name}"
          on.click={@renaming = row.field}
        >
          "Rename"
        </button>
      }
    }
  </data_table.Table>
  if @table.page_count > 1 { <data_table.Footer table={@table}/> }
  if @renaming is some(field) and collection.catalog.entry_for(field) is some(entry) {
    <dialog.Dialog aria-label="Rename a world" on.close={@renaming = none}>
      <h2>"Rename {entry.name}"</h2>
      <NameForm entry={entry} on.save={@renaming = none}/>
      <footer><button class="ghost" on.click={@renaming = none}>"Cancel"</button></footer>
    </dialog.Dialog>
  }
}

view Title(row: Row) {
  <div class="title">
    <Portrait field={row.field}/>
    <div>
      <b>{row.name}</b>
      <small>"{row.field.level.title} No. {row.field.number}"</small>
    </div>
  </div>
}
