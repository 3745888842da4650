// The catalog that this browser keeps.
import browser
import json
import locale
import storage
import time
import ./rules/catalog { Catalog, Name, merge, read_saved }
import ./rules/field { Field }
import ./rules/hunt { Hunt }

live saved = storage.slot("speck-catalog", Catalog(), from_text: text => some(read_saved(text)))

pub live catalog = @saved.value

// A change that couldn't be saved still shows in `catalog`, and the next save includes it.
pub live is_saved = not @saved.has_failed

// A discovery is saved before it's named, so that closing the tab can't lose it.
pub fn record(hunt: Hunt) {
  now = Clock.now()
  today = locale.local_date(now) else time.date(now)
  @saved.change(it => it.enter(hunt, today))
}

pub fn rename(field: Field, name: Name) {
  now = Clock.now()
  @saved.change(it => it.rename(field, name, now))
}

// A browser that's killed can lose a minute of a slot's saves, but a file is on the disk at once.
const backup_key = "speck-catalog-backup"

var has_backup_failed = false
var is_recovered = false

// Whether the catalog is saved, but might not outlast a crash.
pub live is_at_risk = @is_saved and @has_backup_failed and not @catalog.entries.is_empty()

// A crash can leave either one behind the other, so each takes what only the other has.
task match_backup {
  restart on @catalog, @is_saved

  // One that can't be read may have the only copy of a world, so it isn't replaced.
  backup = await read_backup() else {
    @has_backup_failed = true
    return
  }

  merged = merge(@catalog, backup)
  recover_once(backup, merged)
  if @is_saved { await back_up(backup, merged) }
}

// This takes back what a crash took, the first time that the page can read the backup.
fn recover_once(backup: Catalog, merged: Catalog) {
  if @is_recovered { return }
  @is_recovered = true
  if merged != @catalog { @saved.change(it => it = merge(it, backup)) }
}

fn back_up(backup: Catalog, merged: Catalog) {
  if merged == backup {
    @has_backup_failed = false
    return
  }

  is_written = await Storage.set_file(backup_key, File([json.encode(merged)], "catalog.json"))
  @has_backup_failed = not is_written
}

fn read_backup() -> Catalog? {
  match await Storage.get_file(backup_key) {
    :found(file) => read_saved(try await Files.read_text(file))
    :missing => Catalog()
    :failed(_) => none
  }
}
