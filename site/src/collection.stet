// The catalog that this browser keeps.
import locale
import storage
import time
import ./rules/catalog { Catalog, Name, read_saved }
import ./rules/field { Field }
import ./rules/hunt { Hunt }

live saved = storage.slot("speck-catalog", Catalog(), from_text: text => some(read_saved(text)))

pub live catalog = @saved.value

// A change that couldn't be saved still shows in `catalog`, and the next save includes it.
pub live is_saved = not @saved.has_failed

// A discovery is saved before it's named, so that closing the tab can't lose it.
pub fn record(hunt: Hunt) {
  now = Clock.now()
  today = locale.local_date(now) else time.date(now)
  @saved.change(it => it.enter(hunt, today))
}

pub fn rename(field: Field, name: Name) { @saved.change(it => it.rename(field, name)) }
