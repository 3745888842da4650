// The player's own list of the worlds that they've found.
import json { Json }
import time { Date }
import unicode
import ./field { Field }
import ./hunt { Hunt, Rating }
import ./world { Motion }

pub const longest_name = 24

pub type Name = Text where 1 <= it.char_count() <= longest_name

pub fn read_name(typed: Str) -> Name? { Name.of(unicode.trim(typed)) }

// `named_at` tells which of two copies has the later name. It's in milliseconds, or 0 if unknown.
pub data Entry {
  field: Field,
  name: Name,
  found_on: Date,
  rating: Rating,
  motion: Motion,
  named_at: Int = 0,
}

pub Entry is Json

// The entries are in the order that they were earned. `unread` is saved text that this version
// can't use, such as an entry from a level that a later one added. It's kept for one that can.
pub type Catalog { pub readonly entries: List<Entry> = [], pub readonly unread: List<Text> = [] }
  // Playing a field again doesn't discover its world again.
  // allow(slow-guard): Each entry takes minutes of play, so a catalog stays small.
  claim every later in 0..@entries.size {
    every earlier in 0..later { @entries[earlier].field != @entries[later].field }
  }

  // Nothing takes an entry away, or changes more of it than its name.
  claim every method {
    @entries.size >= old @entries.size and every i, before in old @entries {
      @entries[i] == Entry { ..before, name: @entries[i].name, named_at: @entries[i].named_at }
    }
  }
  claim every method except [enter] { @entries.size == old @entries.size }
  claim every method { @unread == old @unread }

pub Catalog is Json

pub fn Catalog.new() -> Catalog { Catalog {} }

// A saved Catalog, with its entries still to be read.
data Parts { entries: List<json.RawJson>, unread: List<Text> = [] }
Parts is Json

pub fn read_saved(saved: Str) -> Catalog {
  if json.try_decode<Catalog>(saved) is some(whole) and whole.unread.is_empty() { return whole }

  // Each entry is read by itself, so that a bad one doesn't take the others with it.
  parts = json.try_decode<Parts>(saved) else return Catalog { unread: [saved] }
  read_entries(parts.entries.map(entry => entry.json()) + parts.unread)
}

fn read_entries(texts: [Text]) -> Catalog {
  claim result.entries.size + result.unread.size == texts.size
  claim every text in texts { is_kept(text, result.entries, result.unread) }

  var entries = List<Entry>(), unread = List<Text>()
  for text in texts {
    match json.try_decode<Entry>(text) {
      some(entry) if entries.all(other => other.field != entry.field) => entries.push(entry)
      else => unread.push(text)
    }
  }

  Catalog { entries, unread }
}

// An entry that can be read is listed, unless its field has one already.
spec fn is_kept(text: Str, entries: [Entry], unread: [Text]) -> Bool {
  match json.try_decode<Entry>(text) {
    some(entry) => entries.has(entry)
      or (unread.has(text) and any other in entries { other.field == entry.field })
    none => unread.has(text)
  }
}

pub fn Catalog.entry_for(self, field: Field) -> Entry? {
  claim every entry in @entries { (entry.field == field) == (result == some(entry)) }
  claim if result is some(entry) { @entries.has(entry) }

  @entries.first_where(entry => entry.field == field)
}

spec fn is_entry_for(entry: Entry, hunt: Hunt, today: Date) -> Bool {
  entry.field == hunt.field
    and entry.found_on == today
    and entry.rating == hunt.rating()
    and entry.motion == world.motion_of(hunt.sky.wanderer.track)
}

// Only a discovery earns an entry, and the entries that are there already are left alone.
pub fn Catalog.enter(edit self, hunt: Hunt, today: Date) {
  spec is_new = every entry in old @entries { entry.field != hunt.field }
  claim if hunt.stage == :discovered and is_new {
    @entries.size == old @entries.size + 1
      and @entries[..@entries.size - 1] == old @entries
      and is_entry_for(@entries[@entries.size - 1], hunt, today)
  } else {
    @entries == old @entries
  }

  if hunt.stage != :discovered or @entries.any(entry => entry.field == hunt.field) { return }
  @entries.push(Entry {
    field: hunt.field,
    name: world.suggested_name(hunt.field),
    found_on: today,
    rating: hunt.rating(),
    motion: world.motion_of(hunt.sky.wanderer.track),
  })
}

pub fn Catalog.rename(edit self, field: Field, take name: Name, now: Moment) {
  claim @entries.size == old @entries.size
  claim every i, before in old @entries {
    spec named_at = @entries[i].named_at
    if before.field == field {
      // The new name counts as the later one, even if the clock has been put back.
      @entries[i] == Entry { ..before, name, named_at } and named_at > before.named_at
    } else {
      @entries[i] == before
    }
  }

  position = @entries.find_where(entry => entry.field == field) else return
  @entries[position].name = name
  @entries[position].named_at = max(now.ms(), @entries[position].named_at + 1)
}

// All that either a catalog or its backup has. A crash can leave either one behind the other.
pub fn merge(take catalog: Catalog, backup: Catalog) -> Catalog {
  // The backup's entries were earned first, so they keep their places, dates and ratings.
  claim result.entries.size >= backup.entries.size and every i, first in backup.entries {
    spec merged = result.entries[i]
    merged == Entry { ..first, name: merged.name, named_at: merged.named_at }
  }

  // No world is lost, and none goes back to an earlier name.
  claim every entry in catalog.entries { is_in(result, entry) }
  claim every entry in backup.entries { is_in(result, entry) }

  // No world or name is made up.
  claim every entry in result.entries {
    any it in catalog.entries + backup.entries {
      (it.field, it.name, it.named_at) == (entry.field, entry.name, entry.named_at)
    }
  }

  claim every entry in catalog.entries {
    result.entries.has(entry) or any first in backup.entries { first.field == entry.field }
  }

  claim every text in catalog.unread + backup.unread { result.unread.has(text) }

  Catalog {
    entries: backup.entries.map(first => with_later_name(first, catalog))
      + catalog.entries.filter(entry => backup.entry_for(entry.field) is none),
    unread: catalog.unread + backup.unread.filter(text => not catalog.unread.has(text)),
  }
}

// Whether a catalog lists this world, under a name that's no older than this one.
spec fn is_in(catalog: Catalog, entry: Entry) -> Bool {
  any it in catalog.entries { it.field == entry.field and it.named_at >= entry.named_at }
}

fn with_later_name(first: Entry, catalog: Catalog) -> Entry {
  other = catalog.entry_for(first.field) else return first
  if other.named_at < first.named_at { return first }
  Entry { ..first, name: other.name, named_at: other.named_at }
}
