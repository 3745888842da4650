// The player's own list of the worlds that they've found.
import json { Json }
import time { Date }
import unicode
import ./field { Field }
import ./hunt { Hunt, Rating }
import ./world { Motion }

pub const longest_name = 24

pub type Name = Text where 1 <= it.char_count() <= longest_name

pub fn read_name(typed: Str) -> Name? { Name.of(unicode.trim(typed)) }

pub data Entry { field: Field, name: Name, found_on: Date, rating: Rating, motion: Motion }
pub Entry is Json

// The entries are in the order that they were earned. `unread` is saved text that this version
// can't use, such as an entry from a level that a later one added. It's kept for one that can.
pub type Catalog { pub readonly entries: List<Entry> = [], pub readonly unread: List<Text> = [] }
  // Playing a field again doesn't discover its world again.
  // allow(slow-guard): Each entry takes minutes of play, so a catalog stays small.
  claim every later in 0..@entries.size {
    every earlier in 0..later { @entries[earlier].field != @entries[later].field }
  }

  // Nothing takes an entry away, or changes more of it than its name.
  claim every method {
    @entries.size >= old @entries.size and every i, before in old @entries {
      @entries[i] == Entry { ..before, name: @entries[i].name }
    }
  }
  claim every method except [enter] { @entries.size == old @entries.size }
  claim every method { @unread == old @unread }

pub Catalog is Json

pub fn Catalog.new() -> Catalog { Catalog {} }

// A saved Catalog, with its entries still to be read.
data Parts { entries: List<json.RawJson>, unread: List<Text> = [] }
Parts is Json

pub fn read_saved(saved: Str) -> Catalog {
  if json.try_decode<Catalog>(saved) is some(whole) and whole.unread.is_empty() { return whole }

  // Each entry is read by itself, so that a bad one doesn't take the others with it.
  parts = json.try_decode<Parts>(saved) else return Catalog { unread: [saved] }
  read_entries(parts.entries.map(entry => entry.json()) + parts.unread)
}

fn read_entries(texts: [Text]) -> Catalog {
  claim result.entries.size + result.unread.size == texts.size
  claim every text in texts { is_kept(text, result.entries, result.unread) }

  var entries = List<Entry>(), unread = List<Text>()
  for text in texts {
    match json.try_decode<Entry>(text) {
      some(entry) if entries.all(other => other.field != entry.field) => entries.push(entry)
      else => unread.push(text)
    }
  }

  Catalog { entries, unread }
}

// An entry that can be read is listed, unless its field has one already.
spec fn is_kept(text: Str, entries: [Entry], unread: [Text]) -> Bool {
  match json.try_decode<Entry>(text) {
    some(entry) => entries.has(entry)
      or (unread.has(text) and any other in entries { other.field == entry.field })
    none => unread.has(text)
  }
}

pub fn Catalog.entry_for(self, field: Field) -> Entry? {
  claim every entry in @entries { (entry.field == field) == (result == some(entry)) }
  claim if result is some(entry) { @entries.has(entry) }

  @entries.first_where(entry => entry.field == field)
}

spec fn is_entry_for(entry: Entry, hunt: Hunt, today: Date) -> Bool {
  entry.field == hunt.field
    and entry.found_on == today
    and entry.rating == hunt.rating()
    and entry.motion == world.motion_of(hunt.sky.wanderer.track)
}

// Only a discovery earns an entry, and the entries that are there already are left alone.
pub fn Catalog.enter(edit self, hunt: Hunt, today: Date) {
  spec is_new = every entry in old @entries { entry.field != hunt.field }
  claim if hunt.stage == :discovered and is_new {
    @entries.size == old @entries.size + 1
      and @entries[..@entries.size - 1] == old @entries
      and is_entry_for(@entries[@entries.size - 1], hunt, today)
  } else {
    @entries == old @entries
  }

  if hunt.stage != :discovered or @entries.any(entry => entry.field == hunt.field) { return }
  @entries.push(Entry {
    field: hunt.field,
    name: world.suggested_name(hunt.field),
    found_on: today,
    rating: hunt.rating(),
    motion: world.motion_of(hunt.sky.wanderer.track),
  })
}

pub fn Catalog.rename(edit self, field: Field, take name: Name) {
  claim @entries.size == old @entries.size
  claim every i, before in old @entries {
    @entries[i] == if before.field == field { Entry { ..before, name } } else { before }
  }

  position = @entries.find_where(entry => entry.field == field) else return
  @entries[position].name = name
}
