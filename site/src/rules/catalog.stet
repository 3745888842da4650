// The player's own list of the worlds that they've found.
import json { Json }
import time { Date }
import unicode
import ./field { Field }
import ./hunt { Hunt, Rating }
import ./world { Motion }

pub const longest_name = 24

pub type Name = Text where 1 <= it.char_count() <= longest_name

pub fn read_name(typed: Str) -> Name? { Name.of(unicode.trim(typed)) }

pub data Entry { field: Field, name: Name, found_on: Date, rating: Rating, motion: Motion }
pub Entry is Json

// The entries are in the order that they were earned.
pub type Catalog { pub readonly entries: List<Entry> = [] }
  // Playing a field again doesn't discover its world again.
  // allow(slow-guard): Each entry takes minutes of play, so a catalog stays small.
  claim every later in 0..@entries.size {
    every earlier in 0..later { @entries[earlier].field != @entries[later].field }
  }

  // Nothing takes an entry away, or changes more of it than its name.
  claim every method {
    @entries.size >= old @entries.size and every i, before in old @entries {
      @entries[i] == Entry { ..before, name: @entries[i].name }
    }
  }
  claim every method except [enter] { @entries.size == old @entries.size }

pub Catalog is Json

pub fn Catalog.new() -> Catalog { Catalog {} }

pub fn read_saved(saved: Str) -> Catalog? { json.try_decode<Catalog>(saved) }

pub fn Catalog.entry_for(self, field: Field) -> Entry? {
  claim every entry in @entries { (entry.field == field) == (result == some(entry)) }
  claim if result is some(entry) { @entries.has(entry) }

  @entries.first_where(entry => entry.field == field)
}

spec fn is_entry_for(entry: Entry, hunt: Hunt, today: Date) -> Bool {
  entry.field == hunt.field
    and entry.found_on == today
    and entry.rating == hunt.rating()
    and entry.motion == world.motion_of(hunt.sky.wanderer.track)
}

// Only a discovery earns an entry, and the entries that are there already are left alone.
pub fn Catalog.enter(edit self, hunt: Hunt, today: Date) {
  spec is_new = every entry in old @entries { entry.field != hunt.field }
  claim if hunt.stage == :discovered and is_new {
    @entries.size == old @entries.size + 1
      and @entries[..@entries.size - 1] == old @entries
      and is_entry_for(@entries[@entries.size - 1], hunt, today)
  } else {
    @entries == old @entries
  }

  if hunt.stage != :discovered or @entries.any(entry => entry.field == hunt.field) { return }
  @entries.push(Entry {
    field: hunt.field,
    name: world.suggested_name(hunt.field),
    found_on: today,
    rating: hunt.rating(),
    motion: world.motion_of(hunt.sky.wanderer.track),
  })
}

pub fn Catalog.rename(edit self, field: Field, take name: Name) {
  claim @entries.size == old @entries.size
  claim every i, before in old @entries {
    @entries[i] == if before.field == field { Entry { ..before, name } } else { before }
  }

  position = @entries.find_where(entry => entry.field == field) else return
  @entries[position].name = name
}
