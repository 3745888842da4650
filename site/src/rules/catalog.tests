import ./helpers { confirmed_hunt, expose_beside }

const today = Date { year: 2027, month: 3, day: 1 }

fn discovery(number: Int, misses: Int = 0) -> Hunt {
  var hunt = confirmed_hunt(Field { level: :bright, number })
  for _ in 0..misses { expose_beside(edit hunt, 30) }
  expose_beside(edit hunt, 0)
  hunt
}

test "marks without a prediction earn nothing, and nor does a wanderer that was lost" {
  var catalog = Catalog()
  catalog.enter(confirmed_hunt(), today)
  catalog.enter(discovery(1, misses: 3), today)
  expect catalog.entries.is_empty()
}

test "a field keeps its first entry, even if it's played better later" {
  var catalog = Catalog()
  for hunt in [discovery(1, misses: 1), discovery(2), discovery(1)] { catalog.enter(hunt, today) }
  expect catalog.entries.map(entry => (entry.field.number, entry.rating)) == [(1, 2), (2, 3)]
}

test "a renamed catalog reads back from JSON" {
  var catalog = Catalog()
  catalog.enter(discovery(1), today)
  catalog.rename(Field { level: :bright, number: 1 }, "Éowyn's \"rock\"", Clock.now())
  expect json.try_decode<Catalog>(json.encode(catalog)) == catalog
  expect catalog.entries[0].name == "Éowyn's \"rock\""
}

test "a merge keeps a world's first rating and its later name, even if the clock went back" {
  field = Field { level: :bright, number: 1 }
  var backup = Catalog(), catalog = Catalog()
  backup.enter(discovery(1, misses: 1), today)
  backup.rename(field, "First", Moment.from_ms(9000))
  for hunt in [discovery(2), discovery(1)] { catalog.enter(hunt, today) }
  var merged = merge(catalog, backup)
  expect merged.entries == [backup.entries[0], catalog.entries[0]]
  merged.rename(field, "Second", Moment.from_ms(5))
  expect merge(merged, backup) == merged and merge(backup, merged) == merged
}

test "a name that an earlier version changed outranks the backup's, if neither has a time" {
  (backup, catalog) =
    (read_entries([saved_entry(1, :sound, "Old")]), read_entries([saved_entry(1, :sound, "New")]))
  expect merge(catalog, backup) == catalog
}

test "a name is trimmed, and has from 1 to 24 characters" {
  expect read_name("  Far Hope ") == "Far Hope" and read_name(" \u{a0} ") is none
  expect read_name("é".repeat(24)) is not none and read_name("a".repeat(25)) is none
}

test "a suggested name is one that could be typed" (field: Field) {
  expect read_name(world.suggested_name(field)) is not none
}

type Flaw = sound | new_level | long_name | no_rating | not_a_record

fn saved_entry(number: Int, flaw: Flaw, label: Str) -> Text {
  level = if flaw == :new_level { "abyss" } else { "deep" }
  name = if flaw == :long_name { label.repeat(9) } else { "{label}" }
  rating = if flaw == :no_rating { 0 } else { 2 }
  if flaw == :not_a_record { return json.quote(label) }
  json.fill(
    `{"field": {"level": ?, "number": ?}, "name": ?, "found_on": "2027-01-02", "rating": ?, "motion": 40}`,
    level,
    number,
    name,
    rating,
  )
}

type FewFields = Int where 1 <= it <= 6

test "whatever is saved, each sound entry is listed and a save drops none of the others" (
  items: List<(FewFields, Flaw)>,
  is_cut_short: Bool,
) {
  texts = List.filled_by(items.size, i => saved_entry(items[i].0, items[i].1, "<{i}>"))
  var saved = "\{\"entries\": [{texts.join(",")}{if is_cut_short { "" } else { "]\}" }}"
  for _ in 0..2 {
    catalog = read_saved(saved)
    for number in 1..=6 {
      first = items.find((number, :sound)).map(i => "<{i}>")
      listed = catalog.entry_for(Field { level: :deep, number }).map(entry => "{entry.name}")
      expect listed == if is_cut_short { none } else { first }
    }

    saved = json.encode(catalog)
    for i in 0..items.size { expect saved.contains("<{i}>") }
  }
}

test "an entry that an older version couldn't read is listed again by one that can" {
  older = Catalog { unread: [saved_entry(3, :sound, "Zip"), "oops"] }
  catalog = read_saved(json.encode(older))
  expect catalog.entries.map(entry => "{entry.name}") == ["Zip"] and catalog.unread == ["oops"]
}
