// The unfinished hunts that this browser keeps. Each field's has a key of its own, so that neither
// a damaged one nor another tab's save can cost the others.
import json
import ./rules/field { Field }
import ./rules/move { Journal }

const prefix = "speck-hunt/"

// This holds their fields' codes, with the one that was played last in front.
const order_key = "speck-hunt-order"

fn key_of(field: Field) -> Text { "{prefix}{field.code()}" }

pub fn find(field: Field) -> Journal? {
  journal = try json.try_decode<Journal>(try Storage.get(:local, key_of(field)))
  if journal.field == field and journal.is_under_way() { journal } else { none }
}

pub fn played_last() -> Journal? {
  // A hunt is still found if the order has been damaged, or couldn't be saved.
  stored: List<Text> =
    Storage.keys(:local).filter_map(key => key.strip_prefix(prefix).map(it => "{it}"))
  for code in order() + stored {
    if Field.from_code(code) is some(field) and find(field) is some(journal) { return journal }
  }

  none
}

// Returns false if it couldn't be saved, which leaves what was kept before.
pub fn keep(journal: Journal) -> Bool {
  if not Storage.set(:local, key_of(journal.field), json.encode(journal)) { return false }
  set_order([journal.field.code()] + order_without(journal.field))
  true
}

pub fn drop(field: Field) {
  _ = Storage.set(:local, key_of(field), none)
  set_order(order_without(field))
}

fn order() -> List<Text> {
  saved = Storage.get(:local, order_key) else return []
  saved.words().list().map(code => "{code}")
}

fn order_without(field: Field) -> List<Text> { order().filter(code => code != field.code()) }

fn set_order(codes: [Text]) { _ = Storage.set(:local, order_key, codes.join(" ")) }
