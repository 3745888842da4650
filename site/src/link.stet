// A field's link, which is the page's address with a query such as ?field=survey-13.
import browser
import router
import widgets/toasts
import ./rules/field { Field }

pub fn link_to(field: Field) -> Text {
  "{window.location.origin}{window.location.pathname}?field={field.code()}"
}

pub fn linked_field() -> Field? { Field.from_code(try router.query("field")) }

// This empties the query, and keeps the path.
pub fn forget_link() {
  if router.query("field") is not none { router.replace("?") }
}

task explain_bad_link {
  if router.query("field") is not none and linked_field() is none {
    toasts.show("That link doesn't name a field, so here's another.", kind: :warning)
  }
}
