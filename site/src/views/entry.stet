// The pieces of a catalog entry, which the logbook and the catalog both show.
import browser
import ../collection
import ../paint/portrait { paint_portrait }
import ../rules/field { Field }
import ../rules/hunt { Rating }

pub view Portrait(field: Field) {
  <canvas
    class="portrait"
    key={field.code()}
    width="240"
    height="240"
    aria-hidden="true"
    on.mount={paint_portrait(element, field)}
  ></canvas>
}

pub view Stars(rating: Rating) {
  <span class="stars" role="img" aria-label="{rating} of 3 stars">
    "{"★".repeat(rating)}{"☆".repeat(3 - rating)}"
  </span>
}

pub view CrashWarning() {
  if collection.is_at_risk {
    <p class="danger" role="status">
      "Your catalog couldn't be backed up, so a crash could cost its latest changes."
    </p>
  }
}
