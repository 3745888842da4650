// What the logbook says once the hunt is over.
import ../collection
import ../game
import ../rules/catalog { Entry }
import ../rules/hunt
import ../rules/world
import ./entry { CrashWarning, Portrait, Stars }
import ./naming { NameAsTyped }

pub view Discovery() {
  <p role="status">"There it is on plate IV, just where you said. You've found a new world."</p>
  if collection.catalog.entry_for(game.hunt.field) is some(entry) {
    <World entry={entry}/>
    <NameAsTyped entry={entry}/>
    <CrashWarning/>
  }
}

view World(entry: Entry) {
  <div class="world">
    <Portrait field={entry.field}/>
    <div>
      <h4>{entry.name}</h4>
      <Stars rating={entry.rating}/>
    </div>
  </div>
  <dl class="facts">
    <div><dt>"Motion"</dt><dd>"{entry.motion}\u{2033} a night"</dd></div>
    <div><dt>"Distance"</dt><dd>"{world.distance(entry.motion)} AU"</dd></div>
    <div><dt>"One orbit"</dt><dd>"{world.orbit_years(entry.motion)} years"</dd></div>
  </dl>
}

pub view Loss() {
  <section class="loss">
    <h3>"This one got away"</h3>
    <p role="status">
      if game.hunt.misses.size == hunt.most_exposures {
        "Dawn came before the telescope found it. "
      }
      "Its path is ringed on all four plates, so flip through them to watch it go."
    </p>
  </section>
}
