// The page's frame. It has two rooms, one with the plates and one with the catalog.
import site
import widgets/dialog
import widgets/tabs
import widgets/toasts
import ./collection
import ./keyboard
import ./views/catalog_page { CatalogPage }
import ./views/controls { PlateRack, Toolbar }
import ./views/help { HelpButton }
import ./views/logbook { Logbook }
import ./views/viewer { Viewer }

// The page works from any folder of a site.
const config = site.Config { base: "./" }

table Room | title: Str {
  plates   | "Plates"
  catalog  | "Catalog"
}

var room = Room.plates

view Page() {
  <div
    class="observatory dark"
    role="presentation"
    on.keydown={if @room == :plates { keyboard.press(event) }}
    on.click={keyboard.return_to_viewer(event)}
  >
    <Masthead/>
    <main>
      <tabs.Panel id="rooms">
        match @room {
          :plates => <Desk/>
          :catalog => <CatalogPage on.leave={@room = :plates}/>
        }
      </tabs.Panel>
    </main>
    <dialog.ConfirmDialog/>
    <toasts.ToastList/>
  </div>
}

view Masthead() {
  <header class="masthead">
    <h1>"The Speck That " <em>"Moved"</em></h1>
    <tabs.Tabs
      id="rooms"
      aria-label="Rooms"
      items={Room.all}
      selected={@room}
      on.select={@room = value}
      on.pointerup={keyboard.return_from_tab()}
    >
      view label(item) {
        {item.title}
        if item == :catalog {
          <span class="badge">"{collection.catalog.entries.size}"</span>
        }
      }
    </tabs.Tabs>
    <HelpButton/>
  </header>
}

view Desk() {
  <div class="desk">
    <section class="bench" aria-label="Blink comparator">
      <div class="stand"><PlateRack/><Viewer/></div>
      <Toolbar/>
    </section>
    <Logbook/>
  </div>
}
