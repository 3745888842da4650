import widgets/toasts
import ./views/controls { PlateRack, Toolbar }
import ./views/logbook { Logbook }
import ./views/viewer { Viewer }

view Page() {
  <div class="observatory dark">
    <header class="masthead">
      <h1>"The Speck That " <em>"Moved"</em></h1>
    </header>
    <main class="desk">
      <section class="bench" aria-label="Blink comparator">
        <PlateRack/>
        <Viewer/>
        <Toolbar/>
      </section>
      <Logbook/>
    </main>
    <toasts.ToastList/>
  </div>
}
