// The eyepiece.
import browser
import extra/zoomable/zoom { Zoom }
import ../comparator
import ../eyepiece
import ../game
import ../paint/pen
import ../paint/photograph { Photograph }

pub view Viewer() {
  live photograph = Photograph {
    field: game.hunt.field,
    sky: game.hunt.sky,
    plate: comparator.shown,
    offset: eyepiece.offset,
    is_loose: comparator.is_loose,
  }

  task paint_photograph {
    restart on @photograph

    await next_draw()
    canvas = document.element("canvas#photograph")
    @photograph.paint(pen.begin(canvas, Zoom()) else return)
  }

  <div
    id="viewer"
    class="viewer"
    role="application"
    aria-label="Eyepiece"
    tabindex="0"
    class.loose={comparator.is_loose}
    on.pointerdown={eyepiece.press(event)}
    on.pointermove={eyepiece.move(event)}
    on.pointerup={eyepiece.lift(event)}
    on.pointercancel={eyepiece.cancel(event)}
  >
    <canvas
      id="photograph"
      width="1600"
      height="1200"
      role="img"
      aria-label="The stars on plate {comparator.shown.numeral}"
    ></canvas>
  </div>
}
