// The eyepiece.
import browser
import ../comparator
import ../eyepiece
import ../game
import ../lens
import ../paint/findings { Findings }
import ../paint/ink { Ink }
import ../paint/overlay { Overlay }
import ../paint/pen
import ../paint/photograph { Photograph }
import ../rules/plate { width }
import ../tools

pub view Viewer() {
  live photograph = Photograph {
    field: game.hunt.field,
    sky: game.hunt.sky,
    plate: comparator.shown,
    offset: eyepiece.offset,
    is_loose: comparator.is_loose,
  }

  live findings = Findings {
    hunt: game.hunt,
    notes: tools.shown_notes,
    ruler_ring: tools.ruler_ring,
  }

  live overlay = Overlay {
    findings: @findings,
    plate: comparator.shown,
    cursor: eyepiece.cursor,
    shows_cursor: eyepiece.is_steering,
  }

  task paint_photograph {
    restart on @photograph, lens.zoom

    await next_draw()
    canvas = document.element("canvas#photograph")
    @photograph.paint(pen.begin(canvas, lens.zoom) else return)
  }

  task paint_overlay {
    restart on @overlay, lens.zoom

    await next_draw()
    loop {
      @overlay.paint(ink_for(document.element("canvas#overlay")) else return)
      await Window.wait_for(["resize"])
    }
  }

  task paint_notes {
    restart on @findings, lens.zoom

    await next_draw()
    loop {
      @findings.paint_notes(ink_for(document.element("canvas#notes")) else return)
      await Window.wait_for(["resize"])
    }
  }

  <div
    id="viewer"
    class="viewer"
    role="application"
    aria-label="Eyepiece"
    tabindex="0"
    class.loose={comparator.is_loose}
    class.negative={comparator.is_negative}
    on.mount={eyepiece.forget_pointers()}
    on.pointerdown={eyepiece.press(event)}
    on.pointermove={eyepiece.move(event)}
    on.pointerup={eyepiece.lift(event)}
    on.wheel={eyepiece.turn_wheel(event)}
    on.pointerleave={eyepiece.leave()}
    on.pointercancel={eyepiece.cancel(event)}
  >
    <canvas
      id="photograph"
      width="1600"
      height="1200"
      role="img"
      aria-label="The stars on plate {comparator.shown.numeral}"
    ></canvas>
    <canvas id="notes" width="1600" height="1200" aria-hidden="true"></canvas>
    <canvas id="overlay" width="1600" height="1200" aria-hidden="true"></canvas>
  </div>
}

fn ink_for(canvas: HTMLCanvasElement) -> Ink? {
  pixel = F64(width) / F64(max(canvas.client_width, 1)) / lens.zoom.scale
  Ink { pen: try pen.begin(canvas, lens.zoom), pixel }
}
