// The controls of the tools for searching by method.
import icons { Icon }
import ../game
import ../lens
import ../rules/ruler { Reading }
import ../rules/sweep { Panel, panel_count }
import ../rules/world
import ../tools { Pencil }

pub view Toolbox() {
  <div class="toolbox">
    <div class="controls"><Buttons/><SweepMap/></div>
    <div class="findings" role="status">
      if tools.is_swept {
        <p class="swept">"It's all been swept. Sweep again to start afresh."</p>
      }
      if tools.reading is some(reading) { <p class="reading">{describe(reading)}</p> }
    </div>
  </div>
}

view Buttons() {
  <div class="buttons">
    <div role="group" aria-label="Pencil">
      for pencil in Pencil.all { <PencilButton pencil={pencil}/> }
    </div>
    <div>
      <button on.click={tools.start_sweep()}>"Sweep"</button>
      <button disabled={lens.panel is none} on.click={tools.finish_panel()}>
        <Icon name={icons.check}/>
        "Panel done"
      </button>
    </div>
    <div>
      <button aria-pressed={tools.is_ruler_on} on.click={tools.toggle_ruler()}>"Ruler"</button>
      <button
        aria-pressed={tools.is_hiding_notes}
        disabled={not tools.has_notes}
        on.click={tools.toggle_notes()}
      >
        "Hide notes"
      </button>
      <button disabled={not tools.has_notes} on.click={tools.ask_to_rub_out()}>
        "Rub out all"
      </button>
    </div>
  </div>
}

// Its icon is the shape that it draws.
view PencilButton(pencil: Pencil) {
  <button aria-pressed={tools.pencil == pencil} on.click={tools.choose_pencil(pencil)}>
    match pencil {
      :mark => <Icon name={icons.circle} class="mark"/>
      :suspect => <Icon name={icons.diamond} class="suspect"/>
      :rule_out => <Icon name={icons.square}/>
    }
    {pencil.label}
  </button>
}

view SweepMap() {
  <div class="map" role="group" aria-label="Map of the sweep">
    for panel in 1..=panel_count { <PanelButton panel={panel}/> }
  </div>
}

view PanelButton(panel: Panel) {
  live is_ticked = game.hunt.ticks.has(panel)

  <button
    class="plain"
    class.ticked={@is_ticked}
    aria-label="Panel {panel}{if @is_ticked { ", ticked" } else { "" }}"
    aria-current={if lens.panel == some(panel) { "true" }}
    on.click={tools.reopen_panel(panel)}
  >
    if @is_ticked { <Icon name={icons.check}/> } else { "{panel}" }
  </button>
}

fn describe(reading: Reading) -> Text {
  match reading {
    :too_few_marks => "The ruler needs marks on two plates."
    :unmoved => "That speck hasn't moved, so it has no pace."
    :off_plate(plate) => "At that pace, its place would be off plate {plate.numeral}."
    :ring(plate, center) => match game.hunt.mark_on(plate) {
      some(mark) => "{plate.numeral}'s mark is {world.arcseconds_between(center, mark)}\u{2033} from its steady place."
      none => "The green ring is its steady place on plate {plate.numeral}."
    }
  }
}
