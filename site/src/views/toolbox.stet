// The controls of the tools for searching by method.
import icons { Icon }
import ../tools { Pencil }

pub view Toolbox() {
  <div class="toolbox">
    <div class="buttons">
      <div role="group" aria-label="Pencil">
        for pencil in Pencil.all { <PencilButton pencil={pencil}/> }
      </div>
      <div>
        <button
          aria-pressed={tools.is_hiding_notes}
          disabled={not tools.has_notes}
          on.click={tools.toggle_notes()}
        >
          "Hide notes"
        </button>
        <button disabled={not tools.has_notes} on.click={tools.ask_to_rub_out()}>
          "Rub out all"
        </button>
      </div>
    </div>
  </div>
}

// Its icon is the shape that it draws.
view PencilButton(pencil: Pencil) {
  <button aria-pressed={tools.pencil == pencil} on.click={tools.choose_pencil(pencil)}>
    match pencil {
      :mark => <Icon name={icons.circle} class="mark"/>
      :suspect => <Icon name={icons.diamond} class="suspect"/>
      :rule_out => <Icon name={icons.square}/>
    }
    {pencil.label}
  </button>
}
