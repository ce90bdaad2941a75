// The bar above the circle.
import icons { Icon }
import ./handling { Tool }
import ./session

pub view Tools(edit tool: Tool) {
  <div class="tools">
    <div class="row">
      <div class="segmented" role="group" aria-label="Tool">
        for choice in Tool.all {
          <button aria-pressed={@tool == choice} on.click={@tool = choice}>
            <Icon name={if choice == :pinch { icons.fold_vertical } else { icons.pointer }}/>
            {choice.label}
          </button>
        }
      </div>
      <button class="ghost end" disabled={not session.can_undo} on.click={session.take_back()}>
        <Icon name={icons.undo_2}/>"Undo"
      </button>
      <button class="ghost" disabled={not session.has_dents} on.click={session.start_over()}>
        <Icon name={icons.box}/>"Cubes again"
      </button>
    </div>
    <p class="muted">
      <span>"{@tool.hint} Drag beside a die to turn it, or press a number to pat it flatter."</span>
    </p>
  </div>
}
