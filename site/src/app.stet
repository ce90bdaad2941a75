import site
import widgets/dialog
import widgets/toasts
import ./page/circle { Circle }
import ./page/handling { Tool }
import ./page/puzzle_cards { Puzzles }
import ./page/shelf_cards { Shelf }
import ./page/shelving
import ./page/table { Table }
import ./page/tools { Tools }

const config = site.Config {
  base: "./",
  wasm: ["site/src/paint/sprite", "site/src/physics/copies"],
}

// Only the action that asks first removes a set.
claim never uses shelving.remove except [shelf_cards.ask_to_remove]

view Page() {
  var tool = Tool.pinch

  <main>
    <header>
      <h1>"Three Squashy Dice"</h1>
      <p>
        "As cubes, each of these dice tends to beat the next. Squash one, and see what becomes of the circle."
      </p>
    </header>
    <section class="molding" aria-label="The circle">
      <Tools tool={edit @tool}/>
      <Circle tool={@tool}/>
    </section>
    <section class="throwing" aria-label="The tray"><Table/></section>
    <Puzzles/>
    <Shelf/>
    <Notes/>
    <dialog.ConfirmDialog/>
    <toasts.ToastList/>
  </main>
}

view Notes() {
  <footer class="notes">
    <p>
      <b>"Why a circle? "</b>
      "Coral has 2, 4 and 9, Honey has 1, 6 and 8, and Sky has 3, 5 and 7, each on two opposite faces. "
      "A cube shows them equally often, so each die beats the next five times in nine. "
      "Squashing never changes the numbers, only how often they come up."
    </p>
    <p>
      <b>"What counts? "</b>
      "A die has to stop on the felt with one face clearly down, and that face's number has to be the one that shows most from above. "
      "Otherwise it's cocked, its bouts aren't counted, and a line under the tray says why. "
      "An arrow is dotted while luck could explain its lead. "
      "Reshaping any die starts all the arrows and odds again, since the dice knock into each other. "
      "The copies are thrown together in a tray like yours, just as Toss throws them, and take no dents. Hurls and flings by hand can go differently."
    </p>
    <p>
      <b>"No mouse? "</b>
      "Squeeze a die between two fingers, or reach it with Tab. "
      <span id="keys">
        "The arrow keys turn it, Enter pushes in the part that faces you, and Shift+Enter pulls it out."
      </span>
    </p>
  </footer>
}
