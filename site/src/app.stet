import site
import widgets/toasts
import ./page/circle { Circle }
import ./page/handling { Tool }
import ./page/puzzle_cards { Puzzles }
import ./page/table { Table }
import ./page/tools { Tools }

const config = site.Config {
  base: "./",
  wasm: ["site/src/paint/sprite", "site/src/physics/copies"],
}

view Page() {
  var tool = Tool.pinch

  <main>
    <header>
      <h1>"Three Squashy Dice"</h1>
      <p>
        "As cubes, each of these dice tends to beat the next. Squash one, and see what becomes of the circle."
      </p>
    </header>
    <section class="molding" aria-label="The circle">
      <Tools tool={edit @tool}/>
      <Circle tool={@tool}/>
    </section>
    <section class="throwing" aria-label="The tray"><Table/></section>
    <Puzzles/>
    <toasts.ToastList/>
  </main>
}
