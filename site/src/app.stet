import ./board { Board }
import ./rules/generator { Recipe, generate }

var puzzle =
  generate(Recipe { span: 5, stalls: 3, shoppers: 2, par: 3, stops: 1, weather: :dry }, 1)

view Page() {
  <main class="light">
    <h1>"The Runaway Cheese"</h1>
    <Board puzzle={@puzzle}/>
  </main>
}
