// How to play. Its pictures are worked out by the game's own rules, so they can't disagree.
import widgets/dialog
import widgets/shortcuts
import ./art/cheese { Scale }
import ./art/ground { Floor }
import ./art/shopper { Timer }
import ./art/units { move_to_square }
import ./clip { still }
import ./commands
import ./pieces { Pieces }
import ./preview { Preview, Tag }
import ./rules/grid { Square }
import ./rules/market { Market, Tile }
import ./rules/roll { roll }
import ./rules/scene { Scene, Shopper }
import ./travel

const in_lane = Shopper { square: Square { x: 2, y: 2 }, lean: :down_right }
const bystander = Shopper { square: Square { x: 2, y: 1 }, lean: :up_left }
const seated = Shopper { square: Square { x: 3, y: 2 }, lean: :up_right, rest: 2 }

pub view HelpDialog(on.close) {
  <dialog.Dialog class="help" aria-label="How to play" on.close={on.close()}>
    <h2 tabindex="-1" autofocus>"How to play"</h2>
    <p>
      "Bring the cheese to rest on the judge's scale. It rolls straight until it meets a stall, the wall or a seated shopper."
    </p>
    <div class="lessons">
      <Lesson shoppers={[in_lane]}>
        "Shoppers in its lane " <b>"dive to the side with more free squares"</b> ", and sit down."
      </Lesson>
      <Lesson shoppers={[Shopper { ..in_lane, lean: :up_right }, bystander]}>
        <b>"Their badge settles a tie."</b> " Anyone in the way is bumped along."
      </Lesson>
      <Lesson shoppers={[seated]} scale={Square { x: 2, y: 2 }}>
        <b>"For two rolls, they stop the cheese."</b> " Then they get up again."
      </Lesson>
    </div>
    <div class="legend">
      <svg viewBox="-24 -24 48 48" aria-hidden="true">
        <Tag side={:up} count={3} is_chosen={true}/>
      </svg>
      <p>
        <b>"A green tag counts free squares"</b>
        " on the side that it points to. In a preview, the darker tag is the way that the shopper will dive."
      </p>
      <svg viewBox="-24 -24 48 48" aria-hidden="true"><Timer rest={2}/></svg>
      <p>
        <b>"A red clock counts down the rolls"</b>
        " for which a seated shopper will still stop the cheese."
      </p>
    </div>
    <div class="notes">
      <ul>
        <li>
          "Swipe, or click along the cheese's row or column. To preview a roll, point there or hold the swipe."
        </li>
        <li>
          "Free squares are counted as far as the first stall or wall. With none on either side, a shopper sits on the spot."
        </li>
        <li>"In the rain, divers skid as far as there's room."</li>
        <li>"Par wins gold, and any longer way silver. After a hint it's bronze."</li>
        <li>
          "To set a puzzle, choose Build a market in More markets. Pick a thing, and then a square, by a click or by the arrow keys and Enter."
        </li>
      </ul>
      if travel.draft is none {
        <shortcuts.Sheet commands={commands.listed}/>
      } else {
        <shortcuts.Sheet commands={commands.listed_for_building}/>
      }
    </div>
    <footer><button class="primary" on.click={on.close()}>"Let's roll"</button></footer>
  </dialog.Dialog>
}

// A small market in which the cheese is about to roll to the right.
view Lesson(shoppers: [Shopper], scale: Square? = none, children: view()) {
  market = Market { width: 4, rows: List.filled(4, List.filled(4, Tile.cobbles)), weather: :dry }
  scene = Scene.of(market, Square { x: 0, y: 2 }, shoppers) else return

  <figure>
    <svg viewBox="0 0 400 400" aria-hidden="true">
      <Floor market={scene.market}/>
      if scale is some(square) { <g transform={move_to_square(square)}><Scale/></g> }
      <Pieces frame={still(scene)}/>
      if roll(scene, :right) is some(done) { <Preview before={scene} roll={done}/> }
    </svg>
    <figcaption>children()</figcaption>
  </figure>
}
