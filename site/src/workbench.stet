// The buttons that build a market.
import icons { Icon }
import ./art/cheese { Cheese, Scale }
import ./art/shopper { Badge, Person }
import ./art/stall { Stall }
import ./building
import ./rules/layout { Layout, Thing }
import ./tip { Tip }

const things: List<Thing> = [
  :cheese, :scale, :stall, :nothing,
  :shopper(:up_left), :shopper(:up_right), :shopper(:down_left), :shopper(:down_right),
]

pub view Workbench(layout: Layout) {
  live is_rainy = layout.weather == :rainy

  <div class="workbench">
    <div class="picks" role="group" aria-label="Pick a thing, and then a square">
      for i, thing in things key i { <Pick thing={thing}/> }
    </div>
    // Grow and Shrink stay enabled at their limits, so that the judge can say why not.
    <div class="edits">
      <button on.click={building.make(:grow)}><Icon name={icons.expand}/>"Grow"</button>
      <button on.click={building.make(:shrink)}><Icon name={icons.shrink}/>"Shrink"</button>
      <button
        aria-pressed={@is_rainy}
        on.click={building.make(:set_weather(if @is_rainy { :dry } else { :rainy }))}
      >
        <Icon name={icons.cloud_rain}/>"Rain"
      </button>
      <button on.click={building.make(:clear)}><Icon name={icons.trash_2}/>"Clear"</button>
      <button class="undo" aria-disabled={not building.can_undo} on.click={building.take_back()}>
        <Icon name={icons.undo_2}/>"Undo"
      </button>
    </div>
  </div>
  <Tip id="builder-tip">
    "Pick a thing, and then a square. The arrow keys move between squares, and Enter chooses one."
  </Tip>
}

view Pick(thing: Thing) {
  <button
    aria-label={label(thing)}
    data-tip={label(thing)}
    aria-pressed={building.picked == thing}
    on.click={building.pick(thing)}
  >
    if thing == :nothing {
      <Icon name={icons.eraser}/>
    } else {
      <svg viewBox="-52 -52 104 104" aria-hidden="true">
        match thing {
          :cheese => <Cheese/>
          :scale => <Scale/>
          :shopper(lean) => {
            <Person number={Int(lean)} pose={:standing}/>
            <Badge lean={lean}/>
          }
          else => <Stall number={0}/>
        }
      </svg>
    }
  </button>
}

fn label(thing: Thing) -> Text {
  match thing {
    :nothing => "Eraser"
    :stall => "Stall"
    :cheese => "Cheese"
    :scale => "Scale"
    :shopper(lean) => "Shopper who prefers {lean.vertical.name} or {lean.horizontal.name}"
  }
}
