// The things in a market that move.
import ./art/cheese { Cheese }
import ./art/shopper { Badge, Blockade, Countdown, Person }
import ./art/units { move_to, square_size }
import ./clip { Figure, Frame, Wheel }

pub view Pieces(frame: Frame, is_won: Bool = false) {
  <RollingCheese wheel={frame.wheel} is_won={is_won}/>
  <g class="shoppers">
    for i, figure in frame.figures key i { <Shopper number={i} figure={figure}/> }
  </g>
}

view RollingCheese(wheel: Wheel, is_won: Bool) {
  <g class="cheese" transform={move_to(wheel.x, wheel.y)}>
    <g transform="scale({1.0 - wheel.squash} {1.0 + wheel.squash})">
      <Cheese spin={wheel.spin()} is_excited={wheel.is_rolling or is_won}/>
    </g>
  </g>
}

view Shopper(number: Int, figure: Figure) {
  <g class="shopper" transform={move_to(figure.x, figure.y)}>
    if figure.pose is :seated(_) { <Blockade/> }
    <g transform="translate(0 {-figure.hop * square_size}) rotate({figure.tilt})">
      <Person number={number} pose={figure.pose}/>
    </g>
    <Badge lean={figure.lean}/>
    if figure.pose is :seated(rest) { <Countdown lean={figure.lean} rest={rest}/> }
  </g>
}
