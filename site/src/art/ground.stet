// The market's floor and wall, and its weather.
import ../rules/market { Market }
import ./stall { Stall }
import ./units { move_to_square, square_size, wall_width }

pub view Ground(market: Market) {
  width = F64(market.width) * square_size
  height = F64(market.height()) * square_size

  <defs><Bricks/><Cobbles/></defs>
  <rect
    x={-wall_width}
    y={-wall_width}
    width={width + 2.0 * wall_width}
    height={height + 2.0 * wall_width}
    rx="26"
    fill="url(#bricks)"
  />
  <rect class="coping" x="-9" y="-9" width={width + 18.0} height={height + 18.0} rx="14"/>
  <Floor market={market}/>
  <rect width={width} height={height} fill="url(#cobbles)"/>
  <g class="stalls">
    for i, square in market.squares().filter(it => not market.is_open(it)) key i {
      <g class="stall" transform={move_to_square(square)}><Stall number={i + market.width}/></g>
    }
  </g>
}

pub view Floor(market: Market) {
  <g class="floor" class.wet={market.weather == :rainy}>
    <rect
      class="mortar"
      width={F64(market.width) * square_size}
      height={F64(market.height()) * square_size}
      rx="6"
    />
    for i, square in market.squares() key i {
      <g transform={move_to_square(square)}>
        <rect
          class="flagstone"
          class.dark={(square.x + square.y) % 2 == 1}
          x="-48"
          y="-48"
          width="96"
          height="96"
          rx="9"
        />
        if market.weather == :rainy and (square.x * 3 + square.y * 5) % 7 < 2 { <Puddle/> }
      </g>
    }
  </g>
}

view Bricks() {
  <pattern id="bricks" width="44" height="28" patternUnits="userSpaceOnUse" y="-8">
    <rect width="44" height="28" fill="#7d4030"/>
    <path fill="#b3624a" d="M1 1h42v12H1z M-21 15h42v12h-42z M23 15h42v12H23z"/>
  </pattern>
}

view Cobbles() {
  <pattern id="cobbles" width="300" height="200" patternUnits="userSpaceOnUse">
    <path
      class="crack"
      d="M14 24h20m-9 11h22M66 78h18M122 70h24m-13 11h20M168 20h16M216 30h18m30 44h20m-28 11h18M20 172h22m20-50h22m-12 11h16M118 124h18m24 52h24M222 160h20m-28 11h18m34-48h18"
    />
  </pattern>
}

view Puddle() {
  <path class="puddle" d="M-32 14c-4-14 16-14 24-18s38-6 38 8-14 10-20 18-38 6-42-8z"/>
  <ellipse class="ripple" cx="2" cy="10" rx="15" ry="7"/>
}

pub view Rain(market: Market) {
  <pattern id="rain" width="160" height="200" patternUnits="userSpaceOnUse">
    <path class="raindrop" d="M30 10l-5 24M110 50l-5 24M64 110l-5 24M146 150l-5 24"/>
  </pattern>
  <rect
    class="rain"
    y="-240"
    width={F64(market.width + 1) * square_size}
    height={F64(market.height() + 3) * square_size}
    fill="url(#rain)"
  />
}
