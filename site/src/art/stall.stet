// A stall, which sells one of a few kinds of goods.

table Goods | awning: Literal {
  apples    | "#d6453d"
  fish      | "#2f7fb5"
  cabbages  | "#3f9150"
  bread     | "#a5622d"
  flowers   | "#9a55a8"
}

pub view Stall(number: Int) {
  goods = Goods.all[number % Goods.all.size]

  <rect class="shade" x="-46" y="-38" width="95" height="87" rx="8"/>
  <rect class="back" x="-42" y="-30" width="84" height="56"/>
  <path class="post" d="M-41-20V20M41-20V20"/>
  for x in [-24, 0, 24] {
    <g transform="translate({x} 10)"><Ware goods={goods}/></g>
  }
  <rect class="counter" x="-45" y="18" width="90" height="27" rx="4"/>
  <path class="plank" d="M-44 31h88"/>
  <path
    class="canvas"
    d="M-40-46h80l7 26v4a9.4 9 0 0 1-18.8 0a9.4 9 0 0 1-18.8 0a9.4 9 0 0 1-18.8 0a9.4 9 0 0 1-18.8 0a9.4 9 0 0 1-18.8 0v-4z"
    fill={goods.awning}
  />
  <path
    class="stripe"
    d="M-24-45h16l-1.4 25v4a9.4 8 0 0 1-18.8 0v-4zM8-45h16l4.2 25v4a9.4 8 0 0 1-18.8 0v-4z"
  />
}

view Ware(goods: Goods) {
  <g class="ware">
    match goods {
      :apples => {
        <circle cy="1" r="10" fill="#e5493a"/>
        <path d="M0-8q1-6 7-6q-1 6-7 6" fill="#69b34c"/>
      }
      :fish => {
        <path d="M0-14q12 10 3 22l5 6H-8l5-6q-9-12 3-22z" fill="#b5d8e8"/>
        <circle cy="-5" r="0.8"/>
      }
      :cabbages => {
        <circle r="11" fill="#8cc665"/>
        <path d="M-4 9q-4-11 5-19M-4 2q8-4 14 1" fill="none"/>
      }
      :bread => {
        <rect x="-8" y="-14" width="16" height="30" rx="8" fill="#e3aa62"/>
        <path d="M-4-5l7-3M-4 2l7-3" fill="none"/>
      }
      :flowers => {
        <path
          d="M-4-8a4.5 4.5 0 1 1 8 0a4.5 4.5 0 1 1 3 8a4.5 4.5 0 1 1-7 5a4.5 4.5 0 1 1-7-5a4.5 4.5 0 1 1 3-8z"
          fill="#f59ac0"
        />
        <circle cy="-2" r="3" fill="#fff3c4"/>
      }
    }
  </g>
}
