// The closing scene: the broker's house at dusk, and the carter who brings the leftovers.
import ./floor { Turnip }
import ./goods { Season }
import ./pile

pub view Cottage(delivery: [Season]) {
  <svg
    class="scene"
    viewBox="0 0 1000 720"
    role="img"
    aria-label="Your house, with {delivery.size.with_noun("turnip", "turnips")} at the door"
  >
    <Dusk/>
    <g transform="translate(640 560)"><House is_peaceful={delivery.is_empty()}/></g>
    <g transform="translate(250 668)">
      <g class="cart" class.passing={delivery.is_empty()}>
        <Cart is_loaded={not delivery.is_empty()}/>
      </g>
    </g>
    <Pile delivery={delivery}/>
  </svg>
}

view Pile(delivery: [Season]) {
  live scale = pile.scale(delivery.size)

  <g class="pile" transform="translate(690 {596.0 - 20.0 * @scale}) scale({@scale})">
    for i, place in pile.places(delivery.size) key i {
      <g transform="translate({place.svg()}) rotate({i * 37 % 50 - 25})">
        <g class="tumbling" style.animation-delay="{1500 + i * min(140, 2400 / delivery.size)}ms">
          <Turnip season={delivery[i]}/>
        </g>
      </g>
    }
  </g>
}

view Dusk() {
  <linearGradient id="dusk" x2="0" y2="1">
    <stop offset="0" stop-color="#27204a"/>
    <stop offset="0.6" stop-color="#8a4478"/>
    <stop offset="1" stop-color="#f2a468"/>
  </linearGradient>
  <rect width="1000" height="500" fill="url(#dusk)"/>
  for i in 1..=26 {
    <circle cx={i * i * 89 % 990} cy={i * 53 % 250 + 10} r={1.2 + F64(i % 3) * 0.6} fill="#fff6dc"/>
  }
  <path fill="#fff0c4" d="M170 70 a56 56 0 1 0 56 78 a50 50 0 0 1 -56 -78 Z"/>
  <path fill="#4b3560" d="M0 440 Q160 370 360 430 T720 420 T1000 400 V720 H0 Z"/>
  <path fill="#35504a" d="M0 510 Q250 460 520 500 T1000 490 V720 H0 Z"/>
  <path fill="#8a6a4c" d="M0 628 Q500 608 1000 628 V700 Q500 690 0 700 Z"/>
  for post in 0..11 {
    <path fill="#cdbfa8" d="M{post * 36 + 50} 556 v-48 l7 -10 l7 10 v48 Z"/>
  }
  <path fill="#cdbfa8" d="M40 518 H450 v7 H40 Z M40 540 H450 v7 H40 Z"/>
}

// The middle of the foot of its wall is at (0, 0).
view House(is_peaceful: Bool) {
  <g class="inked">
    for puff in 0..3 {
      <circle class="smoke" cx="116" cy="-345" r="16" style.animation-delay="{puff * -1300}ms"/>
    }
    <path fill="#94503e" d="M94 -240 V-322 H88 V-336 H144 V-322 H138 V-240 Z"/>
    <path fill="#ecdcbc" d="M-190 0 V-170 H190 V0 Z"/>
    <path
      fill="#c0954e"
      d="M-224 -152 Q-200 -230 -150 -290 H150 Q200 -230 224 -152 Q0 -172 -224 -152 Z"
    />
    <path
      stroke="#8a6430"
      d="M-120 -270 l-16 40 M-50 -240 l-6 44 M20 -274 l2 40 M90 -230 l10 42 M150 -240 l20 44 M-170 -205 l-10 24"
    />
    <path fill="#93306e" d="M12 0 V-92 a38 38 0 0 1 76 0 V0 Z"/>
    <circle cx="74" cy="-56" r="5" fill="#f4c453"/>
    <path fill="#ffd877" d="M-150 -130 H-40 V-44 H-150 Z M116 -122 H166 V-60 H116 Z"/>
    <path d="M141 -122 V-60 M116 -91 H166"/>
    <g transform="translate(-95 -44)"><Cat is_asleep={is_peaceful}/></g>
    <path fill="#7a5232" d="M-160 -44 H-30 V-33 H-160 Z"/>
  </g>
}

view Cat(is_asleep: Bool) {
  <path
    fill="#3a2c3a"
    d="M-28 0 Q-30 -22 -20 -30 Q-28 -44 -23 -70 L-9 -59 H9 L23 -70 Q28 -44 20 -30 Q30 -22 28 0 Z"
  />
  if is_asleep {
    <path stroke="#ffd877" fill="none" d="M-16 -45 q5 6 10 0 M6 -45 q5 6 10 0"/>
  } else {
    <path stroke="#fffdf6" stroke-width="16" d="M-10 -45 h0.1 M10 -45 h0.1"/>
    <path stroke-width="6" d="M-8 -44 h0.1 M12 -44 h0.1"/>
  }
}

// It faces right, and the foot of its wheel is at (-90, 0).
view Cart(is_loaded: Bool) {
  <g class="inked">
    <path
      stroke-width="11"
      d="M62 -56 L56 0 M76 -56 L82 0 M126 -56 L120 0 M138 -60 L146 0 M52 -90 Q36 -84 38 -58"
    />
    <path
      fill="#9a8d8a"
      d="M50 -78 Q50 -102 80 -102 H126 L146 -136 L142 -166 L158 -140 L164 -166 L168 -138 L198 -108 Q196 -92 180 -96 L164 -104 L150 -70 Q146 -50 124 -50 H74 Q50 -50 50 -78 Z"
    />
    <path stroke-width="5" d="M171 -122 h0.1 M-20 -66 L116 -80"/>
    if is_loaded {
      <path class="load" fill="#b9a27a" d="M-176 -98 Q-170 -160 -110 -160 Q-56 -160 -50 -98 Z"/>
    }
    <path fill="#4c5a70" d="M-48 -98 Q-48 -142 -28 -142 Q-8 -142 -8 -98 Z"/>
    <circle cx="-27" cy="-154" r="15" fill="#e9b48c"/>
    <path fill="#5b5f48" d="M-44 -158 Q-42 -176 -26 -174 Q-12 -174 -2 -158 Z"/>
    <path fill="none" stroke-width="2" d="M-20 -151 v1 M-14 -118 Q80 -96 180 -108"/>
    <path fill="#a5672f" d="M-184 -102 H0 L-10 -48 H-174 Z M-180 -76 H-5"/>
    <g transform="translate(-90 -38)">
      <g class="wheel">
        <circle r="36" fill="#6b4226" stroke-width="6"/>
        <path d="M-36 0 H36 M0 -36 V36 M-25 -25 L25 25 M25 -25 L-25 25"/>
      </g>
    </g>
  </g>
}
