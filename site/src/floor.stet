// The steps of the pit, and the turnip that's its emblem.
import ./colors
import ./goods { Season }
import ./stage { Stage }

pub view Floor(stage: Stage) {
  <g stroke-linejoin="round" aria-hidden="true">
    for i, (share, color) in steps key i {
      <polygon
        points={stage.outline(share)}
        fill="#24151c"
        stroke="#24151c"
        stroke-width="68"
        opacity="0.45"
        transform="translate(0 -5)"
      />
      <polygon points={stage.outline(share)} fill={color} stroke={color} stroke-width="60"/>
    }
    <g transform="translate(0 20) scale(2)" opacity="0.22"><Turnip/></g>
  </g>
}

const steps: List<(F64, Literal)> = [
  (1.16, "#4a2f28"), (0.97, "#5c3a2b"), (0.76, "#7c5134"), (0.6, "#a9773f"), (0.44, "#d2a765"),
]

// The middle of its bulb is at (0, 0), and the bulb is 40 wide. One with no season is purple.
pub view Turnip(season: Season? = none) {
  <g class="turnip">
    <path
      class="leaves"
      d="M0 -14 Q-20 -22 -15 -39 Q-3 -35 0 -14 Q20 -22 15 -39 Q3 -35 0 -14 Q-10 -32 0 -46 Q10 -32 0 -14 Z"
    />
    <path
      class="bulb"
      d="M0 -17 C26 -17 26 12 6 18 Q2 20 0 28 Q-2 20 -6 18 C-26 12 -26 -17 0 -17 Z"
    />
    <path
      fill={if season is some(it) { colors.of(it) } else { "#b5478b" }}
      d="M0 -17 C14 -17 21 -8 20 1 Q10 7 0 3 Q-10 7 -20 1 C-21 -8 -14 -17 0 -17 Z"
    />
  </g>
}
