// A regular's head, with its middle at (0, 0).
import ./cast { Hat, Regular }

pub type Mood = idle | shouting | pleased

pub view Face(regular: Regular, mood: Mood) {
  <g class="face" fill={regular.hair}>
    if regular.hat is :curls | :boater {
      <path d="M-24 20 a11 11 0 0 1 -9 -19 a12 12 0 0 1 4 -21 a13 13 0 0 1 18 -13 a14 14 0 0 1 22 0 a13 13 0 0 1 18 13 a12 12 0 0 1 4 21 a11 11 0 0 1 -9 19 Z"/>
    }
    <ellipse rx="25" ry="28" fill={regular.skin}/>
    if regular.feature == :beard {
      <path d="M-25 2 Q-27 39 0 41 Q27 39 25 2 Q18 11 0 8 Q-18 11 -25 2 Z"/>
    }
    <Expression mood={mood}/>
    if regular.feature == :moustache {
      <path d="M0 6 Q-10 3 -21 14 Q-8 18 0 11 Q8 18 21 14 Q10 3 0 6 Z" stroke-width="1.5"/>
    }
    <path d="M-4 -2 Q-8 8 0 8 Q8 8 4 -2" fill={regular.skin} stroke-width="2"/>
    if regular.feature == :spectacles {
      <path
        class="line"
        stroke-width="2"
        d="M-2 -6 a8 8 0 1 0 0 0.1 M2 -6 a8 8 0 1 1 0 0.1 M-2 -7 H2"
      />
    }
    <Headwear hat={regular.hat}/>
  </g>
}

view Expression(mood: Mood) {
  match mood {
    :idle => <path class="line" d="M-14 -6 H-6 M6 -6 H14 M-5 18 H5"/>
    :pleased => <path
      class="line"
      d="M-15 -4 Q-10 -11 -5 -4 M5 -4 Q10 -11 15 -4 M-10 15 Q0 26 10 15"
    />
    :shouting => {
      <path class="line" d="M-10 -7 v2 M10 -7 v2" stroke-width="5"/>
      <ellipse class="mouth" cy="18" rx="8" ry="7.5"/>
    }
  }
}

view Headwear(hat: Hat) {
  match hat {
    :top_hat => {
      <path fill="#2f2833" d="M-19 -20 L-22 -56 H22 L19 -20 Z M-31 -22 H31 V-16 H-31 Z"/>
      <path fill="#a8407f" d="M-20 -31 H20 V-22 H-20 Z"/>
    }
    :bowler => <path
      fill="#2f2833"
      d="M-23 -20 Q-24 -47 0 -47 Q24 -47 23 -20 Z M-31 -22 H31 Q29 -15 0 -15 Q-29 -15 -31 -22 Z"
    />
    :flat_cap => <path
      fill="#8d7b63"
      d="M-27 -14 Q-34 -37 0 -38 Q34 -37 27 -14 Q0 -21 -27 -14 Z M-23 -15 Q0 -29 23 -15"
    />
    :boater => {
      <path fill="#ead18d" d="M-20 -22 V-41 H20 V-22 Z M-35 -23 H35 V-17 H-35 Z"/>
      <path fill="#a8407f" d="M-20 -31 H20 V-23 H-20 Z"/>
    }
    :bun => {
      <circle cy="-38" r="12"/>
      <path d="M-26 -2 Q-29 -32 0 -32 Q29 -32 26 -2 Q20 -18 0 -21 Q-20 -18 -26 -2 Z"/>
    }
    :curls => <path
      stroke="none"
      d="M-25 -12 Q-22 -31 0 -31 Q22 -31 25 -12 Q14 -12 10 -19 Q0 -12 -9 -19 Q-14 -12 -25 -12 Z"
    />
    :scarf => {
      <path d="M-23 -8 Q-20 -27 0 -27 Q20 -27 23 -8 Q6 -13 0 -20 Q-6 -13 -23 -8 Z"/>
      <path
        fill="#b8483e"
        d="M-26 6 Q-35 -36 0 -36 Q35 -36 26 6 Q24 -23 0 -23 Q-24 -23 -26 6 Z M0 -36 l-13 -11 v11 Z l13 -11 v11 Z"
      />
    }
    :bald => <path d="M-23 -15 Q-37 -12 -25 6 Z M23 -15 Q37 -12 25 6 Z"/>
  }
}
