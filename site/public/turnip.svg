<svg xmlns="http://www.w3.org/2000/svg" viewBox="-39 -48 78 78">
  <g stroke="#24151c" stroke-width="2" stroke-linejoin="round">
    <path fill="#4f8a45" d="M0 -14 Q-20 -22 -15 -39 Q-3 -35 0 -14 Q20 -22 15 -39 Q3 -35 0 -14 Q-10 -32 0 -46 Q10 -32 0 -14 Z"/>
    <path fill="#fbf3e2" d="M0 -17 C26 -17 26 12 6 18 Q2 20 0 28 Q-2 20 -6 18 C-26 12 -26 -17 0 -17 Z"/>
    <path fill="#b5478b" d="M0 -17 C14 -17 21 -8 20 1 Q10 7 0 3 Q-10 7 -20 1 C-21 -8 -14 -17 0 -17 Z"/>
  </g>
</svg>
