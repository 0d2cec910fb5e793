// The animals. Each faces right, and fits in a square of 100 about the origin.
import ./parts { Blush, Eye, ink }

pub view Tortoise(is_asleep: Bool) {
  <g fill="#b8e08a">
    <path d="M-34 14 l-11 5 l12 3Z"/>
    <rect x="-28" y="14" width="14" height="18" rx="6"/>
    <rect x="2" y="14" width="14" height="18" rx="6"/>
    <path d="M14 18 Q32 18 36 2 L22 -4Z"/>
    <ellipse cx="32" cy="-8" rx="15" ry="13"/>
  </g>
  <path d="M-36 16 C-38 -34 22 -34 22 16Z" fill="#3fa460"/>
  <path
    d="M-15 -10 h15 l6 12 l-6 12 h-15 l-6 -12Z M-15 -10 l-4 -8 M0 -10 l5 -8 M6 2 h14 M-21 2 h-13"
    fill="#6cc47c"
    stroke-width="2"
  />
  <rect x="-39" y="13" width="64" height="8" rx="4" fill="#f4dc8c"/>
  <Eye x={35.0} y={-11.0} is_asleep={is_asleep}/>
  <Blush x={28.0} y={-3.0}/>
  <path d="M37 -2 q4 1 7 -2" fill="none" stroke-width="2"/>
}

pub view Duckling(is_asleep: Bool) {
  <path d="M-12 24 v9 h8 M4 24 v9 h8" fill="none" stroke="#e8792b" stroke-width="4"/>
  <g fill="#ffd93f">
    <path d="M-38 -6 Q-24 2 -10 -4 H18 C34 14 16 28 -4 28 C-26 28 -36 14 -38 -6Z"/>
    <path d="M6 -34 q-6 -9 1 -10 q3 3 3 7 q3 -7 8 -5 q0 5 -4 9"/>
    <circle cx="11" cy="-17" r="19"/>
  </g>
  <path d="M26 -19 Q36 -18 44 -19 Q42 -7 26 -9Z" fill="#ff8c3a"/>
  <path d="M-20 6 Q-14 22 4 14" fill="#ffc21f"/>
  <Eye x={17.0} y={-21.0} is_asleep={is_asleep}/>
  <Blush x={10.0} y={-11.0}/>
}

pub view Kitten(is_asleep: Bool) {
  <g fill="#f99d42">
    <path d="M-22 18 C-48 14 -46 -12 -40 -22 C-35 -27 -29 -23 -32 -16 C-37 -4 -34 8 -20 8Z"/>
    <path d="M-26 32 C-32 -2 -10 -6 8 -2 C22 4 22 20 20 32 H8 V25 H-14 V32Z"/>
    <path d="M-11 -20 L-10 -43 L5 -32 H17 L32 -43 L33 -20"/>
    <ellipse cx="11" cy="-13" rx="25" ry="20"/>
  </g>
  <path d="M6 -31 v6 M11 -32 v8 M16 -31 v6" stroke="#c9631a"/>
  <ellipse cx="12" cy="-3" rx="10" ry="7" fill="#fff3df" stroke="none"/>
  <Eye x={1.0} y={-14.0} is_asleep={is_asleep}/>
  <Eye x={22.0} y={-14.0} is_asleep={is_asleep}/>
  <path d="M9 -9 h6 l-3 3.5Z" fill="#f2709c" stroke="#f2709c"/>
  <path
    d="M6 -3 q3 3 6 -1 q3 4 6 1 M29 -8 l13 -3 M29 -4 l12 3 M-6 -8 l-13 -3 M-6 -4 l-12 3"
    fill="none"
    stroke-width="1.8"
  />
}

pub view Puppy(is_asleep: Bool) {
  <g fill="#c48f5e">
    <path d="M-24 10 Q-44 2 -40 -16 Q-30 -4 -20 0Z"/>
    <path d="M-28 32 C-34 -2 -10 -6 8 -2 C22 4 22 20 20 32 H8 V25 H-16 V32Z"/>
    <ellipse cx="11" cy="-16" rx="23" ry="22"/>
  </g>
  <path d="M8 -36 h6 l2 18 C30 -12 26 4 11 4 C-4 4 -8 -12 6 -18Z" fill="#fff3df" stroke="none"/>
  <g fill="#74492c">
    <path d="M-3 -35 C-20 -38 -26 -14 -18 -7 C-8 -5 -8 -24 -3 -35Z"/>
    <path d="M25 -35 C42 -38 48 -14 40 -7 C30 -5 30 -24 25 -35Z"/>
  </g>
  if not is_asleep {
    <path d="M7 -2 v6 a4 4 0 0 0 8 0 v-6" fill="#ff7d9c" stroke-width="2"/>
  }
  <Eye x={1.0} y={-19.0} is_asleep={is_asleep}/>
  <Eye x={21.0} y={-19.0} is_asleep={is_asleep}/>
  <ellipse cx="11" cy="-10" rx="4" ry="2.6" fill={ink}/>
  <path d="M3 -4 q5 4 8 -3 q3 7 8 3" fill="none" stroke-width="2"/>
}

pub view Hare(is_asleep: Bool) {
  <g fill="#f7f3ee">
    <circle cx="-33" cy="12" r="8"/>
    <path d="M-24 32 C-40 10 -20 -8 6 0 C20 6 22 20 22 32 H10 V26 H0 V32Z"/>
    <path d="M16 -20 C6 -34 8 -50 15 -50 C24 -48 26 -32 23 -20Z"/>
    <path d="M6 -16 C-10 -24 -18 -42 -11 -46 C0 -46 12 -32 14 -20Z"/>
    <path d="M0 -8 C0 -30 30 -28 39 -8 C40 8 2 14 0 -8Z"/>
  </g>
  <path
    d="M5 -24 Q-3 -31 -7 -39 M18 -28 Q15 -36 16 -43"
    fill="none"
    stroke="#ffa6bd"
    stroke-width="4"
  />
  <path d="M-18 12 Q-4 10 -4 26" fill="none" stroke-width="2"/>
  <Eye x={22.0} y={-11.0} is_asleep={is_asleep}/>
  <Blush x={16.0} y={-2.0}/>
  <circle cx="38" cy="-8" r="3" fill="#f2709c" stroke="none"/>
}
