// A guest's head and shoulders, about the middle of the face.
import ../guests { Guest, Hair }
import ./parts { Blush, ink }

pub type Mood = hoping | startled | happy

pub view Portrait(guest: Guest, mood: Mood) {
  <g stroke={ink} stroke-width="2.8" stroke-linejoin="round" stroke-linecap="round">
    <g fill={guest.hair_color}><HairBehind hair={guest.hair}/></g>
    <path d="M-40 62 C-42 18 42 18 40 62Z" fill={guest.shirt}/>
    <circle r="34" fill={guest.skin}/>
    <path d={hairline(guest.hair)} fill={guest.hair_color}/>
    <Blush x={-21.0} y={13.0}/>
    <Blush x={21.0} y={13.0}/>
    <Face mood={mood}/>
    <g class="hat" transform="rotate(14)">
      <path d="M-15 -31 L0 -64 L15 -31 Q0 -25 -15 -31Z" fill={guest.shirt}/>
      <path d="M-7 -38 L6 -44 M-3 -49 L2 -52" stroke="white" stroke-width="3.5"/>
      <circle cy="-65" r="5" fill="#fff3df"/>
    </g>
  </g>
}

view HairBehind(hair: Hair) {
  match hair {
    :bunches => <path d="M-38 -36 a15 15 0 1 0 1 0Z M38 -36 a15 15 0 1 1 -1 0Z"/>
    :curls => <path d="M-32 14 a13 13 0 0 1 -7 -23 a14 14 0 0 1 11 -22 a16 16 0 0 1 28 -8 a16 16 0 0 1 28 8 a14 14 0 0 1 11 22 a13 13 0 0 1 -7 23Z"/>
    :bob => <path d="M-40 30 C-56 -62 56 -62 40 30Z"/>
    :tuft | :fringe => <path d="M-35 4 C-44 -52 44 -52 35 4Z"/>
  }
}

table hairline(hair: Hair) -> Str {
  :bunches => "M-34 -2 C-36 -47 36 -47 34 -2 Q10 -6 0 -22 Q-10 -6 -34 -2Z"
  :tuft    => "M-34 -4 C-36 -47 36 -47 34 -4 L24 -18 L14 -12 L6 -21 L-6 -13 L-14 -21 L-24 -13Z"
  :curls   => "M-33 -8 C-32 -46 32 -46 33 -8 q-13 1 -15 -10 q-9 8 -18 -1 q-9 9 -18 1 q-2 11 -15 10Z"
  :fringe  => "M-34 -2 C-36 -47 36 -47 34 -2 L28 -12 H-28Z"
  :bob     => "M-34 2 C-38 -48 38 -48 34 2 Q22 -6 16 -21 Q-6 -4 -34 2Z"
}

view Face(mood: Mood) {
  match mood {
    :hoping => {
      <path d="M-12 3 v2 M12 3 v2" stroke-width="7"/>
      <path d="M-5 19 q5 1.5 10 0" fill="none"/>
    }
    :startled => {
      <path d="M-12 -3 a7 7 0 1 0 0.1 0Z M12 -3 a7 7 0 1 0 0.1 0Z" fill="white" stroke-width="2"/>
      <path d="M-12 4 v0.1 M12 4 v0.1" stroke-width="6"/>
      <ellipse cy="21" rx="5" ry="6" fill="#7a2148"/>
    }
    :happy => {
      <path d="M-18 6 q6 -9 12 0 M6 6 q6 -9 12 0" fill="none" stroke-width="3.2"/>
      <path d="M-11 14 H11 C10 30 -10 30 -11 14Z" fill="#c2335c"/>
    }
  }
}
