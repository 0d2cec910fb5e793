// The wind-up toys. Each faces right, and fits in a square of 100 about the origin.
import ./parts { Blush, Eye, Wheel, WindUpKey }

pub view Robot(is_asleep: Bool) {
  <WindUpKey x={-14.0} y={6.0} tilt={-75.0}/>
  <path d="M-10 22 v10 h12 v-10 M8 22 v10 h13 v-10" fill="#54426b"/>
  <rect x="-14" y="-4" width="38" height="28" rx="5" fill="#4d8fdb"/>
  <path d="M24 8 h9 m7 -5 a6 6 0 1 0 1 8" fill="none" stroke-width="3.5"/>
  <circle cx="5" cy="8" r="5" fill="#ffcf4a"/>
  <path d="M5 -34 v-6"/>
  <circle cx="5" cy="-43" r="4" fill="#ef4f45"/>
  <rect x="-16" y="-35" width="42" height="31" rx="8" fill="#79b4f2"/>
  <rect x="-9" y="-29" width="30" height="14" rx="7" fill="#eefaff" stroke-width="2"/>
  <Eye x={-1.0} y={-22.5} is_asleep={is_asleep}/>
  <Eye x={13.0} y={-22.5} is_asleep={is_asleep}/>
  <path d="M0 -10 h12" stroke-width="2"/>
}

pub view Teeth(is_asleep: Bool) {
  <WindUpKey x={-22.0} y={-4.0} tilt={-70.0}/>
  <path d="M-12 20 v12 h15 q0 -6 -8 -6 v-6 M12 20 v12 h15 q0 -6 -8 -6 v-6" fill="#ffcf4a"/>
  <path d="M-22 -12 H32 V12 H-22Z" fill="#7a2148"/>
  <path d="M-24 10 H38 Q38 22 24 22 H-14 Q-24 22 -24 10Z" fill="#f56fa1"/>
  <path d="M-10 10 v-7 h46 v7Z M2 3 v7 M14 3 v7 M25 3 v7" fill="white" stroke-width="2"/>
  <path d="M-10 -13 v9 h48 v-9Z M2 -13 v9 M14 -13 v9 M26 -13 v9" fill="white" stroke-width="2"/>
  <path d="M-24 -12 Q-24 -27 -8 -27 H24 Q40 -27 40 -12Z" fill="#f56fa1"/>
  for x in [2, 21] {
    <circle cx={x} cy="-31" r="9" fill="white"/>
    <Eye x={F64(x + 1)} y={-31.0} is_asleep={is_asleep}/>
  }
}

pub view Mouse(is_asleep: Bool) {
  <WindUpKey x={-12.0} y={-15.0} tilt={-15.0}/>
  <path d="M-33 14 C-50 12 -38 -2 -46 -8" fill="none"/>
  <Wheel x={-18.0} y={24.0} radius={8.0}/>
  <Wheel x={16.0} y={24.0} radius={8.0}/>
  <path d="M-34 21 C-42 -28 18 -30 43 11 Q42 21 30 21Z" fill="#ab92ea"/>
  <path d="M-8 -14 Q-16 2 -10 20" fill="none" stroke-width="2" stroke-dasharray="1 5"/>
  <circle cx="12" cy="-19" r="14" fill="#ab92ea"/>
  <circle cx="13" cy="-18" r="7.5" fill="#ffb9cc" stroke="none"/>
  <Eye x={25.0} y={2.0} is_asleep={is_asleep}/>
  <Blush x={17.0} y={10.0}/>
  <circle cx="43" cy="10" r="4" fill="#f2709c"/>
}

pub view Train(is_asleep: Bool) {
  <WindUpKey x={-20.0} y={-24.0} tilt={-8.0}/>
  <path d="M14 -10 L10 -31 H30 L26 -10Z" fill="#ffcf4a"/>
  <path d="M30 14 L46 28 H26Z" fill="#ef4f45"/>
  <path d="M-8 -13 H26 C42 -13 42 18 26 18 H-8Z" fill="#27bdb6"/>
  <rect x="-36" y="-22" width="31" height="40" fill="#159691"/>
  <rect x="-40" y="-27" width="39" height="7" rx="3" fill="#ef4f45"/>
  <rect x="-28" y="-14" width="15" height="14" rx="3" fill="#eefaff" stroke-width="2"/>
  <path d="M6 -12 V17" stroke="#ffcf4a" stroke-width="4" stroke-linecap="butt"/>
  <Wheel x={-20.0} y={20.0} radius={12.0}/>
  <Wheel x={4.0} y={24.0} radius={8.0}/>
  <Wheel x={22.0} y={24.0} radius={8.0}/>
  <Eye x={25.0} y={-3.0} is_asleep={is_asleep}/>
  <path d="M25 7 q5 3 9 -2" fill="none" stroke-width="2"/>
}

pub view Racer(is_asleep: Bool) {
  <WindUpKey x={-24.0} y={-9.0} tilt={-28.0}/>
  <path d="M-14 -6 C-14 -34 18 -32 24 -6Z" fill="#dff4ff"/>
  <Eye x={2.0} y={-15.0} is_asleep={is_asleep}/>
  <Eye x={13.0} y={-15.0} is_asleep={is_asleep}/>
  <path d="M-42 18 L-45 -14 L-28 -7 H18 C38 -7 47 2 47 12 Q47 18 40 18Z" fill="#ef4f45"/>
  <path d="M-40 2 H26" stroke="white" stroke-width="5" stroke-linecap="butt"/>
  <circle cx="39" cy="4" r="3.5" fill="#ffe9a8" stroke-width="2"/>
  <Wheel x={-22.0} y={20.0} radius={12.0}/>
  <Wheel x={24.0} y={21.0} radius={11.0}/>
}
