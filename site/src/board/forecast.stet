// Shows on the table what an exchange would do: where the two gifts run, and who ends up with what.
import ../art/directions { color_of_direction }
import ../art/gift_art { Creature }
import ../rules/run { Run }
import ../rules/seating { Exchange, Seating }
import ./arrival { Arrival }
import ./route {
  count_radius, first_lane, marks_of, place_in_hop, route_line, second_lane, starter_radius,
}

pub view Forecast(before: Seating, exchange: Exchange) {
  count = before.seat_count()

  <g class="forecast" aria-hidden="true" pointer-events="none">
    <Route run={exchange.first} seat_count={count} radius={first_lane}/>
    <Route run={exchange.second} seat_count={count} radius={second_lane}/>
    for seat in 0..count if exchange.after.gifts[seat] != before.gifts[seat] {
      <Arrival after={exchange.after} seat={seat}/>
    }
  </g>
}

view Route(run: Run, seat_count: Size, radius: F64) {
  color = color_of_direction(run.direction)
  marks = marks_of(run, seat_count, radius)

  <g class="route {run.direction.name}" fill={color}>
    <path d={route_line(run, seat_count, radius)} fill="none" stroke={color} stroke-width="5"/>
    for hop in 0..run.path.size - 1 {
      degrees = 360.0 * place_in_hop(run, hop, 0.5, seat_count) / F64(seat_count)
      facing = if run.direction == :clockwise { 1 } else { -1 }
      <path
        d="M-8 -10 L11 0 L-8 10Z"
        transform="rotate({degrees}) translate(0 {-radius}) scale({facing} 1)"
      />
    }
    <g class="starter" transform="translate({marks.starter.x} {marks.starter.y})">
      <circle r={starter_radius - 1.25} fill="white" stroke={color} stroke-width="2.5"/>
      <g transform="translate(0 2) scale(0.33)"><Creature gift={run.gift}/></g>
    </g>
    for count in marks.counts {
      <g class="count" data-seat={count.seat} transform="translate({count.at.x} {count.at.y})">
        <circle r={count_radius}/>
        <text y="7" text-anchor="middle" font-size="19" font-weight="700" fill="white">
          "{count.number}"
        </text>
      </g>
    }
  </g>
}
