// The picture of the party, in which the player picks guests.
import ../art/guest_art { Mood }
import ../game { game }
import ../rules/seating { Seating }
import ./confetti { Confetti }
import ./forecast { Forecast }
import ./furniture { Balloons, Cake, Tablecloth }
import ./place { Place }
import ./poses { Pose, poses_in, resting_poses }
import ./present { Present }

fn mood_at(seating: Seating, seat: Size, are_gifts_loose: Bool) -> Mood {
  if are_gifts_loose and seating.is_awake(seat) { return :startled }
  if seating.is_happy(seat) { :happy } else { :hoping }
}

pub view Board(play: game) {
  seating = play.seating

  <Table>
    view picture() {
      if play.forecast is none { <Cake/> }
      for seat in 0..seating.seat_count() {
        <Place
          seating={seating}
          seat={seat}
          mood={mood_at(seating, seat, play.scene is not none)}
          is_picked={play.choice.direction_of(seat) is not none}
          can_be_picked={seating.is_awake(seat) and not seating.is_solved()}
          direction={play.choice.direction_of(seat)}
          on.pick={play.pick(seat)}
          on.pointerenter={if not event.touch { play.consider(seat) }}
          on.pointerleave={play.consider(none)}
          on.focus={play.consider(seat)}
          on.blur={play.consider(none)}
        />
      }
      <MovingPresents play={play}/>
      if play.forecast is some(exchange) { <Forecast before={seating} exchange={exchange}/> }
      if play.is_won { <Confetti/> }
    }
    if play.choice is :two(_) {
      <button class="plain go" on.click={play.exchange()}>"Go!"</button>
    }
  </Table>
}

// A plan's table, where anyone can be picked and nothing runs.
pub view PlanBoard(seating: Seating, picked: Size?, on.pick: Size) {
  <Table>
    view picture() {
      <Cake/>
      for seat in 0..seating.seat_count() {
        <Place
          seating={seating}
          seat={seat}
          mood={mood_at(seating, seat, false)}
          is_picked={picked == seat}
          on.pick={on.pick(seat)}
        />
      }
      <Presents seating={seating} poses={resting_poses(seating.gifts)}/>
    }
  </Table>
}

view Table(picture: view(), children: view()) {
  <div class="board" id="board" tabindex="-1">
    <svg viewBox="-440 -440 880 880" role="group" aria-label="The party table">
      <Balloons/>
      <Tablecloth/>
      picture()
    </svg>
    children()
  </div>
}

// This is a view of its own so that nothing else is drawn again for each frame of a run.
view MovingPresents(play: game) {
  poses = if play.scene is some(scene) {
    poses_in(scene.beat, play.beat_fraction)
  } else {
    resting_poses(play.seating.gifts)
  }

  <Presents seating={play.seating} poses={poses}/>
}

view Presents(seating: Seating, poses: [Pose]) {
  <g aria-hidden="true">
    // A gift that's loose is drawn last, so that it passes in front of the others.
    for pose in poses.sorted_by(it => it.freedom > 0.0) key pose.gift.name {
      is_asleep = seating.gifts.find(pose.gift) is some(seat) and seating.asleep[seat]
      <Present pose={pose} is_asleep={is_asleep}/>
    }
  </g>
}
