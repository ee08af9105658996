// Follows one guest through their day.
import shading { Vec2 }
import widgets/toasts
import ../draw/figures { Atlas }
import ../rules/clock { minute }
import ../rules/guests { Guest }
import ../rules/traps { is_trap }
import ./abilities
import ./camera
import ./focus
import ./parts { Card }
import ./session

const names: List<Text> = [
  "Astrid", "Bruno", "Chiara", "Dev", "Elodie", "Farid", "Greta", "Hiro", "Ines", "Jonas", "Kofi",
]

const close_zoom = 0.8

live atlas = Atlas(session.world.resort)

pub live place: Vec2? = focus.guest.map(id => {
  @atlas.figure(session.world, id, session.world.day.guests[id])
    .at(@atlas.points, F32(session.world.time))
})

// Picks someone of the chosen ability who's on the mountain.
pub fn start() {
  guests = session.world.day.guests
  first = Random.below(guests.size)
  for k in 0..guests.size {
    id = (first + k) % guests.size
    is_out = guests[id].activity != :expected and not guests[id].has_left()
    if is_out and guests[id].ability == abilities.chosen { return focus.pick(:guest(id)) }
  }

  toasts.show("Nobody of that ability is on the mountain now.")
}

task keep_in_view {
  run while focus.guest is not none

  camera.zoom_by(max(close_zoom / camera.shown.zoom(), 1.0))
  var share = 1.0
  loop {
    if @place is some(at) { camera.move_toward(at, share) }
    share = 0.06
    _ = await Window.next_frame()
  }
}

fn doing(guest: Guest) -> Text {
  routes = session.world.resort.routes
  minutes = max(guest.until - session.reading.time, 0).ceil_div(minute)
  match guest.activity {
    :expected => "Still at breakfast"
    :resting => "Resting for another {minutes} min"
    :skiing(id) => "Skiing {routes[id].piece.name}"
    :in_line(id, _) => "In line for {routes[id].piece.name}, with {minutes} min to go"
    :riding(id, _) => "Riding {routes[id].piece.name}"
    :stranded => "Stranded, with the ski patrol {minutes} min away"
    :home => "Home since {clock.text(guest.since)}"
    :rescued => "Brought home by the ski patrol"
  }
}

pub view GuestCard(id: Size) {
  (guest, timetable) = (session.world.day.guests[id], session.world.day.timetable)

  <Card title={names[id % names.size]} on.close={focus.pick(none)}>
    <small class="graded {guest.ability.hardest.name}">
      "Guest {(id + 1).with_commas()}, who skis up to {guest.ability.hardest.name} runs"
    </small>
    <p>{doing(guest)}</p>
    if not guest.has_left() and not is_trap(timetable, guest.ability, guest.junction) {
      <small>
        "Has to leave the next junction by {clock.text(timetable.last_departure(guest.ability, guest.junction))}"
      </small>
    }
  </Card>
}
