// How each ability fares, and the signs that show the chosen one's last safe departures on the map.
import icons { Icon }
import ../map/labels { sign_foot }
import ../map/paths { Spot }
import ../rules/clock { minute }
import ../rules/grades { Ability }
import ../rules/links { village }
import ../rules/traps { is_trap, usable_links }
import ./camera
import ./session

pub var chosen = Ability.beginner

live timetable = session.world.day.timetable
live routes = session.world.resort.routes
live junctions = session.world.resort.junctions_in_use()
pub live trap_spots = traps_for(@chosen)

fn traps_for(ability: Ability) -> List<Spot> {
  @junctions
    .filter(id => is_trap(@timetable, ability, id))
    .map(id => session.world.resort.junctions[id])
}

pub fn choose(ability: Ability) { @chosen = ability }

pub view AbilityCards() {
  <div class="abilities" role="group" aria-label="Whose signs to show">
    for ability in Ability.all { <Card ability={ability}/> }
  </div>
}

view Card(ability: Ability) {
  live count = session.reading.by_ability[Int(ability)]
  live guests = @count.expected + @count.on_mountain() + @count.home + @count.rescued
  live runs = usable_links(@timetable, ability).count(id => @routes[id].is_standing_run())
  live traps = traps_for(ability).size

  <button
    class="plain panel ability {ability.hardest.name}"
    aria-pressed={@chosen == ability}
    on.click={choose(ability)}
  >
    <strong class="graded">{ability.label}</strong>
    <small class.trouble={@traps > 0 or @runs == 0}>
      "{@runs.with_noun("run", "runs")}, {@traps.with_noun("trap", "traps")}"
    </small>
    <span class="share"><span style.width="{@count.home * 100 / max(@guests, 1)}%"></span></span>
    if @count.stranded > 0 {
      <small class="trouble">"{@count.stranded.with_commas()} stranded"</small>
    } else {
      <small>"{@count.home.with_commas()} of {@guests.with_commas()} home"</small>
    }
  </button>
}

pub view Signs(on.choose: Spot) {
  <div
    class="signs {@chosen.hardest.name}"
    class.asleep={session.world.is_asleep()}
    class.floodlit={session.is_floodlit}
    role="group"
    aria-label="Last safe departures"
  >
    for id in @junctions { <Sign junction={id} on.choose={on.choose(value)}/> }
  </div>
}

view Sign(junction: Size, on.choose: Spot) {
  live deadline = @timetable.last_departure(@chosen, junction)
  live is_flagged = is_trap(@timetable, @chosen, junction)
  live is_timed = junction != village and not @is_flagged
  live time_left = @deadline - session.reading.time

  spot = session.world.resort.junctions.get(junction) else return
  (x, y) = sign_foot(spot, camera.shown)

  <button
    class="plain sign"
    class.flagged={@is_flagged}
    class.soon={@is_timed and 0 <= @time_left < 30 * minute}
    class.passed={@is_timed and @time_left < 0}
    style.left="{x}px"
    style.top="{y}px"
    on.click={on.choose(spot)}
  >
    if @is_flagged {
      <Icon name={icons.flag}/>
      "Trap"
    } else if junction == village {
      <Icon name={icons.house}/>
      "Village"
    } else {
      {clock.text(@deadline)}
    }
  </button>
}
