// A lift's average wait today, by the hour in which its riders joined the line.
import ../report { waits_by_hour }
import ../rules/clock
import ./session

// In pixels.
const tallest_bar = 36

pub view WaitChart(lift: Size) {
  live hours = waits_by_hour(session.world.day.logbook.links.get(lift)?.waits else [])
  live tallest = @hours.filter_map(it => it.wait.shown).max() else 0

  <figure class="waits">
    if @hours.is_empty() {
      <figcaption>"Nobody has ridden it yet today."</figcaption>
    } else {
      <figcaption>"Today's average wait in minutes, by hour of joining"</figcaption>
      <dl>
        for it in @hours key it.start {
          <div>
            <dt>{clock.text(it.start)}</dt>
            <dd>
              {it.wait.text()}
              <span style.height="{(it.wait.shown else 0) * tallest_bar / max(@tallest, 1)}px"></span>
            </dd>
          </div>
        }
      </dl>
    }
  </figure>
}
