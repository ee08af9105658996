// The panels in the sky: the clock, and where all the guests are.
import icons { Icon }
import ../rules/clock
import ./parts { IconButton }
import ./session { Speed }

pub view ClockPanel() {
  live pause_label = if session.is_paused { "Play" } else { "Pause" }

  <section class="panel clock" aria-label="Clock">
    <h1>"Last Chair Home"</h1>
    <p>
      <time>{clock.text(session.reading.time)}</time><small>"Day {session.world.day_number}"</small>
    </p>
    <div class="buttons">
      <IconButton label={@pause_label} on.click={session.toggle_pause()}>
        <Icon name={if session.is_paused { icons.play } else { icons.pause }}/>
      </IconButton>
      for speed in Speed.all {
        <button
          class="ghost small"
          aria-pressed={session.speed == speed}
          on.click={session.set_speed(speed)}
        >
          {speed.label}
        </button>
      }
      <IconButton label="Next hour" on.click={session.skip_to_next_hour()}>
        <Icon name={icons.skip_forward}/>
      </IconButton>
      <button class="ghost small to-evening" on.click={session.play_to_evening(event.time_stamp)}>
        if session.play_to_evening.running { "Playing…" } else { "Play to evening" }
      </button>
    </div>
  </section>
}

pub view Tally() {
  live count = session.reading.everyone

  <dl class="panel tally" aria-label="Where the guests are">
    <Count label="To come" number={@count.expected}/>
    <Count label="Skiing" number={@count.skiing}/>
    <Count label="In line" number={@count.in_line}/>
    <Count label="On lifts" number={@count.riding}/>
    <Count label="Resting" number={@count.resting}/>
    <Count label="Stranded" number={@count.stranded} is_trouble={true}/>
    <Count label="Rescued" number={@count.rescued} is_trouble={true}/>
    <Count label="Home" number={@count.home}/>
  </dl>
}

view Count(label: Str, number: Int, is_trouble: Bool = false) {
  <div class.trouble={is_trouble and number > 0} class.nobody={number == 0}>
    <dt>{label}</dt>
    <dd>{number.with_commas()}</dd>
  </div>
}
