// Views that several panels share.
import icons { Icon }
import ../stat { Stat }

pub view Card(title: Str, is_report: Bool = false, children: view(), on.close) {
  <section
    id="card"
    tabindex="-1"
    class="panel inspector"
    class.report={is_report}
    aria-label={title}
  >
    <header>
      <h2>{title}</h2>
      <IconButton label="Close" on.click={on.close()}><Icon name={icons.x}/></IconButton>
    </header>
    children()
  </section>
}

pub view IconButton(label: Str, children: view(), ...button) {
  <button class="ghost icon small" aria-label={label} data-tip={label} ...>children()</button>
}

// A figure of a day's report, with any change from the day before beside it.
pub view Figure(stat: Stat, unit: Str = "") {
  "{stat.text()}{unit}"
  if stat.change_text() is some(change) { " " <small class="change">"({change})"</small> }
}
