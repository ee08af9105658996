// Views that several panels share.
import icons { Icon }

pub view Card(title: Str, children: view(), on.close) {
  <section id="card" tabindex="-1" class="panel inspector" aria-label={title}>
    <header>
      <h2>{title}</h2>
      <IconButton label="Close" on.click={on.close()}><Icon name={icons.x}/></IconButton>
    </header>
    children()
  </section>
}

pub view IconButton(label: Str, children: view(), ...button) {
  <button class="ghost icon small" aria-label={label} data-tip={label} ...>children()</button>
}
