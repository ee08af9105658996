// The page: the mountain, with the signs and panels over it.
import widgets/tooltips { Tooltips }
import ./page/abilities { AbilityCards, Signs }
import ./page/dashboard { ClockPanel, Tally }
import ./page/stage { Stage }

view Page() {
  <main class="dark">
    <Stage/>
    <header class="bar"><ClockPanel/><Tally/><AbilityCards/></header>
    <Signs/>
    <Tooltips/>
  </main>
}
