// The page: the mountain, with the signs and panels over it.
import widgets/dialog { ConfirmDialog }
import widgets/shortcuts
import widgets/toasts { ToastList }
import widgets/tooltips { Tooltips }
import ./page/abilities { AbilityCards, Signs }
import ./page/commands { Toolbar }
import ./page/dashboard { ClockPanel, Tally }
import ./page/focus
import ./page/help { Help }
import ./page/inspector { Inspector }
import ./page/lift_names { LiftNames }
import ./page/stage { Stage }

var keyboard = shortcuts.Listener()

fn hear_key(event: KeyEvent) {
  if @keyboard.press(event, commands.all) is some(wanted) { commands.perform(wanted) }
}

view Page() {
  <main class="dark" on.keydown={hear_key(event)}>
    <Stage/>
    <header class="bar"><ClockPanel/><Tally/><AbilityCards/></header>
    <footer class="bar" class.to-left={focus.is_on_right}><Toolbar/><Inspector/></footer>
    <Signs on.choose={focus.open_card(:junction(value))}/>
    <LiftNames/>
    <Help/>
    <ConfirmDialog/>
    <ToastList/>
    <Tooltips/>
  </main>
}
