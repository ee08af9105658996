// The toolbar and the keyboard's shortcuts.
import icons { Icon }
import widgets/dialog
import widgets/shortcuts { Command }
import ../map/plan { Plan }
import ../map/sample { three_valleys }
import ../map/sketch { flaw_in }
import ./design
import ./evening
import ./focus
import ./following
import ./help
import ./parts { IconButton }
import ./session
import ./tools { Tool }

pub type Action =
  | pick(Tool)
  | follow
  | undo
  | redo
  | clear
  | restore
  | pause
  | next_hour
  | cancel
  | help

pub const all: List<Command<Action>> = [
  Command { id: :pick(:look), label: "Look around", keys: "v" },
  Command { id: :pick(:lift), label: "Draw a lift", keys: "l" },
  Command { id: :pick(:run), label: "Draw a run", keys: "r" },
  Command { id: :follow, label: "Follow a guest", keys: "f" },
  Command { id: :undo, label: "Undo", keys: "mod+z" },
  Command { id: :redo, label: "Redo", keys: "mod+shift+z" },
  Command { id: :pause, label: "Pause or play", keys: "p" },
  Command { id: :next_hour, label: "Skip to the next hour", keys: "n" },
  Command { id: :cancel, label: "Cancel", keys: "escape" },
  Command { id: :help, label: "Help", keys: "?" },
]

pub fn perform(wanted: Action) {
  match wanted {
    :pick(tool) => tools.pick(tool)
    :follow => following.start()
    :undo => design.go_back()
    :redo => design.go_forward()
    :clear => start_over(Plan {}, :lift)
    :restore => start_over(three_valleys(), :look)
    :pause => session.toggle_pause()
    :next_hour => session.skip_to_next_hour()
    :help => help.open()
    :cancel => tools.pick(:look)
  }
}

// A whole new resort opens on a new day, so that nobody is left on the old one.
action start_over(plan: Plan, tool: Tool) {
  skip if running

  is_own = not session.world.plan.pieces.is_empty() and session.world.plan != three_valleys()
  if is_own {
    is_sure = await dialog.confirm(
      "Replace your resort?",
      detail: "Undo can bring it back, but only until you close or reload this page.",
      accept: "Replace it",
      decline: "Keep it",
      is_destructive: true,
    )

    if not is_sure { return }
  }

  design.change_to(plan)
  session.open_next_day()
  evening.close()
  tools.pick(tool)
}

pub view Toolbar() {
  <section class="panel toolbar" aria-label="Tools">
    <Hint/>
    <div class="buttons">
      <ToolButton tool={:look}><Icon name={icons.mouse_pointer_2}/></ToolButton>
      <ToolButton tool={:lift}><Icon name={icons.cable_car}/></ToolButton>
      <ToolButton tool={:run}><Icon name={icons.spline}/></ToolButton>
      <button class="ghost" on.click={perform(:follow)}>
        <Icon name={icons.binoculars}/>"Follow"
      </button>
      <button class="ghost" on.click={focus.open_card(:todays_report)}>
        <Icon name={icons.clipboard_list}/>"Report"
      </button>
      <IconButton label="Undo" disabled={not design.history.can_undo()} on.click={perform(:undo)}>
        <Icon name={icons.undo_2}/>
      </IconButton>
      <IconButton label="Redo" disabled={not design.history.can_redo()} on.click={perform(:redo)}>
        <Icon name={icons.redo_2}/>
      </IconButton>
      <IconButton label="Clear the mountain" on.click={perform(:clear)}>
        <Icon name={icons.eraser}/>
      </IconButton>
      <IconButton label="Restore the sample resort" on.click={perform(:restore)}>
        <Icon name={icons.mountain_snow}/>
      </IconButton>
      <IconButton label="Help" on.click={perform(:help)}><Icon name={icons.info}/></IconButton>
    </div>
  </section>
}

view Hint() {
  live flaw = if tools.draft is some(piece) { flaw_in(piece, session.world.plan) } else { none }

  <p class="hint" class.trouble={@flaw is not none}>
    if @flaw is some(flaw) {
      {flaw.advice}
    } else if tools.draft is some(piece) {
      {tools.describe(piece)}
    } else {
      {tools.tool.hint}
    }
  </p>
}

view ToolButton(tool: Tool, children: view()) {
  <button class="ghost" aria-pressed={tools.tool == tool} on.click={perform(:pick(tool))}>
    children()
    {tool.label}
  </button>
}
