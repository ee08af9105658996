// The lifts' names, written on the map.
import ../map/labels
import ./camera
import ./session

live placed = labels.of_lifts(session.world.resort, camera.shown)

pub view LiftNames() {
  <div role="group" aria-label="Lifts in view">
    for k, label in @placed key k {
      <span
        class="lift-name"
        style.left="{label.box.left}px"
        style.top="{label.box.top}px"
        style.width="{label.box.width}px"
        style.height="{label.box.height}px"
      >
        {label.name}
      </span>
    }
  </div>
}
