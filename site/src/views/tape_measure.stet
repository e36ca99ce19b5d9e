// The tape that's strung across the river, which is each drawing's scale.
import ./axis { Axis }

pub view TapeMeasure(across: Axis) {
  <div class="tape" aria-hidden="true">
    for tick in across.ticks(120) { <i style.left="{tick.percent}%"></i> }
    for tick in across.ticks(12) if tick.value >= 0.0 and tick.percent < 98.0 {
      <span style.left="{tick.percent}%">{tick.label}</span>
    }
  </div>
}
