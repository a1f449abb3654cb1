import ../rules/wetland { Level }
import ../state/workshop

// Buttons that show the plan at each water level.
pub view Gauge() {
  <div class="segmented" role="group" aria-label="Water level to show">
    for level in Level.all {
      <button
        class="small"
        aria-pressed={workshop.level == level}
        on.click={workshop.preview(level)}
      >
        {level.label}
      </button>
    }
  </div>
}
