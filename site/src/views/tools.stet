// The tools, their settings, and the work days that are left.
import icons { Icon }
import widgets/dialog
import ../rules/eel
import ../rules/plan { work_days }
import ../rules/site { basket_cost, pond_cost }
import ../state/toolbox { Tool }
import ../state/workshop

pub view Tools() {
  <section class="tools" aria-label="Tools">
    <div class="tool-row">
      for tool in Tool.all {
        <button aria-pressed={toolbox.tool == tool} on.click={toolbox.pick(tool)}>
          <ToolIcon tool={tool}/>
          {tool.label}
        </button>
      }
    </div>
    <div class="settings">
      match toolbox.tool {
        :basket => <BasketSettings/>
        :channel => <ChannelSettings/>
        :dam => <DamSettings/>
        :pond => <PondSettings/>
        :remove => <p>
          "Click or drag over what you've built, and you get its days back. A basket comes out before the channel that it's in."
        </p>
      }
    </div>
    <Budget/>
  </section>
}

view ToolIcon(tool: Tool) {
  match tool {
    :basket => <Icon name={icons.cone}/>
    :channel => <Icon name={icons.route}/>
    :dam => <Icon name={icons.brick_wall}/>
    :pond => <Icon name={icons.fish}/>
    :remove => <Icon name={icons.eraser}/>
  }
}

view BasketSettings() {
  <label class="gap">
    <span>"Gaps of " <b>"{toolbox.gap} cm"</b></span>
    <input
      type="range"
      aria-label="Gap width"
      min="1"
      max="6"
      value={toolbox.gap}
      on.input={toolbox.set_gap(value)}
    />
  </label>
  <ul class="sieve" aria-label="Eels by thickness">
    for girth in 2..=7 {
      is_held = not eel.slips_through(girth, toolbox.gap)
      <li class.held={is_held}>
        <i style.width="{girth * 4}px"></i>
        <span>"{girth} cm"</span>
        <span>
          if eel.is_large(girth) { "large" } else { "small" }
        </span>
        <b>
          if is_held { "held" } else { "free" }
        </b>
      </li>
    }
  </ul>
  <p>
    "Click the creek or a channel ({basket_cost} days). Click a basket again to give it these gaps."
  </p>
}

view ChannelSettings() {
  <div class="segmented" role="group" aria-label="Channel depth">
    <button aria-pressed={toolbox.bed == 1} on.click={toolbox.set_bed(1)}>"Shallow"</button>
    <button aria-pressed={toolbox.bed == 0} on.click={toolbox.set_bed(0)}>"Deep"</button>
  </div>
  <p class="lesson">
    if toolbox.bed == 1 {
      "A shallow channel dries up in a drought, but its baskets still work in a flood."
    } else {
      "A deep channel runs even in a drought, but a flood goes right over its baskets."
    }
  </p>
  <p>"Cut a line from water to water. Higher ground takes more days to cut."</p>
}

view DamSettings() {
  <div class="segmented" role="group" aria-label="Dam height">
    <button aria-pressed={toolbox.crest == 2} on.click={toolbox.set_crest(2)}>"Low"</button>
    <button aria-pressed={toolbox.crest == 3} on.click={toolbox.set_crest(3)}>"Taller"</button>
  </div>
  <p class="lesson">
    if toolbox.crest == 2 {
      "A low dam, or weir, stops low water. High water and floods spill over it."
    } else {
      "A taller dam stops high water too, and can wall off a marsh. A flood still spills over it."
    }
  </p>
  <p>"Click a route to close it, and its current goes another way."</p>
}

view PondSettings() {
  <p class="lesson">
    "A pond keeps large eels from a basket that it touches. They die if there's no water beside it, and are washed out if water covers it, unless a sound pond has room for them."
  </p>
  <p>
    "Click marsh or flats ({pond_cost(:flat)} days), or a rise ({pond_cost(:rise)} days). Then see your plan in each water."
  </p>
}

action ask_to_clear() {
  skip if running

  is_sure = await dialog.confirm(
    "Remove everything?",
    detail: "All of your works will go. Undo can bring them back, until you leave or reload the page.",
    accept: "Remove them all",
    decline: "Keep my works",
    is_destructive: true,
  )
  if is_sure { workshop.clear_all() }
}

view Budget() {
  live left = workshop.plan.days_left()

  <div class="budget">
    <label>
      <span>"{@left} of {work_days} work days left"</span>
      <progress max={work_days} value={@left}></progress>
    </label>
    <button
      class="ghost icon"
      aria-label="Undo"
      data-tip="Undo"
      disabled={not workshop.history.can_undo()}
      on.click={workshop.undo()}
    >
      <Icon name={icons.undo_2}/>
    </button>
    <button
      class="ghost icon"
      aria-label="Redo"
      data-tip="Redo"
      disabled={not workshop.history.can_redo()}
      on.click={workshop.redo()}
    >
      <Icon name={icons.redo_2}/>
    </button>
    <button
      class="ghost icon"
      aria-label="Remove everything"
      data-tip="Remove everything"
      disabled={@left == work_days}
      on.click={ask_to_clear()}
    >
      <Icon name={icons.trash_2}/>
    </button>
  </div>
}
