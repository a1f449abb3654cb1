// The count of every eel in the period that the map shows.
import ../rules/eel { Fate }
import ../rules/outcome { Outcome }
import ../rules/tally { Tally }
import ../state/playback

pub view Ledger(run: Outcome) {
  live count = Tally(run.journeys, playback.period)

  <section class="ledger" aria-label="Every eel, counted once">
    <div class="segmented" role="group" aria-label="Period to show">
      <button
        class="small"
        aria-pressed={not playback.shows_all_years}
        on.click={playback.show_all_years(false)}
      >
        "This season"
      </button>
      <button
        class="small"
        aria-pressed={playback.shows_all_years}
        on.click={playback.show_all_years(true)}
      >
        "Since the start"
      </button>
    </div>
    <h3>
      "{@count.entered.with_noun("eel", "eels")} entered"
      if @count.already_swimming > 0 {
        <small>" + {@count.already_swimming} from last season"</small>
      }
    </h3>
    <div class="bar" aria-hidden="true">
      <i class="caught" style.flex-grow={@count.caught()}></i>
      <i class="escaped" style.flex-grow={@count.escaped()}></i>
      <i class="stranded" style.flex-grow={@count.stranded}></i>
      <i class="swimming" style.flex-grow={@count.swimming}></i>
    </div>
    <ul>
      <Line fate={:caught} eels={@count.caught()}>
        "Caught " <small>"({@count.large_caught} large)"</small>
      </Line>
      <Line fate={:escaped} eels={@count.escaped()}>
        "Escaped to sea " <small>"({@count.large_escaped} large)"</small>
      </Line>
      <Line fate={:stranded} eels={@count.stranded}>"Stranded"</Line>
      <Line fate={:swimming} eels={@count.swimming}>"Still swimming"</Line>
    </ul>
  </section>
}

view Line(fate: Fate, eels: Int, children: view()) {
  <li><i class="{fate.name}"></i><div>children()</div><b>"{eels}"</b></li>
}
