// What each challenge asks for, and how the player did.
import icons { Icon }
import widgets/tabs
import ../rules/advice
import ../rules/challenge { Challenge, Goal, Miss }
import ../rules/meals
import ../rules/migration { breeders_needed }
import ../rules/outcome { Outcome }
import ../state/playback
import ../state/progress

table story(challenge: Challenge) -> Str {
  :basket      => "Eels ride the current from the lake to the sea. Set a basket in the pale creek, with gaps that let the small ones through."
  :current     => "More people need feeding, but most eels take the river. A dam or a short cut can bring them to your basket."
  :drought     => "The rain is failing, and the creek will dry up. Where will the water still run?"
  :flood       => "A drought breaks into flood. What works in one fails in the other, so you may need two routes."
  :marsh       => "High water draws eels into the reeds, where they linger. Don't let it leave them behind when it falls."
  :generations => "Six years bring every kind of weather. Build works that look after both people and eels through all of it."
  :food        => "About half of the eels come in autumn, but people eat all year. Dig a pond beside a basket, to keep some alive for later."
  :lean        => "Floods wash eels out of a low pond, and droughts leave one dry. Find a place where they'll last through both."
}

fn demand(challenge: Challenge, goal: Goal) -> Text {
  match goal {
    :harvest => "Catch {challenge.least_catch} or more large eels"
    :breeders => "Let {breeders_needed} or more large eels reach the sea"
    :waste if playback.shows_meals =>
      "Waste {challenge.most_wasted} or fewer (small, stranded or dead in a pond)"
    :waste => "Waste {challenge.most_wasted} or fewer (small or stranded)"
    :meals => "Eat {meals.need} large eels in every season but year 1's summer"
  }
}

fn shortfall(run: Outcome, miss: Miss) -> Text {
  figure = run.figure(miss)
  large_eels = figure.with_noun("large eel", "large eels")
  match miss.goal {
    :harvest => "Year {miss.year + 1} fell short, with {large_eels} caught."
    :breeders => "Year {miss.year + 1} fell short, with {large_eels} free to breed."
    :waste => "Year {miss.year + 1} wasted {figure} eels."
    :meals => {
      hunger = run.food[miss.year].hunger else panic("only a hungry year misses this goal")
      "Year {miss.year + 1} went hungry in {hunger.season.name}, with {large_eels} eaten."
    }
  }
}

pub view ChallengeTabs() {
  <tabs.Tabs
    id="challenges"
    aria-label="Challenges"
    items={Challenge.all}
    selected={progress.current}
    on.select={playback.take_on(value)}
  >
    view label(challenge) {
      "{Int(challenge) + 1}. {challenge.title}"
      if progress.won.has(challenge) {
        <span class="won"><Icon name={icons.check}/><span class="sr-only">" (won)"</span></span>
      }
    }
  </tabs.Tabs>
}

pub view Brief() {
  <section class="brief" aria-label="The challenge">
    <h2>{progress.current.title}</h2>
    if not playback.has_seen_all { <p>{story(progress.current)}</p> }
    <h3>"In every year"</h3>
    <ul>
      for goal in progress.current.goals() { <GoalLine goal={goal}/> }
    </ul>
  </section>
}

view GoalLine(goal: Goal) {
  live is_missed =
    List.filled_by(playback.years_seen.size, year => playback.has_missed(goal, year)).has(true)

  <li class.missed={@is_missed} class.met={playback.has_seen_all and not @is_missed}>
    if @is_missed {
      <Icon name={icons.circle_x}/><span class="sr-only">"Missed: "</span>
    } else if playback.has_seen_all {
      <Icon name={icons.circle_check}/><span class="sr-only">"Met: "</span>
    } else {
      <Icon name={icons.circle_dashed}/>
    }
    {demand(progress.current, goal)}
  </li>
}

pub view Verdict(run: Outcome) {
  <section class="verdict" class.lost={run.miss is not none} role="status">
    if run.miss is some(miss) {
      <h3>{shortfall(run, miss)}</h3>
      <p>{advice.for_miss(run, miss).text()}</p>
    } else {
      <h3>
        "{if run.challenge.needs_meals { "Food all year" } else { "A steady catch" }}, and eels to come."
      </h3>
      <p>
        "You caught {run.years.sum(year => year.large_caught)} large eels, and {run.years.sum(year => year.large_escaped)} went free to breed."
      </p>
      if run.years.size == 6 {
        <p>
          "These works lasted six years. Gunditjmara people have looked after theirs for more than 6,000."
        </p>
      }
      if progress.current.next() is some(next) {
        <button class="primary" on.click={playback.take_on(next)}>"Next challenge"</button>
      }
    }
  </section>
}
