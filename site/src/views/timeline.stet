// The water in each season of the challenge. It's a forecast while the player builds, and then
// the way to each season's map.
import icons { Icon }
import ../rules/calendar { Season, Weather }
import ../rules/food
import ../rules/outcome { Outcome }
import ../rules/tally { Tally }
import ../rules/wetland { Level }
import ../state/playback
import ../state/progress
import ../state/workshop

pub view Timeline() {
  <section class="timeline" aria-label="The years">
    <div class="years">
      for year, weather in progress.current.years() key year {
        <Year year={year} weather={weather}/>
      }
    </div>
    <p>
      if playback.is_building {
        "The water to come. Most eels run in autumn. Pick a season to see your plan in its water."
      } else if playback.shows_meals {
        "The large eels caught in each season, and under it, how many were eaten. Pick a season to see its map."
      } else {
        "The large eels caught in each season. Pick a season to see its map."
      }
    </p>
  </section>
}

view Year(year: Int, weather: Weather) {
  <div class="year">
    <h3>"Year {year + 1} " <span>{weather.label}</span></h3>
    <div class="seasons">
      for season in Season.all {
        <SeasonButton year={year} season={season} level={weather.level(season)}/>
      }
    </div>
    if playback.shows_meals and playback.run is some(run) {
      <ul class="meals" aria-label="Eaten in year {year + 1}">
        for season in Season.all { <Eaten run={run} year={year} season={season}/> }
      </ul>
    }
  </div>
}

view Eaten(run: Outcome, year: Int, season: Season) {
  live is_over = playback.ticks_seen >= calendar.season(year, season).end
  live is_missed =
    @is_over and run.challenge.needs_meals and food.is_hungry(run.seasons, year, season)

  <li class.hungry={@is_missed}>
    if @is_over {
      <Icon name={icons.utensils}/>
      <span class="sr-only">"{season.label}: "</span>
      "{run.seasons[calendar.season_index(year, season)].eaten}"
      <span class="sr-only">" eaten{if @is_missed { ", which missed the goal" } else { "" }}"</span>
    }
  </li>
}

view SeasonButton(year: Int, season: Season, level: Level) {
  live period = calendar.season(year, season)
  live is_over = playback.ticks_seen >= @period.end
  live is_shown = not playback.is_building and @period.start <= playback.shown_tick < @period.end
  live harvest: Int? = if @is_over and playback.run is some(run) {
    Tally(run.journeys, @period).large_caught
  } else {
    none
  }

  live detail = if @harvest is some(harvest) {
    "{level.label}, {harvest} large caught"
  } else {
    "{level.label}"
  }

  <button
    class="plain"
    aria-label="{season.label}, year {year + 1}"
    aria-current={@is_shown}
    data-tip="{@detail}"
    on.click={
      if playback.is_building { workshop.preview(level) } else { playback.show_season(@period) }
    }
  >
    <i class="{level.name}" style.height="{10 + level.height * 15}%"></i>
    if @harvest is some(harvest) { <b>"{harvest}"</b> }
    <span class="short">{season.label.first_bytes(3)}</span>
    <span class="long">{season.label}</span>
  </button>
}
