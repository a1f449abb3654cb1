// Plays the years. They're all worked out at the start, so the player can go to any season.
import ../rules/calendar { Period }
import ../rules/challenge { Challenge, Goal }
import ../rules/marks { Marks }
import ../rules/outcome { Outcome }
import ../rules/pond_marks { PondMark }
import ../rules/tally { Tally }
import ../rules/water { Water }
import ./drag
import ./progress
import ./workshop

const ticks_per_second = 7.0
const fast_forward = 4.0

// This is none while the player builds.
pub var run: Outcome? = none

// In ticks, with a fraction so that eels glide.
pub var time = 0.0
pub var is_playing = false
pub var is_fast = false

// The furthest that the player has got. Results up to there stay on show when they look back.
pub var ticks_seen = 0

// Whether the map and the count cover all the years so far, or just one season.
pub var shows_all_years = false

// The goals, the timeline and the record of wins go by the chosen challenge, and not by the run's.
tested claim if @run is some(run) { run.challenge == progress.current }

pub live is_building = @run is none
live end = @run?.world.end() else 0
live ticks_done = @time.floor().to_int_clamped(0, @end)
pub live has_seen_all = @run is not none and @ticks_seen == @end

pub live years_seen: List<Tally> = if @run is some(run) {
  run.years[..calendar.year_at(@ticks_seen)]
} else {
  []
}

// Only a year that has passed can have missed a goal.
pub fn has_missed(goal: Goal, year: Int) -> Bool {
  @run is some(run) and year < @years_seen.size and not run.is_met(goal, year)
}

// Between two seasons, the page still shows the one that has just ended.
pub live shown_tick = max(@time.ceil().to_int_clamped(0, @end) - 1, 0)
live shown_index = calendar.season_index_at(@shown_tick)
live shown_season = calendar.season_by_index(@shown_index)

pub live period = Period {
  start: if @shows_all_years { 0 } else { @shown_season.start },
  end: @ticks_done,
}

pub live marks: Marks? = @run.map(run => Marks(run.world, run.journeys, @period))
pub live plan = @run?.world.plan else workshop.plan
pub live level = @run?.world.level(@shown_tick) else workshop.level
pub live water = Water(@plan, @level)

// These go by the same tick as the water does, so no pond is seen to hold eels once it's dry.
pub live ponds: List<PondMark> = if @run is some(run) {
  first = calendar.season_index_at(@period.start)
  pond_marks.during(run.seasons, first, @shown_index, is_over: @ticks_done == @shown_season.end)
} else {
  pond_marks.planned(@plan, @water)
}

// This changes words above the map. So it doesn't follow a stroke's draft, or the map would move
// while it's pressed.
pub live shows_meals =
  progress.current.needs_meals or not (@run?.world.plan else workshop.built).ponds().is_empty()

pub fn start() {
  drag.cancel()
  @run = Outcome(workshop.plan, progress.current)
  @ticks_seen = 0
  rewind()
  @is_playing = true
}

fn rewind() {
  @time = 0.0
  @shows_all_years = false
}

pub fn stop() {
  @run = none
  @is_playing = false
}

pub fn take_on(challenge: Challenge) {
  stop()
  progress.choose(challenge)
}

pub fn toggle_pause() {
  if @ticks_done == @end { rewind() }
  @is_playing = not @is_playing
}

pub fn toggle_speed() { @is_fast = not @is_fast }

pub fn show_all_years(is_on: Bool) { @shows_all_years = is_on }

pub fn finish() {
  go_to(F64(@end))
  @is_playing = false
  @shows_all_years = true
}

pub fn show_season(season: Period) {
  go_to(F64(season.end))
  @is_playing = false
  @shows_all_years = false
}

fn go_to(moment: F64) {
  @time = moment
  if @ticks_done <= @ticks_seen { return }
  @ticks_seen = @ticks_done
  if @has_seen_all and @run is some(run) and run.miss is none { progress.record_win() }
}

task play {
  run while @is_playing

  var last_frame = await Window.next_frame()
  while @ticks_done < @end {
    now = await Window.next_frame()

    // A hidden tab gets no frames, so a long gap counts as a short one.
    ticks = min(now - last_frame, 250.0) / 1000.0 * ticks_per_second
    last_frame = now
    go_to(min(@time + ticks * (if @is_fast { fast_forward } else { 1.0 }), F64(@end)))
  }

  finish()
}
