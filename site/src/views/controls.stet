import icons { Icon }
import ../state/playback

pub view PlaybackControls() {
  <div class="playback">
    <button class="small" autofocus on.click={playback.toggle_pause()}>
      if playback.is_playing {
        <Icon name={icons.pause}/>"Pause"
      } else {
        <Icon name={icons.play}/>"Play"
      }
    </button>
    <button class="small" aria-pressed={playback.is_fast} on.click={playback.toggle_speed()}>
      <Icon name={icons.fast_forward}/>"Faster"
    </button>
    <button class="small" on.click={playback.finish()}>
      <Icon name={icons.skip_forward}/>"Skip to the end"
    </button>
  </div>
}
