// The controls for the clock that every group plays by.
import icons { Icon }
import ../state/lab { Speed }

pub view Transport() {
  live play_label = if lab.is_paused { "Play" } else { "Pause" }

  <div class="row" style.--gap="0.4rem">
    <button
      class="icon"
      aria-label={@play_label}
      data-tip={@play_label}
      disabled={not lab.is_playing}
      on.click={lab.toggle_pause()}
    >
      <Icon name={if lab.is_paused { icons.play } else { icons.pause }}/>
    </button>
    <button
      class="icon"
      aria-label="Play one turn"
      data-tip="Play one turn"
      disabled={not lab.is_playing}
      on.click={lab.step()}
    >
      <Icon name={icons.step_forward}/>
    </button>
    <div class="segmented" role="group" aria-label="Speed">
      for speed in Speed.all {
        <button aria-pressed={lab.speed == speed} on.click={lab.set_speed(speed)}>
          {speed.label}
        </button>
      }
    </div>
  </div>
}
