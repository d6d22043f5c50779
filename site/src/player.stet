// The controls for a migration that's being watched.
import icons { Icon }
import ./migration { Migration }
import ./route { StopButton }
import ./show
import ./tools { ToolButton }

pub view Player(migration: Migration) {
  <nav class="route" aria-label="Migration">
    <ul>
      for stop in migration.stops {
        <li>
          <StopButton
            stop={stop}
            is_current={stop.place == show.place}
            on.click={show.go_to(stop.place)}
          />
        </li>
      }
    </ul>
  </nav>
  if migration.stops.size > 1 {
    <div class="tools">
      <ToolButton
        label={if show.is_paused { "Fly on" } else { "Stay at this stop" }}
        on.click={show.toggle_pause()}
      >
        <Icon name={if show.is_paused { icons.play } else { icons.pause }}/>
      </ToolButton>
    </div>
  }
}
