// The season, the year, and how fast they pass.
import icons { Icon }
import ../game { Speed }
import ../rules/seasons

live season = seasons.season_at(game.world.time)
live year = seasons.year_at(game.world.time)
live degrees = (seasons.part_of_year(game.world.time) * 360).to_int_clamped()

pub view Calendar() {
  <div class="calendar">
    <div class="dial" aria-hidden="true">
      <div class="hand" style.rotate="{@degrees}deg"></div>
      <Icon name={if @season == :wet { icons.cloud_rain } else { icons.sun }}/>
    </div>
    <p class="date"><strong>{@season.title}</strong><small>"Year {@year}"</small></p>
    <SpeedButton speed={:paused} label="Pause" icon={icons.pause}/>
    <SpeedButton speed={:normal} label="Play" icon={icons.play}/>
    <SpeedButton speed={:fast} label="Fast forward" icon={icons.fast_forward}/>
  </div>
}

view SpeedButton(speed: Speed, label: Str, icon: icons.Drawing) {
  <button
    class="icon ghost"
    aria-label={label}
    data-tip={label}
    aria-pressed={game.speed == speed}
    on.click={game.set_speed(speed)}
  >
    <Icon name={icon}/>
  </button>
}
