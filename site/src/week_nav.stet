// The nights of the week, drawn as a row of windows. A solved night has its light on.
import icons { Icon }
import ./game
import ./rules/night { Day, Night, address_of }

pub view WeekNav() {
  live week = game.night.week

  <nav aria-label="Nights">
    <div class="weeks">
      <WeekLink night={game.night.weeks_later(-1)} label="Previous week" icon={icons.chevron_left}/>
      <span>"Week {@week}"</span>
      <WeekLink night={game.night.weeks_later(1)} label="Next week" icon={icons.chevron_right}/>
    </div>
    <div class="days keeps-colors">
      for day in Day.all { <NightLink night={Night { week: @week, day }}/> }
    </div>
  </nav>
}

view WeekLink(night: Night?, label: Str, icon: icons.Drawing) {
  if night is some(other) {
    <a class="step" href={address_of(other)} aria-label={label}><Icon name={icon}/></a>
  } else {
    <span class="step"></span>
  }
}

view NightLink(night: Night) {
  live is_solved = game.progress.of_night(night).is_solved

  <a
    class="night"
    class.lit={@is_solved}
    href={address_of(night)}
    aria-label="{night.day.label}{if @is_solved { ", solved" } else { "" }}"
    aria-current={if night == game.night { "page" }}
  >
    <span class="window"></span>
    {night.day.label.first_bytes(3)}
  </a>
}
