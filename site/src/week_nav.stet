// The nights of the week, drawn as a row of windows. A solved night has its light on.
import icons { Icon }
import ./address
import ./rules/night { Day, Night, address_of }
import ./saves

pub view WeekNav() {
  live week = address.night.week

  <nav aria-label="Nights">
    <div class="weeks">
      <WeekLink
        night={address.night.weeks_later(-1)}
        label="Previous week"
        icon={icons.chevron_left}
      />
      <span>"Week {@week}"</span>
      <WeekLink night={address.night.weeks_later(1)} label="Next week" icon={icons.chevron_right}/>
    </div>
    <div class="days keeps-colors">
      for day in Day.all { <NightLink night={Night { week: @week, day }}/> }
    </div>
  </nav>
}

view WeekLink(night: Night?, label: Str, icon: icons.Drawing) {
  if night is some(other) {
    <a class="step" href={address_of(other)} aria-label={label}><Icon name={icon}/></a>
  } else {
    <span class="step"></span>
  }
}

view NightLink(night: Night) {
  live is_solved = saves.progress.of_night(night).is_solved

  <a
    class="night"
    class.lit={@is_solved}
    href={address_of(night)}
    aria-label="{night.day.label}{if @is_solved { ", solved" } else { "" }}"
    aria-current={if night == address.night { "page" }}
  >
    <span class="window"></span>
    {night.day.label.first_bytes(3)}
  </a>
}
