// A week's peak hours, cut by the same rule that cuts the calls.
import ../diagram { percent }
import ../formats/times
import ../rules/bands { Period, Schedule, day_seconds }
import ../tariff_draft { weekday_names }

const first_monday = 4 * day_seconds

pub view Week(periods: List<Period>) {
  <div class="week">
    for day, name in weekday_names key day {
      midnight = first_monday + day * day_seconds
      <small>{name}</small>
      <div class="day">
        for stretch in (Schedule { periods }).cut(midnight, midnight + day_seconds)
            key stretch.from {
          words = "{stretch.band.label} from {times.time_of_day(stretch.from)} on {name}"
          <span
            class="is-{stretch.band.name}"
            role="img"
            aria-label={words}
            data-tip={words}
            style.width="{percent(stretch.seconds(), day_seconds)}%"
          ></span>
        }
      </div>
    }
    <div class="hours" aria-hidden="true">
      for quarter in 0..5 { <small>{(quarter * 6).zero_pad(2)}</small> }
    </div>
  </div>
}
