// A report's fields, which filing one and correcting one share.
import editing { Draft }
import icons { Icon }
import ../../share/obstacle { Obstacle, something_else }
import ../../share/report { PartySize, Report, ReportDate }
import ./obstacle_views { ObstacleTile }
import ./today

// Whether nothing has been entered, apart from a date.
pub fn is_empty(draft: Draft<Report>) -> Bool {
  draft.obstacles.value() == some([])
    and draft.party_size.value() == 1
    and draft.shelter.text() == ""
}

// `saved` has the obstacles that the report already has, if it's being corrected.
// `date_field` is the caller's, since only a new report's date follows the calendar.
pub view ReportFields(
  edit draft: Draft<Report>,
  obstacles: List<Obstacle>,
  date_field: view(),
  saved: List<Int> = [],
) {
  // A retired obstacle is shown while it's ticked or saved, so that it's never sent or dropped
  // unseen.
  live ticked = (@draft.obstacles.value() else []) + saved
  live offered = obstacles.filter(it => not it.is_retired or @ticked.has(it.id)) + [something_else]

  // The page only knows a report that's sent again if it's exactly the same.
  fn sort_ticks() {
    if @draft.obstacles.value() is some(ids) { @draft.obstacles.set(ids.sorted()) }
  }

  <div class="basics">
    date_field()
    <PartySizeField size={edit @draft.party_size}/>
  </div>
  <fieldset name="obstacles">
    <legend>"What stood in the way?"</legend>
    <p class="muted">"Tick every obstacle that applied, and not just the main one."</p>
    <div class="tiles">
      for obstacle in @offered {
        <ObstacleTile shown={obstacle} note={obstacle.wording.hint}>
          <input
            type="checkbox"
            aria-label={obstacle.wording.name}
            value={obstacle.id}
            checked={edit @draft.obstacles}
            on.change={sort_ticks()}
          />
        </ObstacleTile>
      }
    </div>
  </fieldset>
}

// `on.pick` is called even if they pick the date that the form already has.
pub view DateField(edit date: Draft<ReportDate>, on.pick, ...input) {
  <div class="field-with-buttons">
    <div>
      <label>
        "Date"
        <input type="date" value={edit @date} max={today.date} required on.input={on.pick()} .../>
      </label>
    </div>
    <div class="segmented">
      for days_ago, label in ["Today", "Yesterday"] key days_ago {
        day = ReportDate.of(today.date.plus_days(-days_ago) else continue) else continue
        <button
          type="button"
          aria-pressed={@date.value() == day}
          on.click={
            @date.set(day)
            on.pick()
          }
        >
          {label}
        </button>
      }
    </div>
  </div>
}

view PartySizeField(edit size: Draft<PartySize>) {
  fn step(change: Int) {
    if PartySize.of((@size.value() else 0) + change) is some(next) { @size.set(next) }
  }

  <div class="field-with-buttons party">
    <div><label>"Party size" <input inputmode="numeric" value={edit @size} required/></label></div>
    <button type="button" class="icon" aria-label="One fewer" on.click={step(-1)}>
      <Icon name={icons.minus}/>
    </button>
    <button type="button" class="icon" aria-label="One more" on.click={step(1)}>
      <Icon name={icons.plus}/>
    </button>
  </div>
}
