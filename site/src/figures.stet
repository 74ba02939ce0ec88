// How totals are worded and drawn. Every count on a screen goes through `attempts` or sits under a
// heading that says "attempts", since one person may be in many reports.

pub fn attempts(count: Int) -> Text { "{count.with_commas()} {attempt_noun(count)}" }

pub fn attempt_noun(count: Int) -> Str {
  if count == 1 { "attempt" } else { "attempts" }
}

// A share is never rounded to none or to all.
pub fn share_of(part: Int, whole: Int) -> Text {
  if part <= 0 or whole <= 0 { return "0%" }
  percent = (part * 200 + whole) / (whole * 2)
  if percent == 0 { return "under 1%" }
  if percent == 100 and part < whole { "over 99%" } else { "{percent}%" }
}

expect share_of(0, 0) == "0%" and share_of(2, 3) == "67%" and share_of(3, 3) == "100%"
expect share_of(1, 500) == "under 1%" and share_of(499, 500) == "over 99%"

// Each tone means the same on every screen. `alone` is for attempts that had one obstacle,
// `together` for those that had several, and `blocked` for those that a change wouldn't resolve.
pub type Tone = alone | together | blocked | rest | plain

pub data Part { tone: Tone, count: Int }

// A bar's figures are always written beside it, so screen readers skip it.
pub view Bar(parts: List<Part>, scale: Int) {
  <div class="bar" aria-hidden="true">
    for part in parts if part.count > 0 key part.tone {
      <span class="tone-{part.tone.name}" style.width="{length(part.count, scale)}%"></span>
    }
  </div>
}

// A count as a percentage of the chart's scale.
pub fn length(count: Int, scale: Int) -> F64 {
  (F64(count) * 1000.0 / F64(max(scale, 1))).round() / 10.0
}

pub view Key(tone: Tone, label: Str) {
  <span class="key"><span class="swatch tone-{tone.name}"></span>{label}</span>
}
