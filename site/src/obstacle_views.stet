// The ways that the screens show obstacles: as a tile to tick, and as a row of chips.
import ../../share/obstacle
import ../../share/obstacle { Obstacle }
import ./symbols { SymbolBadge, SymbolIcon }

// `children` is its checkbox, and `note` goes under its name.
pub view ObstacleTile(shown: Obstacle, note: Str, children: view()) {
  <label class="tile">
    <SymbolBadge symbol={shown.wording.symbol}/>
    <span class="words">
      <b>{shown.wording.name}</b>
      if shown.is_retired { <span class="badge">"Retired"</span> }
      <small>{note}</small>
    </span>
    children()
  </label>
}

// `is_advice` says that these are changes to make, and not what an attempt met. A retired one is
// then marked, since it may no longer apply.
pub view ObstacleChips(ids: List<Int>, obstacles: List<Obstacle>, is_advice: Bool = false) {
  <span class="chips">
    for i, shown in obstacle.with_ids(obstacles, ids) {
      if i > 0 { <span class="plus">" + "</span> }
      <span class="obstacle-chip">
        <SymbolIcon symbol={shown.wording.symbol}/>{shown.wording.name}
        if is_advice and shown.is_retired { " " <span class="badge">"Retired"</span> }
      </span>
    }
  </span>
}
