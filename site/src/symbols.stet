// The picture for each of an obstacle's symbols.
import icons { Icon }
import ../../share/obstacle { Symbol }

pub view SymbolIcon(symbol: Symbol) { <Icon name={drawing(symbol)}/> }

// An obstacle's picture in a tinted square, to begin a row or a tile.
pub view SymbolBadge(symbol: Symbol) { <span class="symbol"><SymbolIcon symbol={symbol}/></span> }

table drawing(symbol: Symbol) -> icons.Drawing {
  :barrier    => icons.construction
  :paw        => icons.paw_print
  :clock      => icons.clock
  :wheelchair => icons.accessibility
  :heart      => icons.heart_crack
  :id_card    => icons.id_card
  :bottle     => icons.wine_off
  :luggage    => icons.luggage
  :child      => icons.baby
  :bus        => icons.bus
  :pill       => icons.pill
  :speech     => icons.languages
  :shield     => icons.shield_alert
  :bed        => icons.bed
  :money      => icons.banknote
  :person     => icons.user_x
}
