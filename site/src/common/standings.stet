// The words and the color for each way that a supply can stand.
import ../../../src/sheet { Standing }

pub view StandingBadge(standing: Standing) {
  <span class="badge {tone(standing)}">{label(standing)}</span>
}

table label(standing: Standing) -> Str {
  :short            => "Needs a flight"
  :relies_on_flight => "Relies on a flight"
  :awaiting_ship    => "Awaiting the ship"
  :essentials_only  => "Essentials only"
  :rationed         => "Rationed"
  :plenty           => "Enough"
  :unplanned        => "Not planned"
}

pub table tone(standing: Standing) -> Literal {
  :short            => "danger"
  :relies_on_flight => "warning"
  :awaiting_ship    => "warning"
  :essentials_only  => "warning"
  :rationed         => "primary"
  :plenty           => "success"
  :unplanned        => "muted"
}
