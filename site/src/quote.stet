// What an outing costs one district, beside what going alone would.
import icons { Icon }
import ../../share/outing { Charge }

// A charge is for ticks that aren't saved, or for days in an open outing, or in a closed one.
pub table ChargeState | travel_label: Str          | total_label: Str {
  unsaved             | "Share of travel, for now" | "Would be charged"
  reserved            | "Share of travel, for now" | "Charged"
  fixed               | "Share of travel"          | "Charged"
}

pub view ChargeLines(charge: Charge, state: ChargeState) {
  <dl class="charge-lines">
    <div><dt>"Work"</dt><dd>{charge.work.with_unit()}</dd></div>
    <div><dt>{state.travel_label}</dt><dd>{charge.travel.with_unit()}</dd></div>
    <div class="total"><dt>{state.total_label}</dt><dd>{charge.total().with_unit()}</dd></div>
    <div class="muted"><dt>"Going alone"</dt><dd>{charge.total_alone().with_unit()}</dd></div>
  </dl>
  if charge.saved > 0 {
    <p class="alert success saving">
      <Icon name={icons.handshake}/>"Sharing saves {charge.saved.with_unit()}"
    </p>
  }
}
