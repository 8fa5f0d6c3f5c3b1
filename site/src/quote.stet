// What an outing costs one district, beside what going alone would.
import icons { Icon }
import ../../share/outing { Charge }

pub view ChargeLines(charge: Charge, is_fixed: Bool, is_saved: Bool = true) {
  <dl class="charge-lines">
    <div><dt>"Work"</dt><dd>{charge.work.with_unit()}</dd></div>
    <div>
      <dt>
        if is_fixed { "Share of travel" } else { "Share of travel, for now" }
      </dt>
      <dd>{charge.travel.with_unit()}</dd>
    </div>
    <div class="total">
      <dt>
        if is_saved { "Charged" } else { "Would be charged" }
      </dt>
      <dd>{charge.total().with_unit()}</dd>
    </div>
    <div class="muted"><dt>"Going alone"</dt><dd>{charge.total_alone().with_unit()}</dd></div>
  </dl>
  if charge.saved > 0 {
    <p class="alert success saving">
      <Icon name={icons.handshake}/>"Sharing saves {charge.saved.with_unit()}"
    </p>
  }
}
