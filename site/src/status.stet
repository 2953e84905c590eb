// How a gate's condition is shown in a list.
import locale
import ../../share/reasons { Reason }
import ../../src/register { ListedGate }

pub table tone(reason: Reason?) -> Literal {
  some(:locked_out) or some(:standing_open) => "danger"
  some(_)                                   => "warning"
  none                                      => "success"
}

// The gate's most urgent reason for a visit, if it has one.
pub fn headline(gate: ListedGate) -> Text {
  if gate.is_retired { "Retired" } else { gate.reasons.first()?.label else "In order" }
}

const put_off_label = "Put off"

// One for each of the gate's badges.
pub fn conditions(gate: ListedGate) -> List<Text> {
  if gate.reasons.is_empty() { return [headline(gate)] }
  var labels = gate.reasons.map(it => Text(it.label))
  if gate.is_put_off { labels.push(put_off_label) }
  labels
}

pub view StatusBadges(gate: ListedGate) {
  <span class="badges">
    for reason in gate.reasons {
      <span class="badge {tone(reason)}">
        if reason is :locked_out {
          "Locks out {locale.list(gate.locked_out)}"
        } else {
          {reason.label}
        }
      </span>
    }
    if gate.reasons.is_empty() {
      <span class="badge" class.success={not gate.is_retired}>{headline(gate)}</span>
    }
    if gate.is_put_off { <span class="badge">{put_off_label}</span> }
  </span>
}
