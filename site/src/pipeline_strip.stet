// The pipeline as a straight line, with each gate at its milepost.
import ../../src/register { ListedGate }
import ./status { headline, tone }

// `gates` are in order of their mileposts.
pub view PipelineStrip(gates: [ListedGate]) {
  first = gates.first() else return
  last = gates.last() else return
  length = F64(max(1, last.milepost.units - first.milepost.units))

  <div class="strip" role="group" aria-label="The pipeline">
    <div class="pipe">
      for gate in gates {
        percent = F64(gate.milepost.units - first.milepost.units) * 100.0 / length

        // The table has the same links, so the keyboard needn't stop at each of these.
        <a
          class="marker {tone(gate.reasons.first())}"
          href="/gates/{gate.id}"
          style.left="{percent.round_to(1)}%"
          tabindex="-1"
          aria-label="{gate.name}, mile {gate.milepost}: {headline(gate)}"
          data-tip="{gate.name}, mile {gate.milepost}: {headline(gate)}"
        ></a>
      }
    </div>
    <div class="row muted">
      <small>"Mile {first.milepost}"</small><small class="end">"Mile {last.milepost}"</small>
    </div>
  </div>
}
