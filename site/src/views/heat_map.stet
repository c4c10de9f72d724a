// Every battery against every scanner, shaded by how fast they drain together.
import ../desk
import ../rules/comparisons { Pairing }
import ../rules/parts { BatteryId, Part, ScannerId }
import ./details { PartName }
import ./words

// A square takes the next shade at each of these multiples of the usual drain.
const shade_steps = [1.15, 1.35, 1.6, 2.0]

pub view HeatMap() {
  live pairings = comparisons.pairings(desk.diagnosis)
  live batteries =
    Set.of(@pairings.keys().map(pair => pair.0).filter(id => is_kept(:battery(id)))).keys().sorted()
  live scanners =
    Set.of(@pairings.keys().map(pair => pair.1).filter(id => is_kept(:scanner(id)))).keys().sorted()
  live usual = desk.diagnosis.model.usual_drain()

  <section class="panel" aria-label="Drain by battery and scanner">
    <header>
      <h2>
        "Drain by battery and scanner "
        <small>"in % an hour, where {@usual.to_fixed(1)} is usual"</small>
      </h2>
      <p>"A hot column points to a battery, and a hot row to a scanner or its area."</p>
    </header>
    <div class="scroller" tabindex="0" role="group" aria-label="Heat map">
      <table>
        <thead>
          <tr>
            <td></td>
            for battery in @batteries { <th scope="col"><PartName part={:battery(battery)}/></th> }
          </tr>
        </thead>
        <tbody>
          for scanner in @scanners {
            <tr>
              <th scope="row"><PartName part={:scanner(scanner)}/></th>
              for battery in @batteries {
                <Square
                  battery={battery}
                  scanner={scanner}
                  pairing={@pairings.get((battery, scanner))}
                  usual={@usual}
                />
              }
            </tr>
          }
        </tbody>
      </table>
    </div>
    <p class="muted small-print">
      "The extra drain of a draining area has been taken out. A hot square that is alone in its row and column could be either part."
    </p>
  </section>
}

fn is_kept(part: Part) -> Bool { not desk.site.is_retired(part) }

view Square(battery: BatteryId, scanner: ScannerId, pairing: Pairing?, usual: F64) {
  if pairing is some(met) {
    <td
      class="shade-{shade_steps.count(step => met.drain >= step * usual)}"
      data-tip="{words.name(:battery(battery))} in {words.name(:scanner(scanner))}: {words.rate(met.drain)} over {met.runs.with_noun("run", "runs")}"
    >
      {met.drain.to_fixed(0)}
    </td>
  } else {
    <td></td>
  }
}
