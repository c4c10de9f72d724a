// What's shown in place of the board until the person's own warehouse has been set up.
import ../desk
import ../rules/starter { Count }
import ../rules/warehouse { Slots }
import ./attempt { attempt }
import ./backup { OpenBackup }

pub view Welcome() {
  var batteries: Count? = 12
  var scanners: Count? = 5
  var slots: Slots? = 4

  fn create() {
    (some(battery_count), some(scanner_count), some(slot_count)) =
      (@batteries, @scanners, @slots) else return
    now = desk.now.minute
    attempt(site => site = starter.numbered(battery_count, scanner_count, slot_count, now))
  }

  <form class="panel welcome" on.submit={create()}>
    <h2>"Set up your warehouse"</h2>
    <p class="muted">
      "Say what you have, and you'll get a numbered card for each battery, starting full. You can change the names, the work areas and the shifts under Setup. It's all kept in this browser."
    </p>
    <div class="fields">
      <label>"Batteries" <input inputmode="numeric" required value={edit @batteries}/></label>
      <label>"Scanners" <input inputmode="numeric" required value={edit @scanners}/></label>
      <label>"Charger slots" <input inputmode="numeric" required value={edit @slots}/></label>
    </div>
    <footer><OpenBackup/><button class="primary">"Create the board"</button></footer>
  </form>
}
