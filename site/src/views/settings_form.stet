// The shifts and the chargers.
import time
import widgets/toasts
import ../desk
import ../rules/rota { Rota, ShiftHours, ShiftsADay }
import ../rules/warehouse { ChargeMinutes, Reserve, Settings, Slots }
import ./attempt { attempt }
import ./words

// Give this a key, so that it starts over when what's saved changes.
pub view SettingsForm() {
  var first_start: time.TimeOfDay? = words.as_time(desk.site.settings.rota.first_start)
  var hours: ShiftHours? = desk.site.settings.rota.hours
  var per_day: ShiftsADay? = desk.site.settings.rota.per_day
  var slots: Slots? = desk.site.slots
  var charge_minutes: ChargeMinutes? = desk.site.settings.charge_minutes
  var reserve: Reserve? = desk.site.settings.reserve

  live is_too_long = (@hours else 0) * (@per_day else 0) > 24

  fn entered() -> Settings? {
    if @is_too_long { return none }
    rota = Rota {
      first_start: words.from_time(try @first_start),
      hours: try @hours,
      per_day: try @per_day,
    }

    Settings { rota, charge_minutes: try @charge_minutes, reserve: try @reserve }
  }

  fn save() {
    (some(settings), some(slot_count)) = (entered(), @slots) else return
    is_saved = attempt(site => {
      site.set_slots(slot_count)
      site.settings = settings
    })

    if is_saved { toasts.show("Saved.", kind: :success) }
  }

  <form class="panel settings" on.submit={save()}>
    <header><h2>"Shifts and chargers"</h2></header>
    <div class="fields">
      <label>"First shift starts" <input type="time" required value={edit @first_start}/></label>
      <label>"Hours in a shift" <input inputmode="numeric" required value={edit @hours}/></label>
      <label>"Shifts a day" <input inputmode="numeric" required value={edit @per_day}/></label>
      <label>"Charger slots" <input inputmode="numeric" required value={edit @slots}/></label>
      <label>
        "Full charge (min)" <input inputmode="numeric" required value={edit @charge_minutes}/>
      </label>
      <label>"Swap before (%)" <input inputmode="numeric" required value={edit @reserve}/></label>
      <button class="primary" disabled={@is_too_long}>"Save"</button>
    </div>
    if @is_too_long {
      <p class="alert danger" role="alert">"Those shifts add up to more than a day."</p>
    }
  </form>
}
