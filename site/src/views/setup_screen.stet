// The warehouse's equipment and areas.
import ../desk
import ../rules/forecast
import ../rules/parts { BatteryId, Duty, Part, Place }
import ../rules/warehouse { Reading, Refusal, Warehouse }
import ./attempt { attempt }
import ./backup { BackupPanel }
import ./settings_form { SettingsForm }
import ./words

pub view SetupScreen() {
  <div class="screen">
    <SettingsForm key="{desk.site.slots} {desk.site.settings}"/>
    <div class="side-by-side">
      <div class="stack"><Scanners/><Areas/></div>
      <div class="stack">
        <Batteries/>
        if not desk.is_practice { <BackupPanel/> }
      </div>
    </div>
  </div>
}

table duty_label(duty: Duty) -> Str {
  :working => "Working"
  :spare   => "Spare"
  :retired => "Retired"
}

view Scanners() {
  <section class="panel" aria-label="Scanners">
    <header><h2>"Scanners"</h2><p>"The plan supplies the working ones, in these areas."</p></header>
    <ul>
      for id, scanner in desk.site.scanners key id {
        <li>
          <NameField part={:scanner(id)}/>
          <select
            aria-label="Area of {scanner.name}"
            value={scanner.area}
            on.change={attempt(site => site.set_home(id, value))}
          >
            for number, area in desk.site.areas key number {
              <option value={number}>{area.name}</option>
            }
          </select>
          <select
            aria-label="Duty of {scanner.name}"
            value={scanner.duty}
            on.change={attempt(site => site.set_duty(id, value))}
          >
            for duty in Duty.all { <option value={duty.name}>{duty_label(duty)}</option> }
          </select>
        </li>
      }
    </ul>
    <AddForm kind={:scanner}/>
  </section>
}

view Areas() {
  <section class="panel" aria-label="Work areas">
    <header>
      <h2>"Work areas"</h2><p>"A cold one is assumed to drain until it's measured."</p>
    </header>
    <ul>
      for id, area in desk.site.areas key id {
        <li>
          <NameField part={:area(id)}/>
          <label>
            <input
              type="checkbox"
              aria-label="{area.name} is cold"
              checked={area.is_cold}
              on.change={attempt(site => site.set_cold(id, checked))}
            />
            "Cold"
          </label>
        </li>
      }
    </ul>
    <AddForm kind={:area}/>
  </section>
}

view Batteries() {
  <section class="panel" aria-label="Batteries">
    <header>
      <h2>"Batteries"</h2><p>"A retired one leaves the board, and keeps its history."</p>
    </header>
    <ul class="batteries">
      for id, battery in desk.site.batteries key id {
        <li class.retired={battery.place is :retired}>
          <NameField part={:battery(id)}/>
          if battery.place is :retired {
            <button aria-label="Restore {battery.name}" on.click={shelve(id, :waiting)}>
              "Restore"
            </button>
          } else if battery.place is :in_use(loan) {
            <span class="muted">"In {words.name(:scanner(loan.scanner))}"</span>
          } else {
            <button aria-label="Retire {battery.name}" on.click={shelve(id, :retired)}>
              "Retire"
            </button>
          }
        </li>
      }
    </ul>
    <AddForm kind={:battery}/>
  </section>
}

fn shelve(id: BatteryId, to: Place) {
  proved require to is :waiting | :retired

  now = desk.now.minute
  reading = Reading { charge: forecast.charge_now(desk.site, desk.diagnosis, id, now), at: now }

  attempt(site => site.move(id, to, reading))
}

view NameField(part: Part) {
  <input
    aria-label="Name of {words.name(part)}"
    maxlength="24"
    value={words.name(part)}
    on.change={attempt(site => site.rename(part, value))}
  />
}

type Kind = battery | scanner | area

view AddForm(kind: Kind) {
  var name = ""

  fn submit() {
    typed = @name
    if attempt(site => add(edit site, kind, typed)) { @name = "" }
  }

  <form on.submit={submit()}>
    <input
      aria-label="New {kind.name}"
      placeholder="Name of a new {kind.name}"
      maxlength="24"
      value={edit @name}
    />
    <button disabled={@name.is_blank()}>"Add {kind.name}"</button>
  </form>
}

// A new battery is taken to be empty until it's first read.
fn add(edit site: Warehouse, kind: Kind, name: Str) fails Refusal {
  match kind {
    :battery => site.add_battery(name, 0, desk.now.minute)
    :scanner => site.add_scanner(name, 0)
    :area => site.add_area(name)
  }
}
