// Saving the warehouse to a file, and opening one.
import browser
import icons { Icon }
import json
import uploads
import widgets/dialog
import widgets/toasts
import ../desk
import ../rules/warehouse { Warehouse }
import ./attempt { attempt }

// A backup that's waiting for an answer, and the revision of the warehouse that it would replace.
data Offer { backup: Warehouse, basis: Int }

var offer: Offer? = none

pub view BackupPanel() {
  <section class="panel" aria-label="Backup">
    <header><h2>"Backup"</h2><p>"The warehouse is kept only in this browser."</p></header>
    <div class="row">
      <button on.click={download()}>
        <Icon name={icons.download}/>"Download a backup"
      </button>
      <OpenBackup/>
    </div>
  </section>
}

fn download() {
  Files.download(File([json.encode(desk.site)], "battery-rotation.json"))
}

pub view OpenBackup() {
  <uploads.FileButton
    accept=".json,application/json"
    multiple={false}
    on.files={for file in value { restore(file) }}
  >
    <Icon name={icons.upload}/>"Open a backup"
  </uploads.FileButton>
}

action restore(file: File) {
  queue if running

  revision = desk.revision
  text = await Files.read_text(file) else ""

  // The person may have gone to the other warehouse while the file was being read.
  if desk.revision != revision { return }

  // Any JSON object would read as an empty warehouse, so a backup has to have been set up.
  if json.try_decode<Warehouse>(text) is some(opened) and opened.is_set_up() {
    if has_a_warehouse() {
      @offer = Offer { backup: opened, basis: revision }
    } else {
      replace_with(opened)
    }
  } else {
    toasts.show("That file isn't a backup of this board, or it's damaged.", kind: :error)
  }
}

fn has_a_warehouse() -> Bool { desk.site.is_set_up() }

// Closes the question, and returns the backup that it was about.
fn agree() -> Warehouse? { (try @offer.take()).backup }

fn replace_with(backup: Warehouse) {
  if not attempt(site => site = backup) { return }
  toasts.show("The backup is open. Undo brings back what was here.", kind: :success)
}

// If another tab changes the warehouse, the question closes, since its figures may no longer be so.
pub view BackupDialog() {
  if @offer is some(offered) and offered.basis == desk.revision {
    <dialog.AlertDialog class="backup" aria-label="Replace the warehouse?" on.close={@offer = none}>
      <div class="stack">
        <h2>"Replace the warehouse?"</h2>
        <p>"The one that's open has {contents(desk.site)}."</p>
        <p>"The backup has {contents(offered.backup)}."</p>
        <p class="muted">"Undo can bring the open one back, but not after a reload."</p>
        <div class="row">
          <button on.click={download()}>
            <Icon name={icons.download}/>"Download the open one"
          </button>
          <button class="end" autofocus on.click={@offer = none}>"Cancel"</button>
          <button class="danger" on.click={replace_with(agree() else return)}>"Replace it"</button>
        </div>
      </div>
    </dialog.AlertDialog>
  }
}

fn contents(site: Warehouse) -> Text {
  batteries = site.batteries.size.with_noun("battery", "batteries")
  scanners = site.scanners.size.with_noun("scanner", "scanners")
  "{batteries}, {scanners} and {site.runs.size.with_noun("run", "runs")}"
}

pub view UnreadableNotice() {
  <div class="alert danger row" role="alert">
    <p>"What was saved in this browser couldn't be read, so it isn't shown."</p>
    <button class="small" on.click={download_unreadable()}>
      <Icon name={icons.download}/>"Download what was saved"
    </button>
  </div>
}

fn download_unreadable() {
  if desk.unreadable_text() is some(text) {
    Files.download(File([text], "battery-rotation-unreadable.txt"))
  } else {
    toasts.show("That's no longer in this browser.", kind: :error)
  }
}
