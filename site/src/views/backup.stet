// Saving the warehouse to a file, and opening one.
import browser
import icons { Icon }
import json
import uploads
import widgets/toasts
import ../desk
import ../rules/warehouse { Warehouse }
import ./attempt { attempt }

pub view BackupPanel() {
  <section class="panel" aria-label="Backup">
    <header><h2>"Backup"</h2><p>"The warehouse is kept only in this browser."</p></header>
    <div class="row">
      <button on.click={Files.download(File([json.encode(desk.site)], "battery-rotation.json"))}>
        <Icon name={icons.download}/>"Download a backup"
      </button>
      <OpenBackup/>
    </div>
  </section>
}

pub view OpenBackup() {
  <uploads.FileButton
    accept=".json,application/json"
    multiple={false}
    on.files={for file in value { restore(file) }}
  >
    <Icon name={icons.upload}/>"Open a backup"
  </uploads.FileButton>
}

action restore(file: File) {
  queue if running

  revision = desk.revision
  text = await Files.read_text(file) else ""

  // The person may have gone to the other warehouse while the file was being read.
  if desk.revision != revision { return }

  // Any JSON object would read as an empty warehouse, so a backup has to have an area in it.
  if json.try_decode<Warehouse>(text) is some(opened) and not opened.areas.is_empty() {
    if not attempt(site => site = opened) { return }
    toasts.show("The backup is open. Undo brings back what was here.", kind: :success)
  } else {
    toasts.show("That file isn't a backup of this board, or it's damaged.", kind: :error)
  }
}
