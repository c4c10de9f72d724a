// A board that rotates a warehouse's scanner batteries, and learns what drains them.
import widgets/dialog
import widgets/tabs
import widgets/toasts
import widgets/tooltips
import ./desk
import ./practice/autopilot
import ./rules/filling
import ./rules/preview
import ./rules/recording
import ./rules/review
import ./rules/warehouse
import ./views/backup { BackupDialog, UnreadableNotice }
import ./views/board { Board }
import ./views/details { DetailsDialog }
import ./views/diagnosis_screen { DiagnosisScreen }
import ./views/handover_form { HandoverDialog }
import ./views/history_screen { HistoryScreen }
import ./views/plan_screen { PlanScreen }
import ./views/practice_bar { PracticeBar }
import ./views/screens
import ./views/setup_screen { SetupScreen }
import ./views/shift_sheet { ShiftSheetDialog }
import ./views/top_bar { TopBar }
import ./views/welcome { Welcome }

// No screen can move a battery but by a handover or a sheet that's been judged, or by retiring or
// restoring it. Previewing, reviewing and filling only move a copy's, and the autopilot only the
// practice warehouse's.
claim never uses warehouse.Warehouse.move except [
  recording.record,
  preview.Preview.new,
  review.record,
  review.Review.new,
  filling.fill,
  setup_screen.shelve,
  autopilot.work,
]

// Every warehouse is saved by `store`, which first looks for another tab's change. `switch_to` only
// saves which one is open.
claim never uses Storage.set except [desk.store, desk.switch_to]

// A backup never replaces a warehouse that has been set up, unless the question's button agrees.
claim before backup.replace_with(_) {
  backup.has_a_warehouse() returned false or backup.agree() returned some(_)
}

claim never uses Files.read_text except [backup.restore]
claim never uses backup.agree except [backup.BackupDialog]

view Page() {
  live is_set_up = desk.site.is_set_up()

  <TopBar has_screens={@is_set_up}/>
  if desk.is_practice { <PracticeBar/> }
  <main class="stack">
    if desk.is_unreadable { <UnreadableNotice/> }
    if @is_set_up { <CurrentScreen key={desk.mode}/> } else { <Welcome/> }
  </main>
  <HandoverDialog/>
  <ShiftSheetDialog/>
  <DetailsDialog/>
  <BackupDialog/>
  <dialog.ConfirmDialog/>
  <toasts.ToastList/>
  <tooltips.Tooltips/>
}

view CurrentScreen() {
  <tabs.Panel id="screens">
    match screens.shown {
      :board => <Board/>
      :plan => <PlanScreen/>
      :diagnosis => <DiagnosisScreen/>
      :history => <HistoryScreen/>
      :setup => <SetupScreen/>
    }
  </tabs.Panel>
}
