// The board: a column of cards for each place that a battery can be.
import icons { Icon }
import extra/sortable
import ../desk
import ../rules/columns { Column }
import ../rules/parts { BatteryId }
import ./card { Card }
import ./chore_list { ChoreList }
import ./handover_form
import ./shift_sheet
import ./summary { Summary }
import ./words

live lists = Column.all.map(column => columns.cards_in(desk.site, column))

// A drop only opens the form. The card stays where it was until the handover is recorded.
live cards = sortable.board(@lists, id => id, id => words.name(:battery(id)), on.move: drop(value))

fn drop(move: sortable.Move<BatteryId>) {
  if move.to.list != move.from.list { handover_form.open(move.id, Column.all[move.to.list]) }
}

pub view Board() {
  <div class="board-screen">
    <div class="sidebar">
      <div>
        <button class="shift-change" on.click={shift_sheet.open()}>
          <Icon name={icons.clipboard_list}/>"Shift change"
        </button>
        <ChoreList/>
      </div>
      <Summary/>
    </div>
    <div class="board">
      <div class="lane"><Stack column={:charging}/><Stack column={:waiting}/></div>
      <div class="lane"><Stack column={:ready}/></div>
      <div class="lane"><Stack column={:in_use}/></div>
      <div class="lane"><Stack column={:suspect}/></div>
    </div>
  </div>
}

view Stack(column: Column) {
  live count = @lists[Int(column)].size
  live title = if column == :waiting { "Waiting for a slot" } else { words.column_word(column) }

  <section class="stack-{column.name}">
    <h2>
      <Icon name={icon(column)}/>
      {@title}
      <span class="count">
        if column == :charging { "{@count} of {desk.site.slots}" } else { "{@count}" }
      </span>
    </h2>
    if @count == 0 { <p class="hint">{when_empty(column)}</p> }
    <sortable.Column board={@cards} index={Int(column)} label={@title}>
      view row(id) { <Card id={id}/> }
    </sortable.Column>
  </section>
}

table icon(column: Column) -> icons.Drawing {
  :charging => icons.plug_zap
  :waiting  => icons.hourglass
  :ready    => icons.battery_full
  :in_use   => icons.scan_barcode
  :suspect  => icons.battery_warning
}

table when_empty(column: Column) -> Str {
  :charging => "The chargers are empty."
  :waiting  => "Nothing is waiting."
  :ready    => "No battery is ready."
  :in_use   => "No scanner is out."
  :suspect  => "Put a battery here to keep it out of the plan."
}
