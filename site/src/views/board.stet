// The board: a column of cards for each place that a battery can be.
import icons { Icon }
import ../desk
import ../rules/columns { Column }
import ./card { Card }
import ./words

pub view Board() {
  <div class="board">
    <div class="lane"><Stack column={:charging}/><Stack column={:waiting}/></div>
    <div class="lane"><Stack column={:ready}/></div>
    <div class="lane"><Stack column={:in_use}/></div>
    <div class="lane"><Stack column={:suspect}/></div>
  </div>
}

view Stack(column: Column) {
  live ids = columns.cards_in(desk.site, column)

  <section class="stack-{column.name}" aria-label={words.column_word(column)}>
    <h2>
      <Icon name={icon(column)}/>
      if column == :waiting { "Waiting for a slot" } else { {words.column_word(column)} }
      <span class="count">
        if column == :charging { "{@ids.size} of {desk.site.slots}" } else { "{@ids.size}" }
      </span>
    </h2>
    <ul>
      for id in @ids { <li><Card id={id}/></li> }
    </ul>
    if @ids.is_empty() { <p class="hint">{when_empty(column)}</p> }
  </section>
}

table icon(column: Column) -> icons.Drawing {
  :charging => icons.plug_zap
  :waiting  => icons.hourglass
  :ready    => icons.battery_full
  :in_use   => icons.scan_barcode
  :suspect  => icons.battery_warning
}

table when_empty(column: Column) -> Str {
  :charging => "The chargers are empty."
  :waiting  => "Nothing is waiting."
  :ready    => "No battery is ready."
  :in_use   => "No scanner is out."
  :suspect  => "Put a battery here to keep it out of the plan."
}
