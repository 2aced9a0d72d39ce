// Which cell is selected, and which phases are in view.
part of app

import ./caseless { Caseless }

// Stays put at either end of the row.
pub fn App.move_column(edit self, step: Int) {
  if Column.all.get(Int(@column) + step) is some(column) { @column = column }
}

pub fn App.has_selection(self) -> Bool { @row < @plan().size() }

// The row may have been the last, and be gone.
fn App.select_near(edit self, row: Row) { @row = max(min(row, @plan().size() - 1), 0) }

// These two go around the phases in which something operates, by way of all phases.
pub fn App.next_phase(edit self) {
  @phase = @counts().first_where(((phase, _)) => phase > (@phase else Int(0)))?.0
}

pub fn App.previous_phase(edit self) {
  @phase =
    @counts().last_where(((phase, _)) => if @phase is some(now) { phase < now } else { true })?.0
}

// The phases in view in which the antenna has a part in a clash.
pub fn App.troubled_phases(self, row: Row) -> List<Phase> {
  require row < @plan().size()
  claim every phase: Phase {
    result.has(phase)
      == ((@phase is none or @phase == phase)
        and any clash: Clash { involves(clash, row) and is_clash(@plan(), clash, phase) })
  }

  clashes.phases_with_clashes(@plan(), row).filter(phase => @is_in_view(phase))
}

pub fn App.is_in_view(self, phase: Phase) -> Bool { @phase is none or @phase == phase }

pub fn App.next_clash(edit self) {
  if @next_row_where(row => not @troubled_phases(row).is_empty()) is some(row) {
    @row = row
  } else {
    @notice = messages.no_clash(@phase)
  }
}

// Finds the antenna with that name, or else the next one whose name contains the text.
fn App.search(self, typed: Str) -> Row {
  wanted = Caseless(typed.trim())
  @plan().find(typed.trim())
    else @next_row_where(row => Caseless(@plan().antennas[row].name).contains(wanted))
    else fail messages.not_found(typed.trim())
}

// Looks below the selected row, and then from the top.
fn App.next_row_where(self, is_wanted: fn(Row) -> Bool) -> Row? {
  size = @plan().size()
  for step in 1..=size {
    row = (@row + step) % size
    if is_wanted(row) { return row }
  }

  none
}
