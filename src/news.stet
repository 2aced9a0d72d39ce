// The crews' table as it was last read, and the news that it has changed.
//
// Each change of field.csv is told once, on the first occasion that has room for it. An m with
// nothing to list isn't an occasion, and the table that it read is dropped.
import ./field { Field }

const changed = "field.csv has changed."
const changed_with_advice = "{changed} Press s to write the list from it."

// Why field.csv was read again, and what's said if it has changed. There's no advice where the list
// has just been written, or where it would undo the changes in the box.
pub table Occasion | news: Str? {
  save             | changed
  list_of_others   | changed
  list_of_jobs     | changed_with_advice
  renaming         | changed_with_advice
  refused_renaming | none
}

pub type FieldWatch {
  // What field.csv held when it was last read.
  pub readonly latest: Frozen<Field>,
  // What it held at the start, or when the planner was last told that it had changed.
  told: Frozen<Field>,
}

pub fn FieldWatch.new(field: Frozen<Field>) -> FieldWatch {
  FieldWatch { latest: field, told: field }
}

// Keeps the table that has just been read, and returns any news, which the caller has to show.
pub fn FieldWatch.update(edit self, take field: Field, occasion: Occasion) -> Text? {
  // An unchanged file goes on sharing its memory with the base.
  if field.text != @latest.text { @latest = Frozen.of(field) }

  news = try occasion.news
  told = replace(edit @told, @latest)
  if @latest.value.has_same_rows(told.value) { none } else { news }
}
