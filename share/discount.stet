// A dated discount, and what may be done to one at each stage of its life.
import time { Date }
import ./money { Price }

pub type Note = Text where it.char_count() <= 500, "Keep the note to 500 characters."
pub type ChosenStores = List<Text> where not it.is_empty(), "Choose at least one store."

// What an author asks for. Both days are part of the discount.
pub data Terms {
  price: Price,
  stores: ChosenStores,
  first_day: Date,
  last_day: Date,
  note: Note = "",
} where first_day <= last_day, "The last day can't come before the first."

// What people have decided. `cut_short` is an approved discount that was ended early, and
// has the day that it last ran.
pub type Status = waiting | approved | cut_short(Date) | declined | withdrawn

pub fn Status.is_approved(self) -> Bool { self is :approved | :cut_short(_) }

// `revision` goes up with every change.
pub data Discount { key id: Text, book_id: Text, terms: Terms, status: Status, revision: Int }

pub fn Discount.last_day(self) -> Date {
  if @status is :cut_short(day) { day } else { @terms.last_day }
}

// Where a discount stands on a given day. One is `missed` if its first day went by with no
// decision.
pub type Stage = waiting | running | scheduled | missed | declined | withdrawn | finished

pub fn Discount.stage(self, today: Date) -> Stage {
  match @status {
    :waiting => if today <= @terms.first_day { :waiting } else { :missed }
    :approved | :cut_short(_) => {
      if today < @terms.first_day {
        :scheduled
      } else if today <= @last_day() {
        :running
      } else {
        :finished
      }
    }
    :declined => :declined
    :withdrawn => :withdrawn
  }
}

// Whether it may still run. One that's finished isn't open, even while its price lingers.
pub fn Stage.is_open(self) -> Bool { self is :waiting | :scheduled | :running }

pub type Action = revise | withdraw | end_early | approve | decline

// Returns why this can't be done at this stage, or none if it can. The page asks this too, so it
// offers only what the server would allow.
pub table refusal(action: Action, stage: Stage) -> Str? {
  _          | :finished  => "That discount is over."
  :end_early | :running   => none
  :end_early | _          => "That discount isn't running."
  _          | :running   => "That discount has already begun."
  :revise    | _          => none
  _          | :withdrawn => "That discount has been withdrawn."
  :withdraw  | _          => none
  _          | :declined  => "That discount has been declined."
  :decline   | _          => none
  :approve   | :waiting   => none
  :approve   | :scheduled => "That discount has already been approved."
  :approve   | :missed    => "Its first day has passed, so it needs new dates."
}
