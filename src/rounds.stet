// What a guard does: walking the rows, and handing in the numbers that they saw.
import calls { Edit }
import time { Date }
import server/backend { Tx, User }
import ../share/trailer_number { TrailerNumber }
import ./night_list { NightList }
import ./state { State }

pub type TypedNumbers = Text where it.size <= 50_000, "That's too long for one night's list."
pub type Remark = Text where it.char_count() <= 500, "Keep the note to 500 characters."

// What a guard fills in. An empty list ends every stay, so it has to be meant.
pub data Sheet { numbers: TypedNumbers = "", is_yard_empty: Bool = false, remark: Remark = "" }

// A saved list, as its guard would fill it in again.
fn sheet_of(saved: NightList?) -> Sheet {
  list = saved else return Sheet {}
  Sheet {
    numbers: TypedNumbers.of(list.numbers.join("\n"))
      else panic("it's no longer than it was typed"),
    is_yard_empty: list.numbers.is_empty(),
    remark: list.history.last_where(step => step.status == :waiting)?.note else "",
  }
}

fn Sheet.read(self) -> List<TrailerNumber> {
  reading = trailer_number.read_all(@numbers)
  if reading.unreadable.first() is some(line) {
    fail calls.invalid("“{line}” isn't a trailer number. Each has 2 to 12 letters and digits.")
  }

  if reading.numbers.is_empty() and not @is_yard_empty {
    fail calls.invalid("Enter the numbers that you saw, or tick that the yard was empty.")
  }

  reading.numbers
}

// Hands in a new list, or a corrected one in place of one that hasn't been accepted.
export mutation hand_in(
  user: User,
  edit db: State,
  edit tx: Tx,
  night: Date,
  change: Edit<Sheet>,
) -> Sheet {
  saved = db.own_list(user, night)
  if saved is none and night > db.clock.latest_night(tx.now) {
    fail calls.invalid("That night hasn't begun. Its list can be handed in from 6 pm.")
  }

  if saved?.status == :accepted {
    fail calls.invalid("That list has been accepted. To change it, ask the manager to return it.")
  }

  sheet = change.over(sheet_of(saved))
  var list = saved else NightList {}
  list.numbers = sheet.read()
  list.mark(:waiting, user.id, tx.now, note: sheet.remark)
  db.put_list(night, user.id, list)
  sheet_of(list)
}
