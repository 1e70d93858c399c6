// The rules that every change has to follow, whichever mutation makes it. If one is broken, nothing
// is saved. Each `proved require` has `stet prove` show that no mutation can break its rule.
part of state

pub State is saved_state.Stored {
  keeps_members = true
  keeps_jobs = true
  staff_role = Role.manager.rank()  // The lowest rank for an export that takes `Staff`.

  fn rules(before: State, after: State, edit tx: saved_state.Tx) {
    // A new table won't compile until it's listed here.
    State {
      names,
      lists,
      carriers,
      employers,
      assignments,
      closings,
      inviters,
      owners,
      opening_price,
      prices,
      clock,
    } = after

    role = roles.with_rank(tx.role)
    is_manager = tx.role >= Role.manager.rank()

    only_own_name = names.all_changes(before.names, (member_id, _, _) => member_id == tx.user_id)
    tx.guard_rule("only a manager can set someone else's name", only_own_name or is_manager)

    // A change to an account touches no row, so this looks at them all.
    inviters_are_managers = inviters.all().values().all(id => {
      tx.members.get(id) is some(member)
        and member.role == Role.manager.rank()
        and not member.disabled
    })

    tx.guard_rule("an invitation is from an enabled manager", inviters_are_managers)

    steps_are_allowed = lists.all_changes(before.lists, (key, old_row, new_row) => {
      row = new_row else return false
      list = row.read(private_rows.read_as(key.1)) else return false
      earlier = if old_row is some(saved) {
        saved.read(private_rows.read_as(saved.owner))
      } else {
        none
      }

      if is_manager and before.is_ruling(key.0, earlier, list, tx.user_id) { return true }
      may_move(earlier?.status, list.status, role, is_author: key.1 == tx.user_id)
        and keeps_the_record(earlier else NightList {}, list, tx.user_id)
    })

    kept_steps =
      tx.keeps_rule("a list only takes allowed steps, and records them", steps_are_allowed)
    proved require kept_steps

    nights_have_begun = lists.all_changes(before.lists, (key, old_row, _) => {
      old_row is not none or key.0 <= clock.latest_night(tx.now)
    })

    kept_nights = tx.keeps_rule("a list is for a night that has begun", nights_have_begun)
    proved require kept_nights

    // Whatever happens to a list, a stay that comes back has the carrier that it had.
    records_are_apart = lists.all_changes(before.lists, (_, _, _) => false)
      or assignments.all_changes(before.assignments, (_, _, _) => false)
    kept_records = tx.keeps_rule("no record changes along with a list", records_are_apart)
    proved require kept_records

    // So a number's records can be carried over just once, by the first start.
    only_removed = owners.all_changes(before.owners, (_, _, new_row) => new_row is none)
    kept_owners = tx.keeps_rule("no number is given a carrier for all time", only_removed)
    proved require kept_owners

    only_added = closings.all_changes(before.closings, (_, old_row, _) => old_row is none)
    kept_closings = tx.keeps_rule("a closed month is never changed or reopened", only_added)
    proved require kept_closings

    in_order =
      closings.all_changes(before.closings, (month, _, _) => before.next_to_close() == month)
    kept_order = tx.keeps_rule("months close in order", in_order)
    proved require kept_order

    office_is_unchanged = carriers.all_changes(before.carriers, (_, _, _) => false)
      and employers.all_changes(before.employers, (_, _, _) => false)
      and assignments.all_changes(
        before.assignments,
        (number, _, _) => before.owners.has(number) and not owners.has(number),
      )
      and closings.all_changes(before.closings, (_, _, _) => false)
      and inviters.all_changes(before.inviters, (_, _, _) => false)
      and prices.all_changes(before.prices, (_, _, _) => false)
      and opening_price == before.opening_price
      and clock == before.clock
    kept_office =
      tx.keeps_rule("only a manager changes the yard's records", is_manager or office_is_unchanged)
    proved require kept_office

    only_unbilled = prices.all_changes(
      before.prices,
      (night, _, _) => before.may_reprice_from(night),
    ) and (opening_price == before.opening_price or before.may_set_opening_price())
    kept_prices = tx.keeps_rule("a billed or closed night isn't repriced", only_unbilled)
    proved require kept_prices

    // harms.stet has these. They're only proved, which leaves out the tests that break a rule on
    // purpose.
    if not tx.skips_proof {
      proof billed_prices_stay(before, after)
      proved require charges_the_same(before, after)
      proved require keeps_the_evidence(before, after, tx.user_id)
      proof same_lists_bill_the_same(before, after)
      proved require is_manager or bills_the_same(before, after)
      proof closed_months_stay(before, after)
      proved require keeps_closed_months(before, after)
      proved require if before.has_sound_books() { after.has_sound_books() }
    }
  }

  fn invariants(before: State, after: State, edit checks: saved_state.Checks) {
    State { carriers, employers, assignments, closings, owners, .. } = after
    carriers_exist = carriers.all_changes(before.carriers, (_, _, name) => name is not none)
      and employers.all_new_values(before.employers, id => id, id => carriers.has(id))
      and owners.all_new_values(before.owners, id => id, id => carriers.has(id))
      and assignments.all_changes(before.assignments, (_, old_row, new_row) => {
        (new_row else []).all(
          it => it.carrier_id is not some(id) or carriers.has(id) or (old_row else []).has(it)
        )
      })

    kept_carriers = checks.keeps_rule("a carrier that's referred to exists", carriers_exist)
    proved require kept_carriers
    proved require if before.has_every_owner() and checks.have_passed() { after.has_every_owner() }

    payers_exist = closings.all_changes(before.closings, (_, _, new_row) => {
      new_row is not some(closing)
        or closing.bill.lines.all(line => line.carrier_id is not some(id) or carriers.has(id))
    })

    checks.guard_rule("a closed line's carrier exists", payers_exist)
    proved require if before.has_every_owner()
        and before.has_every_payer()
        and checks.have_passed() {
      after.has_every_payer()
    }
  }
}

pub proof fn a_new_yard_is_valid() {
  claim State {}.has_every_owner() and State {}.has_every_payer() and State {}.has_sound_books()
}

// Who may give a list which status. `from` is none for a new list.
table may_move(from: Status?, to: Status, role: Role, is_author: Bool) -> Bool {
  some(:accepted)                   | :waiting   | _        | _     => false
  _                                 | :waiting   | :guard   | true  => true
  some(:waiting) or some(:returned) | :withdrawn | :guard   | true  => true
  some(:waiting)                    | :accepted  | :manager | false => true
  some(:waiting) or some(:accepted) | :returned  | :manager | _     => true
  _                                 | _          | _        | _     => false
}

// Numbers only change as a list is handed in, no ruling comes along with a step, and the history
// gains a line that says who acted.
fn keeps_the_record(earlier: NightList, list: NightList, user_id: Str) -> Bool {
  if not list.rulings.is_empty() { return false }
  if list.status != :waiting and list.numbers != earlier.numbers { return false }
  step = list.history.last() else return false
  step.status == list.status
    and step.by_id == user_id
    and list.history[..list.history.size - 1] == earlier.history[..]
}

// One list has taken a manager's step to this status, in the user's name, and no other has changed.
pub spec fn is_step(
  before: State,
  after: State,
  key: (Date, Text),
  status: Status,
  user_id: Str,
) -> Bool {
  before.saved_list(key.0, key.1) is some(saved)
    and after.saved_list(key.0, key.1) is some(list)
    and after.lists.row(key)?.owner == key.1
    and list.status == status
    and may_move(saved.status, status, :manager, is_author: key.1 == user_id)
    and keeps_the_record(saved, list, user_id)
    and every other: (Date, Text) {
      other == key or identical(after.lists.row(other), before.lists.row(other))
    }
}

// Whether all that has changed is an accepted list's rulings. A new one has to be in the user's
// name, and on a suspected typo whose trailer the list doesn't have yet.
fn State.is_ruling(self, night: Date, earlier: NightList?, list: NightList, user_id: Str) -> Bool {
  claim result == (earlier is some(was) and @allows_rulings(night, was, list, user_id))

  saved = earlier else return false
  if saved.status != :accepted or list != NightList { ..saved, rulings: list.rulings } {
    return false
  }

  suspected = @suspected()
  list.rulings.filter(ruling => not saved.rulings.has(ruling)).all(ruling => {
    ruling.by_id == user_id
      and suspected.has(ruling.suspect(night))
      and not saved.counted().has(ruling.missing)
      and list.numbers.any(number => number == ruling.written)
  })
}

spec fn State.allows_rulings(
  self,
  night: Date,
  saved: NightList,
  list: NightList,
  user_id: Str,
) -> Bool {
  saved.status == :accepted
    and list == NightList { ..saved, rulings: list.rulings }
    and every ruling in list.rulings {
      if not saved.rulings.has(ruling) {
        ruling.by_id == user_id
          and @is_suspected(ruling.suspect(night))
          and not saved.vouches_for(ruling.missing)
          and any number in list.numbers { number == ruling.written }
      }
    }
}

fn State.suspected(self) -> List<Suspect> {
  claim every suspect: Suspect { result.has(suspect) == @is_suspected(suspect) }

  lists = @every_list()
  ledger = night_list.to_ledger(lists)
  prove @is_whole_ledger(ledger)
  prove every suspect: Suspect { suspect.is_in(ledger, lists) == @is_suspected(suspect) } by {
    suspects_agree(self, ledger, lists, suspect)
  }

  suspects.find(ledger, lists)
}
