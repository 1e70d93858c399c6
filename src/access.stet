// Who may see and do what. Queries and mutations get their rows from these functions, and don't
// test the caller themselves.
part of state

pub table Action | refusal: Str {
  hand_in        | "Only a guard can hand in a list."
  manage         | "Only the yard manager can do that."
  see_stays      | "Stays and bills are only for the yard manager and the carriers."
}

table may(role: Role, action: Action) -> Bool {
  :guard               | :hand_in   => true
  :manager             | :manage    => true
  :manager or :carrier | :see_stays => true
  _                    | _          => false
}

pub fn is_allowed(user: User, action: Action) -> Bool { may(roles.with_rank(user.role), action) }

pub fn permit(user: User, action: Action) {
  if not is_allowed(user, action) { fail calls.forbidden(action.refusal) }
}

// ## Lists
// A list has every carrier's trailers on it, so only its guard and the managers may read one.

pub fn open_list(user: User, stored: Private<NightList>) -> read NightList? {
  from stored
  claim if result is not none {
    user.role == Role.manager.rank() or (user.role == Role.guard.rank() and stored.owner == user.id)
  }

  is_author = is_allowed(user, :hand_in) and stored.owner == user.id
  if not (is_author or is_allowed(user, :manage)) { return none }
  stored.read(private_rows.read_as(stored.owner))
}

// Returns none if this guard hasn't handed one in for that night.
pub fn State.own_list(self, user: User, night: Date) -> NightList? {
  permit(user, :hand_in)
  stored = try @lists.get((night, user.id))
  open_list(user, stored) else panic("a list is saved under its guard's id")
}

pub fn State.own_nights(self, user: User) -> List<Date> {
  permit(user, :hand_in)
  @lists.all().keys().filter(key => key.1 == user.id).map(key => key.0)
}

pub fn State.list_to_review(self, user: User, night: Date, guard_id: Str) -> NightList {
  permit(user, :manage)
  stored = @lists.get((night, guard_id)) else fail calls.not_found("There's no such list.")
  open_list(user, stored) else panic("a manager may read any list")
}

// In the order of their nights.
pub fn State.all_lists(self, user: User) -> List<FiledList> {
  claim succeeds == (user.role == Role.manager.rank())
  claim if succeeds { @has_just(result) }

  permit(user, :manage)
  @every_list()
}

// A guard who has become a manager can't vouch for their own walk.
pub fn may_accept(user: User, guard_id: Str) -> Bool {
  is_allowed(user, :manage) and user.id != guard_id
}

// ## Carriers
// Someone who works for a carrier can't even tell which other carriers there are.

fn State.may_see_carrier(self, user: User, carrier_id: Str) -> Bool {
  is_allowed(user, :manage) or @employers.get(user.id) == carrier_id
}

pub fn State.visible_carriers(self, user: User) -> List<(Text, CarrierName)> {
  claim if succeeds {
    every id: Text {
      (any row in result { row.0 == id }) == (@has_carrier(id) and @acts_for(user, id))
    }
  }

  claim if succeeds { result.all_distinct(row => row.0) }

  permit(user, :see_stays)
  @carriers.all().to_list().filter(((id, _)) => @may_see_carrier(user, id))
}

pub fn State.carrier_name(self, user: User, id: Str) -> CarrierName {
  claim succeeds == (@has_carrier(id) and @acts_for(user, id))

  permit(user, :see_stays)
  if @may_see_carrier(user, id) and @carriers.get(id) is some(name) { return name }
  fail calls.not_found("There's no such carrier.")
}

// The id of the carrier that someone works for. Only they and the managers are told.
pub fn State.employer_of(self, user: User, member_id: Str) -> Text? {
  claim succeeds == (member_id == user.id or user.role == Role.manager.rank())

  if member_id != user.id { permit(user, :manage) }
  @employers.get(member_id)
}

// ## Closed months

// A closed month's bill, with just the lines that the user's statements have.
pub fn State.closed_bill(self, user: User, month: YearMonth) -> Bill {
  claim succeeds == is_allowed(user, :see_stays)
  claim if succeeds {
    identical(result.lines, @saved_bill(month).lines.filter(line => @may_read(user, line)))
      and identical(
        result.adjustments,
        @saved_bill(month).adjustments.filter(line => @may_read(user, line)),
      )
  }

  permit(user, :see_stays)
  closing = @closings.get(month) else return Bill {}
  if is_allowed(user, :manage) { return closing.bill }
  employer = @employers.get(user.id) else return Bill {}
  closing.bill.only(line => line.carrier_id == employer)
}

// The lines and adjustments for a month's nights on all of the user's closed statements, in the
// order that those were closed.
pub fn State.posted_in(self, user: User, month: YearMonth) -> List<Line> {
  claim succeeds == is_allowed(user, :see_stays)
  claim if succeeds {
    identical(
      result,
      @posted().filter(
        line => line.meets(month) and line.carrier_id is not none and @may_read(user, line)
      ),
    )
  }

  permit(user, :see_stays)
  (is_manager, employer) = (is_allowed(user, :manage), @employers.get(user.id))
  @posted_where(line => {
    line.meets(month)
      and line.carrier_id is not none
      and (is_manager or line.carrier_id == employer)
  })
}

// ## Mail
// A mail has no caller, so these go by the account that it's for.

// The carrier whose statements are mailed to this person.
pub fn State.mailed_carrier(self, member: Member) -> Text? {
  claim every id: Text { (result == id) == @gets_mail_for(member, id) }

  if member.disabled or member.invited or roles.with_rank(member.role) != :carrier { return none }
  @employers.get(member.id)
}

// A carrier's name and its part of a closed month's bill, if that's whose this person is mailed.
pub fn State.mailed_bill(
  self,
  member: Member,
  carrier_id: Str,
  month: YearMonth,
) -> (CarrierName, Bill)? {
  claim if result is some((_, share)) {
    @gets_mail_for(member, carrier_id)
      and @has_closed(month)
      and identical(share, @saved_bill(month).share_of(carrier_id))
  } else {
    not @gets_mail_for(member, carrier_id) or identical(@saved_bill(month), Bill {})
  }

  if @mailed_carrier(member) != carrier_id { return none }
  name = @carriers.get(carrier_id) else panic("an employer is a carrier")
  closing = try @closings.get(month)
  (name, closing.bill.only(line => line.carrier_id == carrier_id))
}

// The stays of these numbers that belong to the carrier whose statements this person is mailed.
pub fn State.mailed_stays(self, member: Member, numbers: Set<Text>) -> OwnedStays {
  claim every trailer: Text { numbers.has(trailer) or result.of(trailer).is_empty() }
  claim every id: Text, trailer: Text {
    if @gets_mail_for(member, id) and numbers.has(trailer) {
      @are_their_stays(id, trailer, result.of(trailer))
    }
  }

  id = @mailed_carrier(member) else return OwnedStays {}
  groups = @spans_by_number(@whole_ledger(), number => numbers.has(number))
  var theirs = OwnedStays {}
  for number in numbers {
    invariant every trailer: Text {
      if numbers.has(trailer) and not _rest.has(trailer) {
        @are_their_stays(id, trailer, theirs.of(trailer))
      } else {
        theirs.of(trailer).is_empty()
      }
    }

    stays = @with_carriers(number, groups.get(number) else [])
    proof a_carriers_stays(self, id, number, stays)
    theirs.by_number[number] = stays.filter(stay => stay.carrier_id == id)
  }

  theirs
}

// ## Stays

// Every stay and bill is worked out from this, so a carrier's can't depend on anyone else's stays.
pub fn State.ledger(self, user: User) -> (Ledger, OwnedStays) {
  claim if succeeds and user.role != Role.manager.rank() {
    every walk in result.0.walks {
      every trailer in walk.trailers {
        @employers.row(user.id) is some(id) and @belongs_to(trailer, walk.night, id)
      }
    }
  }

  claim succeeds == (user.role == Role.manager.rank() or user.role == Role.carrier.rank())

  // The walks are the accepted lists and no others, with every sighting that the user may know of.
  claim if succeeds {
    every night: Date { result.0.has_walk(night) == @has_accepted_list(night) }
  }

  claim if succeeds {
    every trailer: Text, night: Date {
      result.0.is_on_list(trailer, night)
        == (@is_shown_to(user, trailer, night) and @was_seen(trailer, night))
    }
  }

  claim if succeeds {
    @is_ledger_for(user, result.0) and @are_stays_for(user, result.1)
  }

  permit(user, :see_stays)
  whole = @whole_ledger()
  owned = @owned_stays(user, whole)
  ledger = @shown_part(user, whole, owned)
  prove every trailer: Text, night: Date {
    ledger.evidence(trailer, night)
      == if @is_shown_to(user, trailer, night) { @billed_as(trailer, night) } else { none }
  } by {
    shown_part_agrees(self, user, ledger, trailer, night)
  }

  (ledger, owned)
}

// The same ledger, with no merges. `owned` are the user's stays.
pub fn State.ledger_as_written(self, user: User, owned: OwnedStays) -> Ledger {
  proved require @are_stays_for(user, owned) and is_allowed(user, :see_stays)
  claim every night: Date { result.has_walk(night) == @has_accepted_list(night) }
  claim every trailer: Text, night: Date {
    result.is_on_list(trailer, night)
      == (@is_shown_to(user, trailer, night) and @was_written(trailer, night))
  }

  @shown_part(user, @whole_ledger_as_written(), owned)
}

fn State.shown_part(self, user: User, take whole: Ledger, owned: OwnedStays) -> Ledger {
  proved require @are_stays_for(user, owned)
  claim every night: Date { result.has_walk(night) == (old whole).has_walk(night) }
  claim every trailer: Text, night: Date {
    result.is_on_list(trailer, night)
      == ((old whole).is_on_list(trailer, night) and @is_shown_to(user, trailer, night))
  }

  if is_allowed(user, :manage) { return whole }
  whole.only((trailer, night) => owned.on(trailer, night) is not none)
}

// The stays that the user may know of, and whose they are.
pub fn State.owned_stays(self, user: User, whole: Ledger) -> OwnedStays {
  proved require @is_whole_ledger(whole) and is_allowed(user, :see_stays)
  claim @are_stays_for(user, result)

  groups = @spans_by_number(whole, _ => true)
  var owned = OwnedStays {}
  for number, found in groups {
    invariant every trailer: Text, night: Date {
      if not _rest.has(trailer)
          and @billed_as(trailer, night) is not none
          and @is_shown_to(user, trailer, night) {
        any stay in owned.of(trailer) { stay.span.has(night) }
      }
    }

    owned.by_number[number] = @shown_stays(user, number, found)
  }

  owned
}

// Of these stays of one number, those that the user may know of.
fn State.shown_stays(self, user: User, number: Str, found: [Span]) -> List<OwnedStay> {
  proved require is_allowed(user, :see_stays)
    and every span in found { span.number == number and @is_stay(span) }
  claim every stay in result { stay.span.number == number and @is_stay_for(user, stay) }
  claim every night: Date {
    if spans.cover(found, number, night) and @is_shown_to(user, number, night) {
      any stay in result { stay.span.has(night) }
    }
  }

  stays = @with_carriers(number, found)
  if is_allowed(user, :manage) { return stays }
  stays.filter(stay => stay.carrier_id is some(id) and @may_see_carrier(user, id))
}

// All the stays of some numbers.
fn State.spans_by_number(self, whole: Ledger, is_wanted: fn(Str) -> Bool) -> Map<Text, List<Span>> {
  proved require @is_whole_ledger(whole)
  claim every number, found in result {
    every span in found { span.number == number and @is_stay(span) }
  }

  claim every trailer: Text, night: Date {
    if is_wanted(trailer) and @billed_as(trailer, night) is not none {
      result.get(trailer) is some(found) and spans.cover(found, trailer, night)
    }
  }

  proof whole_ledger_agrees(self, whole)
  var wanted = spans.all_in(whole)
  wanted.retain(span => is_wanted(span.number))
  prove every trailer: Text, night: Date {
    if is_wanted(trailer) and @billed_as(trailer, night) is not none {
      spans.cover(wanted, trailer, night)
    }
  }

  groups = wanted.group_by(span => span.number)
  prove every span in wanted { groups.get(span.number) is some(found) and found.has(span) }
  groups
}

// These stays of one number, each with its carrier.
fn State.with_carriers(self, number: Str, found: [Span]) -> List<OwnedStay> {
  proved require every span in found { span.number == number and @is_stay(span) }
  claim every stay in result { stay.span.number == number and @is_owned_stay(stay) }
  claim every night: Date {
    spans.cover(found, number, night) == any stay in result { stay.span.has(night) }
  }

  assignments = @assignments.get(number) else []
  prove every night: Date {
    ownership.record_on(assignments, night) == @record(number, night)
  }

  stays = found.map(span => OwnedStay { span, carrier_id: ownership.carrier_of(span, assignments) })
  prove every stay in stays { @is_owned_stay(stay) } by { records_give_the_owner(self, stay) }
  stays
}

fn State.whole_ledger(self) -> Ledger {
  claim @is_whole_ledger(result)

  night_list.to_ledger(@every_list())
}

fn State.whole_ledger_as_written(self) -> Ledger {
  claim every night: Date { result.has_walk(night) == @has_accepted_list(night) }
  claim every trailer: Text, night: Date {
    result.is_on_list(trailer, night) == @was_written(trailer, night)
  }

  var lists = @every_list()
  for edit filed in lists { filed.list.rulings.clear() }
  night_list.to_ledger(lists)
}

fn State.every_list(self) -> List<FiledList> {
  claim @has_just(result)

  @lists.all().to_list().map((((night, guard_id), stored)) => {
    list = stored.read(private_rows.read_as(stored.owner)) else panic("that's its owner")
    FiledList { night, guard_id, list }
  })
}
