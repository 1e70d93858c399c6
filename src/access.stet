// Who may see and do what. Queries and mutations get their rows from these functions, and don't
// test the caller themselves.
part of state

pub table Action | refusal: Str {
  hand_in        | "Only a guard can hand in a list."
  manage         | "Only the yard manager can do that."
}

table may(role: Role, action: Action) -> Bool {
  :guard   | :hand_in => true
  :manager | :manage  => true
  _        | _        => false
}

pub fn is_allowed(user: User, action: Action) -> Bool { may(roles.with_rank(user.role), action) }

pub fn permit(user: User, action: Action) {
  if not is_allowed(user, action) { fail calls.forbidden(action.refusal) }
}

// ## Lists
// A list has every carrier's trailers on it, so only its guard and the managers may read one.

pub fn open_list(user: User, stored: Private<NightList>) -> read NightList? {
  from stored
  claim if result is not none {
    user.role == Role.manager.rank() or (user.role == Role.guard.rank() and stored.owner == user.id)
  }

  is_author = is_allowed(user, :hand_in) and stored.owner == user.id
  if not (is_author or is_allowed(user, :manage)) { return none }
  stored.read(private_rows.read_as(stored.owner))
}

// Returns none if this guard hasn't handed one in for that night.
pub fn State.own_list(self, user: User, night: Date) -> NightList? {
  permit(user, :hand_in)
  stored = try @lists.get((night, user.id))
  open_list(user, stored) else panic("a list is saved under its guard's id")
}
