// The yard as someone would run it on paper, for model.tests. It's written from NOTES.md, and
// shares no code with the server.
import ./night_list { Status, Verdict }
import ./timeline { Basis }

// There are few of each, so that steps often meet. The nights cross the end of January.
pub type Day = Int where -1 <= it <= 3
pub type Guard = gus | lupe
pub type Carrier = norte | bravo

pub table Number | text: Str {
  unlike         | "53012"
  a              | "TX4821"
  b              | "TX4822"
  c              | "TX4827"
}

pub const days: List<Day> = [-1, 0, 1, 2, 3]
pub const first_price = 100

pub data Typo { day: Day, missing: Number, written: Number }

// The manager's decisions are numbered as they're made.
pub data Decided { serial: Int, typo: Typo, verdict: Verdict }

data Paper { numbers: List<Number>, status: Status, rulings: List<Decided> = [] }

fn Paper.counts_as(self, written: Number) -> Number {
  for ruling in @rulings {
    if ruling.typo.written == written and ruling.verdict == :merged { return ruling.typo.missing }
  }

  written
}

fn Paper.awaits(self, typo: Typo) -> Bool {
  @status == :accepted
    and @numbers.has(typo.written)
    and @counts_as(typo.written) == typo.written
    and not @numbers.any(number => @counts_as(number) == typo.missing)
    and not @rulings.any(ruling => ruling.typo == typo)
}

// One night on a statement. `sign` is -1 for a credit.
pub data Charge { payer: Carrier?, number: Number, day: Day, is_inferred: Bool, sign: Int = 1 }

pub type PaperYard {
  papers: Map<(Day, Guard), Paper> = Map(),
  records: Map<(Number, Day), Carrier> = Map(),
  prices: Map<Day, Int> = Map(),
  decision_count: Int = 0,
  january: List<Charge>? = none,  // what was billed as it was closed
}

pub fn PaperYard.new() -> PaperYard { PaperYard {} }

fn PaperYard.accepted(self, day: Day?) -> List<Paper> {
  papers = @papers.map((key, paper) => (key.0, copy paper))
  papers.filter(it => it.0 == day and it.1.status == :accepted).map(it => copy it.1)
}

pub fn PaperYard.is_walked(self, day: Day) -> Bool { not @accepted(day).is_empty() }
fn PaperYard.before(self, day: Day) -> Day? { days.last_where(it => it < day and @is_walked(it)) }
fn PaperYard.after(self, day: Day) -> Day? { days.first_where(it => it > day and @is_walked(it)) }

fn PaperYard.saw(self, number: Number, day: Day?) -> Bool {
  @accepted(day).any(paper => paper.numbers.any(written => paper.counts_as(written) == number))
}

fn PaperYard.wrote(self, number: Number, day: Day) -> Bool {
  @accepted(day).any(paper => paper.numbers.has(number))
}

// Why a night is billed, or none if it isn't.
pub fn PaperYard.basis(self, number: Number, day: Day) -> Basis? {
  if @saw(number, day) {
    return if @wrote(number, day) { :witnessed } else { :corrected }
  }

  is_bridged = not @is_walked(day) and @saw(number, @before(day)) and @saw(number, @after(day))
  if is_bridged { :inferred } else { none }
}

// The nights of the stay that has this one, or none of them if it isn't billed.
pub fn PaperYard.stay(self, number: Number, day: Day) -> List<Day> {
  days.filter(other => {
    between = days.filter(it => min(day, other) <= it <= max(day, other))
    between.all(it => @basis(number, it) is not none)
  })
}

pub fn PaperYard.owner(self, number: Number, day: Day) -> Carrier? {
  recorded = Set.of(@stay(number, day).filter_map(it => @records.get((number, it))))
  if recorded.size == 1 { recorded.keys()[0] } else { none }
}

// What the stay that has this night suggests.
pub fn PaperYard.suggestion(self, number: Number, day: Day) -> Carrier? {
  if @basis(number, day) is none or @owner(number, day) is not none { return none }
  @owner(number, try days.last_where(it => it < day and @owner(number, it) is not none))
}

// An unbroken run of one number's nights that all go from one carrier, or none, to another.
pub data Moved { number: Number, first: Day, last: Day, from: Carrier?, to: Carrier? }

// The nights that both yards bill, but not to the same carrier.
pub fn PaperYard.moved_in(self, later: PaperYard) -> List<Moved> {
  var runs = List<Moved>()
  for number in Number.all.sorted_by(it => Text(it.text)) {
    for day in days {
      (from, to) = (@owner(number, day), later.owner(number, day))
      if @basis(number, day) is none or later.basis(number, day) is none or from == to { continue }
      var first = day
      if runs.last() is some(run)
          and (run.number, run.last + 1, run.from, run.to) == (number, day, from, to) {
        first = run.first
        _ = runs.pop()
      }

      runs.push(Moved { number, first, last: day, from, to })
    }
  }

  runs
}

pub fn PaperYard.price(self, day: Day) -> Int {
  from = days.last_where(it => it <= day and @prices.has(it)) else return first_price
  @prices[from]
}

pub fn PaperYard.questions(self) -> List<Typo> {
  alike = [Number.a, :b, :c]
  var open = List<Typo>()
  for day in days {
    for missing in alike {
      for written in alike {
        typo = Typo { day, missing, written }
        if @saw(missing, @before(day))
            and not @wrote(missing, day)
            and @saw(missing, @after(day))
            and not @saw(written, @before(day))
            and @accepted(day).any(paper => paper.awaits(typo)) {
          open.push(typo)
        }
      }
    }
  }

  open
}

// The latest come first.
pub fn PaperYard.decisions(self) -> List<Decided> {
  standing = Set.of(@papers.values().flat_map(paper => paper.rulings))
  standing.keys().sorted_by(decided => -decided.serial)
}

// ## Statements

pub const january_days: List<Day> = [-1, 0]
pub const february_days: List<Day> = [1, 2, 3]

pub fn PaperYard.is_january_closed(self) -> Bool { @january is not none }

fn PaperYard.billed_now(self, nights: [Day]) -> List<Charge> {
  Number.all.flat_map(number => nights.filter_map(day => {
    is_inferred = (try @basis(number, day)) == :inferred
    Charge { payer: @owner(number, day), number, day, is_inferred }
  }))
}

// The nights on a month's own lines.
pub fn PaperYard.charges(self, nights: [Day]) -> List<Charge> {
  if nights == january_days and @january is some(closed) { closed } else { @billed_now(nights) }
}

// The nights on its adjustments.
pub fn PaperYard.adjustments(self, nights: [Day]) -> List<Charge> {
  standing = @january else return []
  if nights != february_days { return [] }
  now = @billed_now(january_days)
  credits = lacking(standing, now).map(charge => Charge { ..charge, sign: -1 })
  (lacking(now, standing) + credits).filter(charge => charge.payer is not none)
}

fn lacking(charges: [Charge], others: [Charge]) -> List<Charge> {
  charges.filter(
    it => not others.any(
      other => (other.payer, other.number, other.day) == (it.payer, it.number, it.day)
    )
  )
}

pub fn PaperYard.may_close_january(self) -> Bool {
  @january is none
    and january_days.any(day => @is_walked(day))
    and february_days.any(day => @is_walked(day))
    and not @papers.any((key, paper) => key.0 <= 0 and paper.status == :waiting)
    and not @questions().any(typo => typo.day <= 0)
}

// ## Steps
// These return false if the rules refuse them.

pub fn PaperYard.hand_in(edit self, day: Day, guard: Guard, numbers: [Number]) -> Bool {
  if @papers.get((day, guard))?.status == :accepted { return false }
  @papers[(day, guard)] = Paper { numbers, status: :waiting }
  true
}

pub fn PaperYard.mark(edit self, day: Day, guard: Guard, status: Status) -> Bool {
  paper = copy (@papers.get((day, guard)) else return false)
  is_allowed = match status {
    :accepted => paper.status == :waiting
    :returned => paper.status is :waiting | :accepted
    else => paper.status != :accepted
  }

  if is_allowed {
    @papers[(day, guard)] = Paper { numbers: paper.numbers, status }
  }

  is_allowed
}

pub fn PaperYard.decide(edit self, typo: Typo, verdict: Verdict) -> Bool {
  if not @questions().has(typo) { return false }
  @decision_count += 1
  decided = Decided { serial: @decision_count, typo, verdict }
  for key, edit paper in @papers {
    if key.0 == typo.day and paper.awaits(typo) { paper.rulings.push(decided) }
  }

  true
}

pub fn PaperYard.undo(edit self, decided: Decided) {
  for _, edit paper in @papers { paper.rulings.retain(ruling => ruling != decided) }
}

pub fn PaperYard.assign(edit self, number: Number, day: Day, carrier: Carrier?) -> Bool {
  nights = @stay(number, day)
  for night in nights {
    _ = @records.swap_remove((number, night))
    if carrier is some(owner) { @records[(number, night)] = owner }
  }

  not nights.is_empty()
}

// Confirms what each of these numbers' stays suggests.
pub fn PaperYard.confirm(edit self, numbers: [Number]) {
  before = copy self
  for number in numbers {
    for day in days {
      if before.suggestion(number, day) is some(carrier) { @records[(number, day)] = carrier }
    }
  }
}

pub fn PaperYard.change_price(edit self, day: Day, price: Int) -> Bool {
  if @prices.has(day) or days.any(it => it >= day and @is_walked(it)) { return false }
  if day <= 0 and @is_january_closed() { return false }
  @prices[day] = price
  true
}

pub fn PaperYard.close_january(edit self) -> Bool {
  if not @may_close_january() { return false }
  @january = @billed_now(january_days)
  true
}
