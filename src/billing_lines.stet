// The lines of a month's bill, and their totals.
part of billing

// A line for each stay that the user may see.
fn month_lines(
  db: State,
  user: User,
  ledger: Ledger,
  owned: OwnedStays,
  month: YearMonth,
) -> List<Line> {
  proved require db.is_ledger_for(user, ledger) and db.are_stays_for(user, owned)
  claim succeeds
  claim if succeeds {
    are_the_lines(db, month, result, (trailer, night) => db.is_shown_to(user, trailer, night))
  }

  (first, last, prices) = (month.first_day(), month.last_day(), db.tariff())
  var lines = List<Line>()
  numbers = stays.trailers_between(ledger, first, last)
  for done, number in numbers {
    invariant every line in lines {
      is_right(db, line)
        and is_in(month, line)
        and has_only(line, (it, night) => db.is_shown_to(user, it, night))
        and numbers[..done].has(line.number)
    }

    invariant have_no_night_twice(lines)
    invariant every trailer in numbers[..done] {
      have_every_night(db, month, trailer, lines, (it, night) => db.is_shown_to(user, it, night))
    }

    lines.append(trailer_lines(db, user, ledger, owned, prices, month, number))
  }

  lines
}

fn trailer_lines(
  db: State,
  user: User,
  ledger: Ledger,
  owned: OwnedStays,
  prices: Tariff,
  month: YearMonth,
  number: Str,
) -> List<Line> {
  proved require db.is_ledger_for(user, ledger) and db.are_stays_for(user, owned)
  proved require db.is_the_tariff(prices)
  claim succeeds
  claim if succeeds {
    every line in result {
      is_right(db, line)
        and is_in(month, line)
        and has_only(line, (it, night) => db.is_shown_to(user, it, night))
        and line.number == number
    }
  }

  claim if succeeds {
    have_no_night_twice(result)
      and have_every_night(
        db,
        month,
        number,
        result,
        (it, night) => db.is_shown_to(user, it, night),
      )
  }

  found = stays.of_trailer(ledger, number, month.first_day(), month.last_day())
  prove every run in found {
    every night: Date {
      if run.first() <= night <= run.last() {
        db.is_shown_to(user, number, night)
          and db.has_owner(number, night, owned.carrier_on(number, run.first()))
      }
    }
  } by {
    stays.is_billed_throughout(ledger, number, run)
    state.carrier_agrees(db, user, owned, number, run.first(), run.last())
  }

  found.map(run => priced_line(db, prices, number, owned.carrier_on(number, run.first()), run))
}

// `db` is only for the claims.
fn priced_line(db: State, prices: Tariff, number: Str, carrier_id: Text?, run: Run) -> Line {
  proved require stays.is_unbroken(run.nights)
  proved require db.is_the_tariff(prices)
  claim adds_up(db, result) and not result.is_credit
  claim result.number == number and result.carrier_id == carrier_id
  claim result.first == run.first() and result.last == run.last()
  claim every night: Date {
    if result.has(night) {
      any billed in run.nights {
        billed.night == night and billed.evidence == result.evidence_on(night)
      }
    }
  }

  (witnessed, inferred) = (run.nights_of(:witnessed), run.nights_of(:inferred))
  witnessed_amount = witnessed.sum(night => prices.price_on(night))
  inferred_amount = inferred.sum(night => prices.price_on(night))
  prove witnessed_amount.units == witnessed.sum(night => db.price_for(night))
  prove inferred_amount.units == inferred.sum(night => db.price_for(night))
  line = Line {
    number,
    carrier_id,
    first: run.first(),
    last: run.last(),
    is_credit: false,
    charges: Charges {
      tally: Tally { witnessed: witnessed.size, inferred: inferred.size },
      witnessed_amount,
      inferred_amount,
      amount: witnessed_amount + inferred_amount,
    },
    inferred_nights: inferred,
  }

  prove every billed in run.nights {
    line.inferred_nights.has(billed.night) == (billed.evidence == :inferred)
  }

  prove is_made_of(line, run)
  proof line_has_its_nights(line, run, :witnessed)
  proof line_has_its_nights(line, run, :inferred)
  prove every night: Date {
    if line.has(night) {
      run.nights[night.day_number() - run.first().day_number()].night == night
    }
  }

  line
}

// `total` is that of a month's own lines, and `adjusted` that of its adjustments.
data Totals { total: Charges, adjusted: Pesos, due: Pesos }

fn add_up(drawn: Bill) -> Totals {
  (total, adjusted) = (total_of(drawn.lines), total_of(drawn.adjustments).amount)
  Totals { total, adjusted, due: total.amount + adjusted }
}

fn total_of(lines: [Line]) -> Charges {
  claim is_total(result, lines)

  Charges {
    tally: Tally {
      witnessed: lines.sum(line => line.charges.tally.witnessed),
      inferred: lines.sum(line => line.charges.tally.inferred),
    },
    witnessed_amount: lines.sum(line => line.charges.witnessed_amount),
    inferred_amount: lines.sum(line => line.charges.inferred_amount),
    amount: lines.sum(line => line.charges.amount),
  }
}
