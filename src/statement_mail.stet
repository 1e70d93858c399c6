// Mails each carrier's statement to its people, once the month has been closed.
import cores
import error
import json { Json }
import logging
import messages
import smtp
import time { YearMonth }
import server/backend { Tx }
import server/jobs
import server/mail
import server/members { Member, Members }
import server/saved_state
import ../share/wording { month_name, pesos, span_name }
import ./billing { Row, Summary }
import ./mail_settings { Mailer }
import ./state { database, State }

// It holds no text, since a person can leave, or a trailer prove to be a rival's, before it's sent.
data Delivery { member_id: Text, carrier_id: Text, month: YearMonth }

Delivery is Json { is_saved = true }

data Deliveries {}

Deliveries is jobs.Queue {
  name = "statement_mail"
  Value = Delivery
}

// Call this in the change that closes the month, so that both are saved or neither is.
pub fn queue(db: State, edit tx: Tx, month: YearMonth) {
  for member in tx.members.list().items {
    carrier_id = db.mailed_carrier(member) else continue
    Deliveries {}.add(edit tx, carrier_id, Delivery { member_id: member.id, carrier_id, month })
  }
}

// Sends the queued mail until the server stops.
pub fn send_queued() {
  (mailer, site_url) = (mail_settings.mailer(), mail_settings.site_url()) catch e {
    logging.warn("statements will wait to be mailed, since mail can't be sent: {e}")
    return
  }

  // A relay may refuse a mail for something that passes, such as a full mailbox. Each try that's
  // under way may have all of the lists in memory.
  options = jobs.Options { give_up: :not_ever, max_concurrent: 2 }
  Deliveries {}.run_calls(database, :one_peer, job => send(mailer, site_url, job), options: options)
}

// If this fails, it's called again later.
fn send(mailer: Mailer, site_url: Href, job: jobs.Job<Delivery>) {
  // All that it sends is the wording of a summary that was found for the job's person and month.
  claim before mail.try_send(_, message) {
    any look_up(member, carrier_id, month) returned some(summary) {
      (any Members.get(_, id) returned some(found) {
        id == job.value.member_id and found == member
      })
        and carrier_id == job.value.carrier_id
        and month == job.value.month
        and message.to.size == 1
        and smtp.Address.parse_international(member.name) == message.to[0].address
        and any text_of(worded, _) returned text {
          identical(worded, summary) and message.text == text
        }
    }
  }

  Delivery { member_id, carrier_id, month } = job.value
  member = database.members().get(member_id) else return
  summary = look_up(member, carrier_id, month) else return
  address = smtp.Address.parse_international(member.name)
    else fail jobs.give_up(error.other("that account's address can't be mailed"))
  link: Href = "{site_url}/billing/{carrier_id}?month={month}"
  with Intl = messages.English {}, mail.Transport = mailer.relay {
    message = smtp.Mail {
      sender: smtp.Mailbox { name: "", address: mailer.sender },
      to: [smtp.Mailbox { name: "", address }],
      subject: subject_of(summary, month),
      text: text_of(summary, link),
    }

    // Every try has the same figures, so the key lets a mailbox hide a second copy.
    jobs.require_sent(mail.try_send(job.idempotency_key, message))
  }
}

// Finding whose the trailers are takes as long as a screen does, and requests go on meanwhile.
fn look_up(member: Member, carrier_id: Str, month: YearMonth) -> Summary? {
  claim if succeeds {
    any saved_state.Database<State>.state(_) returned db {
      identical(result, billing.summary_for(db, member, carrier_id, month))
    }
  }

  db = database.state()
  summary = cores.compute(() => billing.summary_for(db, member, carrier_id, month))
    else fail error.other("the statement's lookup was canceled")

  // Without this step, a search from an empty cache can miss the proof.
  prove identical(summary, billing.summary_for(db, member, carrier_id, month))
  summary
}

fn subject_of(summary: Summary, month: YearMonth) -> Text {
  "Statement for {month_name(month)}: {summary.carrier}"
}

fn text_of(summary: Summary, link: Href) -> Text {
  Summary { total, adjusted, due, row_count, lines, adjustments, .. } = summary
  var text = """
    Amount due: {pesos(due)}
    This month's total: {pesos(total)}
    Adjustments: {pesos(adjusted)}

    """

  if not lines.is_empty() { text.add("\nStays:\n") }
  for row in lines { text.add("{row_text(row)}\n") }
  if not adjustments.is_empty() { text.add("\nAdjustments to earlier months:\n") }
  for row in adjustments {
    text.add("{row_text(row)} | {if row.is_credit { "Credit" } else { "Charge" }}\n")
  }

  if lines.is_empty() and adjustments.is_empty() {
    text.add("\nThere are {row_count.with_commas()} rows, which is too many to list here.\n")
  }

  text + "\nSee the statement:\n{link}\n"
}

fn row_text(row: Row) -> Text {
  Row { number, first, last, charges, .. } = row
  nights = "{charges.tally.witnessed} witnessed, {charges.tally.inferred} inferred"
  dates = span_name(first, last, with_year: true)
  "{number else "Removed"} | {dates} | {nights} | {pesos(charges.amount)}"
}
