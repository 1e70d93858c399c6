import calls { Edit, Seen }
import tasks
import test_tabs { css, open_tab }
import server/scenarios { PeerResponse, anonymous, checkpoint, kill, set_peer, start, wait }
import ./carriers
import ./main { play, play_upgraded }
import ./people { Position }
import ./reset
import ./rounds { Sheet }
import ./scene { Crew, Yard, february, told, usual_yard }
import ./scene_people { Letter, invite, invited, mail_since, sign_in_by_form }

with scenarios

// The usual yard, where Nora works for Norte too. Returns her account's id as well.
fn yard_with_nora() -> (Yard, Text) {
  yard = usual_yard()
  nora_id = invited("nora", :carrier, yard.norte.id).1
  (yard, nora_id)
}

// Closes March after an empty list for April 1, and returns the mail that follows.
fn close_march(yard: Yard) -> List<Letter> {
  crew = yard.days_later(31).crew
  crew.walk(60, [""])
  since = checkpoint()
  crew.close(3)
  mail_since(since)
}

fn link_to(carrier_id: Str, month: Str) -> Text {
  "https://app.example/billing/{carrier_id}?month={month}"
}

// What Norte's people are sent when the usual yard closes February.
fn usual_letters(yard: Yard, names: [Str]) -> List<Letter> {
  names.map(name => Letter {
    to: name,
    subject: "Statement for February 2027: Norte",
    lines: [
      "Amount due: MX$1,400.00",
      "This month's total: MX$1,400.00",
      "Adjustments: MX$0.00",
      "",
      "Stays:",
      "53012 | Feb 25 – Feb 28, 2027 | 2 witnessed, 2 inferred | MX$1,400.00",
      "",
      "See the statement:",
      link_to(yard.norte.id, "2027-02"),
    ],
  })
}

test "closing mails a statement to each of its carrier's people, with a link that opens it"
    with test_tabs {
  play(() => {
    (yard, _) = yard_with_nora()
    (office, since) = (yard.crew.manager.open_tab("/billing?month=2027-02"), checkpoint())
    office.click("Close February 2027…")
    expect office.has_text(css("dialog"), "The statements will be mailed to the carriers.")
    office.click("Close the month")
    letters = mail_since(since)
    expect letters == usual_letters(yard, ["nora", "norte"])

    link = letters[0].lines.last() else panic("it has lines")
    tab = open_tab(link.replace("https://app.example", ""), browser: "nora's")
    sign_in_by_form(tab, "nora", "a-password")
    expect tab.texts(css("h1")) == ["Norte"]
    expect tab.has_text(css("hgroup"), "Statement for February 2027")
    expect tab.texts(css(".stats dt, .stats dd"))[..2] == ["Amount due", "MX$1,400.00"]
  })
}

test "nobody who's disabled or hasn't accepted is mailed, even if that changes just afterwards" {
  play(() => {
    (yard, nora_id) = yard_with_nora()
    manager = copy yard.crew.manager
    _ = manager.send(Server.people.set_disabled(nora_id, true))
    code = invite(manager, "cora", :carrier, yard.norte.id)

    since = checkpoint()
    yard.crew.close(2)
    _ = manager.send(Server.people.set_disabled(nora_id, false))
    anonymous().send(Server.reset.set_password(code, "a-password"))
    expect mail_since(since) == usual_letters(yard, ["norte"])
  })
}

test "a mail gives the adjustments after the lines, and an earlier month isn't mailed again" {
  play(() => {
    yard = usual_yard()
    yard.crew.close(2)
    yard.crew.walk(26, [""])
    expect close_march(yard) == [
      Letter {
        to: "norte",
        subject: "Statement for March 2027: Norte",
        lines: [
          "Amount due: -MX$350.00",
          "This month's total: MX$350.00",
          "Adjustments: -MX$700.00",
          "",
          "Stays:",
          "53012 | Mar 1, 2027 | 1 witnessed, 0 inferred | MX$350.00",
          "",
          "Adjustments to earlier months:",
          "53012 | Feb 26 – Feb 27, 2027 | 0 witnessed, 2 inferred | -MX$700.00 | Credit",
          "",
          "See the statement:",
          link_to(yard.norte.id, "2027-03"),
        ],
      },
    ]
  })
}

test "a press that's refused mails nothing" {
  play(() => {
    (yard, _) = yard_with_nora()
    (crew, since) = (copy yard.crew, checkpoint())
    crew.hand_in(26, "53012")
    expect crew.close(2) fails e and e.kind is :invalid
    expect mail_since(since).is_empty()
    crew.gus.send(Server.rounds.withdraw(february(26), Seen.of(Sheet { numbers: "53012" })))
    crew.close(2)
    expect crew.close(2) fails e and e.kind is :invalid
    expect mail_since(since) == usual_letters(yard, ["nora", "norte"])
  })
}

// ## What's in it

test "up to 500 rows are listed, and any more are only counted" {
  play(() => {
    Yard { crew, norte, .. } = Yard()
    (count, due) = each((500, "MX$175,000.00"), (501, "MX$175,350.00"))
    numbers = List.filled_by(count, i => "{50_000 + i}")
    crew.walk(28, [numbers.reversed().join("\n"), ""])
    crew.give_every_stay(norte)
    since = checkpoint()
    crew.close(2)
    listed: List<Text> = if count == 500 {
      ["Stays:"] + numbers.map(it => "{it} | Feb 28, 2027 | 1 witnessed, 0 inferred | MX$350.00")
    } else {
      ["There are 501 rows, which is too many to list here."]
    }

    totals: List<Text> = [
      "Amount due: {due}",
      "This month's total: {due}",
      "Adjustments: MX$0.00",
      "",
    ]
    expect mail_since(since).map(letter => copy letter.lines)
      == [totals + listed + ["", "See the statement:", link_to(norte.id, "2027-02")]]
  })
}

test "adjustments count toward the 500 rows" {
  play(() => {
    yard = Yard()
    numbers = List.filled_by(250, i => "{50_000 + i}").join("\n")
    is_over = each(false, true)
    yard.crew.walk(28, [numbers, if is_over { "{numbers}\nAA" } else { copy numbers }])
    yard.crew.close(2)
    yard.crew.give_every_stay(yard.norte)
    lines = close_march(yard)[0].lines
    expect lines.count(line => line.contains("witnessed")) == if is_over { 0 } else { 500 }
    expect lines.any(line => line.starts_with("There are 501 rows")) == is_over
  })
}

test "rows go by number and then by date, but a rival's trailer is removed and comes last" {
  play(() => {
    yard = Yard()
    Yard { crew, norte, bravo } = yard
    crew.walk(25, ["AA, ZZ", "MM", "ZZ", "MM", ""])
    crew.assign(["AA"], bravo.id)
    crew.assign_stay("MM", 26, bravo.id)
    crew.close(2)
    crew.assign(["AA", "ZZ"], norte.id)
    crew.assign_stay("MM", 28, bravo.id)
    letters = close_march(yard)
    expect letters.map(letter => copy letter.to) == ["bravo", "norte"]
    expect letters[0].lines[..7] == [
      "Amount due: MX$0.00",
      "This month's total: MX$0.00",
      "Adjustments: MX$0.00",
      "",
      "Adjustments to earlier months:",
      "MM | Feb 28, 2027 | 1 witnessed, 0 inferred | MX$350.00 | Charge",
      "Removed | Feb 25, 2027 | 1 witnessed, 0 inferred | -MX$350.00 | Credit",
    ]
    expect letters[1].lines.filter(line => line.contains("witnessed")) == [
      "AA | Feb 25, 2027 | 1 witnessed, 0 inferred | MX$350.00 | Charge",
      "ZZ | Feb 25, 2027 | 1 witnessed, 0 inferred | MX$350.00 | Charge",
      "ZZ | Feb 27, 2027 | 1 witnessed, 0 inferred | MX$350.00 | Charge",
    ]
  })
}

test "any name that a carrier can have goes in the subject" {
  play(() => {
    Yard { crew, norte, .. } = usual_yard()
    (name, shown) = each(
      ("Líneas Peñón", "Líneas Peñón"),
      ("Norte\tSur", "Norte Sur"),
      ("Norte\r\nBcc: x@example.com\u{7f}", "Norte  Bcc: x@example.com"),
    )
    _ = crew.manager.send(Server.carriers.rename(norte.id, Edit.of("Norte", name)))
    since = checkpoint()
    crew.close(2)
    expect mail_since(since).map(letter => (copy letter.to, copy letter.subject))
      == [("norte", "Statement for February 2027: {shown}")]
  })
}

// ## When things go wrong

test "closing doesn't wait for the relay, and the mail goes once that's back, even after a restart" {
  play(() => {
    (yard, _) = yard_with_nora()
    set_peer("smtp", each(PeerResponse.down, :stall, :drop, :status(451), :status(550)))
    pressed_at = Clock.now()
    yard.crew.close(2)
    expect Clock.now() - pressed_at < 1s and yard.norte.statement(2).period.closed_on is not none

    wait(each(1m, 96h))  // A queue usually gives up after three days.
    kill()
    start([])
    wait(1m)
    since = checkpoint()
    set_peer("smtp", :ok)
    expect mail_since(since) == usual_letters(yard, ["nora", "norte"])
  })
}

test "a mail that was held up doesn't go to someone who has left the carrier since" {
  play(() => {
    (yard, nora_id) = yard_with_nora()
    (manager, since) = (copy yard.crew.manager, checkpoint())
    set_peer("smtp", :down)
    yard.crew.close(2)
    at_norte = Position { role: :carrier, carrier_id: yard.norte.id }
    at_bravo = Position { role: :carrier, carrier_id: yard.bravo.id }
    if each(none, some(at_bravo), some(Position { role: :guard })) is some(position) {
      _ = manager.send(Server.people.set_position(nora_id, Seen.of(at_norte), position))
    } else {
      _ = manager.send(Server.people.set_disabled(nora_id, true))
    }

    set_peer("smtp", :ok)
    expect mail_since(since) == usual_letters(yard, ["norte"])
  })
}

test "a mail that was held up has the closed figures, but not a trailer that's now a rival's" {
  play(() => {
    (yard, since) = (usual_yard(), checkpoint())
    set_peer("smtp", :down)
    yard.crew.close(2)
    yard.crew.assign(["53012"], yard.bravo.id)
    yard.crew.walk(26, [""])
    set_peer("smtp", :ok)
    var expected = usual_letters(yard, ["norte"])
    expected[0].lines[5] = "Removed | Feb 25 – Feb 28, 2027 | 2 witnessed, 2 inferred | MX$1,400.00"
    expect mail_since(since) == expected
  })
}

test "a mail and its statement both give a number just if it's theirs beside the row's nights"
    with test_tabs {
  play(() => {
    Yard { crew, norte, .. } = Yard()
    crew.walk(25, ["53012", "53012", "?", "?", ""])
    crew.assign(["53012"], norte.id)
    since = checkpoint()
    set_peer("smtp", :down)
    crew.close(2)
    for day in [25, 26] { crew.send_back(day) }
    (late_day, shown) = each((27, "53012"), (28, "Removed"))
    crew.walk(late_day, ["53012"])
    crew.assign(["53012"], norte.id)
    set_peer("smtp", :ok)
    expect mail_since(since).map(letter => copy letter.lines[5])
      == ["{shown} | Feb 25 – Feb 26, 2027 | 2 witnessed, 0 inferred | MX$700.00"]
    expect told(norte.statement(2).lines) == ["{shown} 2/25-2/26 2+0 700.00"]

    office = crew.manager.open_tab("/billing/{norte.id}?month=2027-02")
    office.click("Download")
    expect office.downloads()[0].text().lines()[1..] == ["53012,2027-02-25,2027-02-26,2,0,700.00"]
  })
}

test "if two managers close a month at once, each person gets one mail" {
  play(() => {
    (yard, _) = yard_with_nora()
    managers = [copy yard.crew.manager, invited("mia", :manager).0]
    (closing, since) = (yard.crew.closing(2), checkpoint())
    simulate(only: [], () => { _ = tasks.map_index(2, i => managers[i].post_call(closing)) })
    expect mail_since(since) == usual_letters(yard, ["nora", "norte"])
  })
}

test "whatever fails, the statement is mailed just if the month was closed" {
  set_time_limit(5m)
  play(() => {
    yard = usual_yard()
    (closing, since) = (yard.crew.closing(2), checkpoint())
    simulate(() => {
      _ = yard.crew.manager.post_call(closing)
      wait(5s)
    })

    // A mail is sent again if the relay's answer is lost, with an id that marks it as a copy.
    letters = mail_since(since)
    is_closed = yard.norte.statement(2).period.closed_on is not none
    expect Set.of(letters).keys() == usual_letters(yard, if is_closed { ["norte"] } else { [] })
    ids = Set.of(since.outgoing_calls("MAIL").map(call => call.header("message-id")))
    expect ids.size <= 1 and not ids.has("")
  })
}

// ## A yard from before statements were mailed

// That release left these files after the usual yard had closed February.
const closed_yard = embed "closed_yard/"

test "a month that an earlier release closed isn't mailed, and the next one is" {
  play_upgraded(closed_yard, started => {
    wait(24h * 30)
    crew = Crew.rejoined()
    expect crew.overview(2).period.closed_on is not none
    crew.walk(60, [""])
    crew.close(3)
    expect mail_since(started).map(letter => copy letter.subject)
      == ["Statement for March 2027: Norte"]
  })
}
