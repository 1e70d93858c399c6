// What the guards' and the manager's screens of lists share.
import locale
import ../../src/list_history { HistoryLine, Signature }
import ../../src/night_list { Status }

pub fn trailer_count(count: Int) -> Text { count.with_noun("trailer", "trailers") }

pub view StatusBadge(status: Status) {
  <span
    class="badge"
    class.primary={status is :waiting}
    class.success={status is :accepted}
    class.danger={status is :returned}
  >
    {status.title}
  </span>
}

pub view Plates(numbers: [Text]) {
  <ul class="plates">
    for number in numbers { <li class="plate">{number}</li> }
  </ul>
}

table deed(status: Status) -> Str {
  :waiting   => "handed in"
  :accepted  => "accepted"
  :returned  => "returned"
  :withdrawn => "withdrew"
}

// A name is isolated, so that nothing in it can reverse the address that follows.
pub view Signed(by: Signature) {
  <bdi>{by.name}</bdi>
  if by.email is some(email) { " " <span class="address">"({email})"</span> }
}

pub view History(lines: [HistoryLine]) {
  <section>
    <h2>"History"</h2>
    <ol class="list history">
      for i, line in lines key i {
        <li>
          <div>
            <p>
              <Signed by={line.by}/>
              " {deed(line.status)} a list of {trailer_count(line.trailer_count)}"
            </p>
            if not line.note.is_blank() { <q>{line.note}</q> }
            <small>{locale.date_time(line.at)}</small>
          </div>
        </li>
      }
    </ol>
  </section>
}
