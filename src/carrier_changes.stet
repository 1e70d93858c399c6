// The nights that stay billed when the lists change, but go to another carrier or to none.
import codec
import json { Json }
import sha256
import ./ownership { OwnedStay, OwnedStays }
import ./spans { Span }

// An unbroken run of one number's nights. An id is none for no carrier.
pub data CarrierChange { span: Span, from_id: Text?, to_id: Text? }

// By number, and then by date. A night that isn't billed parts any two stays, so where one from
// before overlaps one from after is a whole run.
pub fn between(before: OwnedStays, after: OwnedStays) -> List<CarrierChange> {
  changes = before.all().flat_map(was => {
    after.of(was.span.number).filter_map(other => change_from(was, other))
  })

  changes.sorted_by(change => (change.span.number[..], change.span.first))
}

fn change_from(was: OwnedStay, other: OwnedStay) -> CarrierChange? {
  (first, last) = (max(was.span.first, other.span.first), min(was.span.last, other.span.last))
  if first > last or was.carrier_id == other.carrier_id { return none }
  span = Span { number: was.span.number, first, last }
  CarrierChange { span, from_id: was.carrier_id, to_id: other.carrier_id }
}

// A press sends this in place of the changes that were shown, which may not fit in a request.
pub fn fingerprint(changes: [CarrierChange]) -> Text {
  if changes.is_empty() { return "" }
  rows = changes.map(it => (it.span.number, it.span.first, it.span.last, it.from_id, it.to_id))
  codec.hex(sha256.sha256(json.encode(rows)))
}
