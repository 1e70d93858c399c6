// Each role's links to its screens.
import icons { Icon }
import router
import ../../src/account { Me }
import ../../src/to_do

pub view Navigation(me: Me) {
  if me.role is :newcomer { return }
  <nav>
    if me.role is :manager { <ManagerLinks/> }
    if me.role is :guard {
      <NavLink section="rounds"><Icon name={icons.clipboard_list}/>"My lists"</NavLink>
    }
    if me.carrier is some(carrier) { <CarrierLinks carrier_id={carrier.id}/> }
  </nav>
}

view ManagerLinks() {
  live counts = Server.to_do.counts()

  <NavLink section="yard"><Icon name={icons.chart_gantt}/>"Yard"</NavLink>
  <NavLink section="lists" count={@counts?.lists else 0}>
    <Icon name={icons.clipboard_check}/>"Lists"
  </NavLink>
  <NavLink section="typos" count={@counts?.typos else 0}>
    <Icon name={icons.spell_check}/>"Typos"
  </NavLink>
  <NavLink section="trailers"><Icon name={icons.truck}/>"Trailers"</NavLink>
  <NavLink section="billing"><Icon name={icons.receipt_text}/>"Billing"</NavLink>
  <NavLink section="people"><Icon name={icons.users}/>"People"</NavLink>
  <NavLink section="settings"><Icon name={icons.settings}/>"Settings"</NavLink>
}

view CarrierLinks(carrier_id: Str) {
  <NavLink section="yard"><Icon name={icons.chart_gantt}/>"Yard"</NavLink>
  <NavLink section="trailers"><Icon name={icons.truck}/>"Trailers"</NavLink>
  <a href="/billing/{carrier_id}" aria-current={if is_in("billing") { "page" }}>
    <Icon name={icons.receipt_text}/>"Statement"
  </a>
}

fn is_in(section: Str) -> Bool { router.segments().first() == section }

view NavLink(section: Str, count: Int = 0, children: view()) {
  <a href="/{section}" aria-current={if is_in(section) { "page" }}>
    children()
    if count > 0 { <span class="count">"{count}"</span> }
  </a>
}
