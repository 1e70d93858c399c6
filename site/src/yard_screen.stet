// The yard at a glance: four weeks of nights, for each trailer that the user may see.
import locale
import time { Date }
import ../../share/wording { span_name }
import ../../src/account
import ../../src/yard { Chart }
import ./layout { Shell }
import ./night_chart { NightChart }
import ./night_parts { Arrows, night_name, TallyStats, total_of }
import ./reminders { Reminders }

view YardScreen(edit through: Date? = none) at "/yard" in Shell {
  live me = await Server.account.me()
  live chart = await Server.yard.chart(@through)

  <title>"The yard"</title>
  <header>
    <hgroup>
      <h1>
        if @me.carrier is some(carrier) { {carrier.name} } else { "The yard" }
      </h1>
      if @chart.nights is [first, .., last] {
        <p>"Nights of {span_name(first.night, last.night, with_year: true)}"</p>
      }
    </hgroup>
    <Arrows
      period="four weeks"
      has_earlier={@chart.earlier is not none}
      has_later={@chart.later is not none}
      on.earlier={@through = @chart.earlier}
      on.later={@through = @chart.later}
    />
  </header>
  if @me.role is :manager { <Reminders/> }
  <Figures chart={@chart}/>
  <NightChart chart={@chart} is_manager={@me.role is :manager}/>
}

view Figures(chart: Chart) {
  <dl class="stats">
    <div>
      <dt>"In the yard"</dt>
      <dd>{locale.number(chart.in_yard_count)}</dd>
      if chart.latest_walk is some(night) { <dd>"on the walk of {night_name(night)}"</dd> }
    </div>
    <TallyStats tally={total_of(chart.rows.map(row => row.tally))}/>
    <div>
      <dt>"Nights walked"</dt>
      <dd>"{chart.nights.count(night => night.is_walked)} of {chart.nights.size}"</dd>
    </div>
  </dl>
}
