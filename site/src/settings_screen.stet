// What the manager sets up once, and seldom changes.
import editing { Draft }
import widgets/toasts
import ../../src/carriers
import ../../src/setup
import ../../src/yard_clock { YardClock }
import ./carrier_settings { CarrierSettings }
import ./layout { Shell }
import ./price_settings { PriceSettings }

view SettingsScreen() at "/settings" in Shell {
  live current = await Server.setup.current()
  live all_carriers = await Server.carriers.list()

  <title>"Settings"</title>
  <h1>"Settings"</h1>
  <div class="columns">
    <CarrierSettings all={@all_carriers}/>
    <PriceSettings current={@current}/>
  </div>
  <ClockSettings clock={@current.clock}/>
}

view ClockSettings(clock: YardClock) {
  var draft = Draft.of(clock)

  <section>
    <hgroup><h2>"Clock"</h2><p>"Each night begins at 6 pm, local time."</p></hgroup>
    <form
      edits={edit @draft}
      key={1}
      on.submit={
        await Server.setup.set_clock(form)
        toasts.show("The clock has been set.", kind: :success)
      }
    >
      <label>
        "The yard is in"
        <select value={edit @draft}>
          for choice in YardClock.all key choice { <option value={choice}>{choice.cities}</option> }
        </select>
      </label>
      <button>"Set the clock"</button>
    </form>
  </section>
}
