// What the manager sets up once, and seldom changes.
import ../../src/carriers
import ./carrier_settings { CarrierSettings }
import ./layout { Shell }

view SettingsScreen() at "/settings" in Shell {
  live all_carriers = await Server.carriers.list()

  <title>"Settings"</title>
  <h1>"Settings"</h1>
  <div class="columns">
    <CarrierSettings all={@all_carriers}/>
  </div>
}
