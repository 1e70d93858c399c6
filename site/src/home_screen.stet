// The first screen, which sends each person on to their own work.
import icons { Icon }
import router
import ../../src/account
import ./layout { Shell }

view Home() at "/" in Shell {
  live me = await Server.account.me()

  task forward {
    restart on @me.role

    if @me.role is :guard { router.replace("/rounds") }
    if @me.role is :manager | :carrier { router.replace("/yard") }
  }

  if @me.role is :newcomer {
    <div class="empty">
      <Icon name={icons.hourglass}/>
      <h1>"Welcome, {@me.name}"</h1>
      <p>"Ask the yard manager to add you as a guard, or to link you to your carrier."</p>
    </div>
  }
}
