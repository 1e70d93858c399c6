// The first screen.
import ../../src/account
import ./layout { Layout }

view Home() at "/" in Layout {
  live me = await Server.account.me()

  <h1>"Hello, {@me.name}"</h1>
  <button on.click={Server.sign_out("/")}>"Sign out"</button>
}
