// The first screen, which lists the gates that this person may see.
import ../../src/account
import ../../src/register
import ./layout { Shell }

view RegisterScreen() at "/" in Shell {
  live gates = await Server.register.list()
  live me = await Server.account.me()

  <title>"Gates"</title>
  <main class="flow">
    <header>
      <h1>"Gates"</h1>
      if @me.is_staff {
        <a class="button primary" href="/new-gate">"Register a gate"</a>
      }
    </header>
    if @gates.is_empty() { <p class="empty">"No gates have been registered yet."</p> }
    <ul class="list">
      for gate in @gates { <li><a href="/gates/{gate.id}">{gate.name}</a></li> }
    </ul>
  </main>
}
