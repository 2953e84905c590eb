// The first screen, which lists the gates that this person may see.
import ../../src/register
import ./layout { Shell }

view RegisterScreen() at "/" in Shell {
  live gates = await Server.register.list()

  <title>"Gates"</title>
  <main class="flow">
    <h1>"Gates"</h1>
    if @gates.is_empty() { <p class="empty">"No gates have been registered yet."</p> }
    <ul class="list">
      for gate in @gates { <li>{gate.name}</li> }
    </ul>
  </main>
}
