// One gate.
import icons { Icon }
import ../../src/account
import ../../src/gate_file
import ./layout { Shell }
import ./wording

view GateScreen(id: Text) at "/gates/{id}" in Shell {
  live gate = await Server.gate_file.show(id)
  live me = await Server.account.me()

  <title>{@gate.name}</title>
  <main class="flow">
    <header>
      <hgroup>
        <h1>{@gate.name}</h1>
        <p>{wording.place(@gate.milepost, @gate.landowner)}</p>
      </hgroup>
      if @me.is_staff {
        <a class="button ghost" href="/gates/{id}/edit">
          <Icon name={icons.pencil}/>"Edit details"
        </a>
      }
    </header>
    <p>{@gate.directions}</p>
  </main>
}
