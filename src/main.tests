// Scenes run the real main on a simulated network, disk and clock.
import error
import server/marks
import server/members
import server/rules
import server/saved_state { Tx }
import server/scenarios { kill, start }
import ./state { State }
import ./helpers/accounts { joined }  // so that stet eval has it
import ./helpers/calendar { pass_days }
import ./helpers/cast { Cast, sofa_for_sale }
import ./helpers/selling { list_item }
import ./helpers/shopping { look_at, promise_on, yours }

// Starts the server and runs a scene.
pub fn play(scene: fn()) { play_with(main, scene) }

// In this scene, `start(["SAVED_BY=old"])` first makes the change that's given, so that the server
// finds its data as an earlier version would have left it.
pub fn play_across_upgrade(
  make_old: pure fn(edit State, edit Tx) fails error.Error allowing marks.Rows,
  scene: fn(),
) {
  play_with(() => main_after(make_old) catch e { panic("it should start: {e}") }, scene)
}

fn main_after(make_old: pure fn(edit State, edit Tx) fails error.Error allowing marks.Rows) -> u8 {
  if Env.get("SAVED_BY") == "old" {
    with saved_state.Store = database.open(state.store_options) {
      database.change(rules.no_caller(), (db, tx) => make_old(edit db, edit tx))
    }
  }

  main()
}

fn play_with(program: concurrent fn() -> u8, scene: fn()) {
  settings: [Str] = [
    "ADMIN_EMAIL=admin@example.com",
    "ADMIN_PASSWORD=a-password",
    "SMTP={scenarios.mail_relay_address("smtp")}",
    "MAIL_FROM=app@example.com",
    "SITE_URL=https://app.example",
  ]

  scenarios.run(program, settings: settings, scene)
}

// An earlier version disabled an account, and left its promises waiting.
fn disable_bo_only(edit _db: State, edit tx: Tx) {
  bo = tx.members.by_name("bo@example.com") else panic("he has joined")
  members.disable(edit tx, bo.id, members.allowed_by_app(), database)
}

test "an account that an earlier version disabled loses its waiting promises too" with scenarios {
  play_across_upgrade(disable_bo_only, () => {
    Cast { ann, bo, cy, sale, sofa } = sofa_for_sale()
    lamp = list_item(ann, sale, "Lamp")
    bo.send(promise_on(lamp, 85))
    for shopper in [bo, cy] { shopper.send(promise_on(sofa, 70)) }
    kill()
    pass_days(1)
    start(["SAVED_BY=old"])
    pass_days(1)
    expect look_at(cy, sofa).outcome == yours(3, 70)
    expect look_at(cy, lamp).outcome is :sold(sold) and sold.price == 85
  })
}
