// Scenes run the real main on a simulated network, disk and clock.
import server/members
import server/rules
import server/scenarios { kill, start }
import ./helpers/accounts { joined }  // so that stet eval has it
import ./helpers/calendar { pass_days }
import ./helpers/cast { Cast, sofa_for_sale }
import ./helpers/selling { list_item }
import ./helpers/shopping { look_at, promise_on, yours }

// Starts the server and runs a scene.
pub fn play(scene: fn()) { play_with(main, scene) }

// Put any settings that the server needs here, as in "LIMIT=5".
fn play_with(program: concurrent fn() -> u8, scene: fn()) {
  settings: [Str] = [
    "ADMIN_EMAIL=admin@example.com",
    "ADMIN_PASSWORD=a-password",
    "SMTP={scenarios.mail_relay_address("smtp")}",
    "MAIL_FROM=app@example.com",
    "SITE_URL=https://app.example",
  ]

  scenarios.run(program, settings: settings, scene)
}

// Disables Bo as an earlier release did, which left his promises, and then starts this one.
fn main_with_bo_disabled() -> u8 {
  with saved_state.Store = database.open(state.store_options) {
    database.change(rules.no_caller(), (_, tx) => {
      bo = tx.members.by_name("bo@example.com") else return
      members.disable(edit tx, bo.id, members.allowed_by_app(), database)
    })
  }

  main()
}

fn play_after_upgrade(scene: fn()) {
  play_with(() => main_with_bo_disabled() catch e { panic("it should start: {e}") }, scene)
}

// Start this with SAVED_BY=old to have it find the data as an earlier release left it.
fn main_without_evenings() -> u8 {
  if Env.get("SAVED_BY") == "old" {
    with saved_state.Store = database.open(state.store_options) {
      database.change(rules.no_caller(), (db, _) => state.forget_evenings(edit db))
    }
  }

  main()
}

pub fn play_across_upgrade(scene: fn()) {
  play_with(() => main_without_evenings() catch e { panic("it should start: {e}") }, scene)
}

test "an account that an earlier release disabled loses its waiting promises too" with scenarios {
  play_after_upgrade(() => {
    Cast { ann, bo, cy, sale, sofa } = sofa_for_sale()
    lamp = list_item(ann, sale, "Lamp")
    bo.send(promise_on(lamp, 85))
    for shopper in [bo, cy] { shopper.send(promise_on(sofa, 70)) }
    kill()
    pass_days(1)
    start([])
    pass_days(1)
    expect look_at(cy, sofa).standing == yours(3, 70)
    expect look_at(cy, lamp).standing is :sold(sold) and sold.price == 85
  })
}
