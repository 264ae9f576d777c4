// A discussion board that runs once aboard a ship and once ashore. NOTES.md lists what must always
// hold, and README.md says what checks each of those rules.
import cores
import settings
import system
import server/auth
import server/config
import server/http
import server/members
import server/rules
import server/saved_state
import server/saved_state_disk
import ./accounts
import ./exchange
import ./importing
import ./post { Side }
import ./seal
import ./sharing
import ./state { DailyLimit, database }
import ./threads

fn add_routes(edit router: http.Router<Text>) {
  accounts.add_routes(edit router)
  exchange.add_routes(edit router)
  sharing.add_routes(edit router)
  threads.add_routes(edit router)
  router.health("/healthz", () => true)
}

fn sign_in(request: http.SignInRequest) -> auth.SignIn<Text> {
  members.identify_caller(request, database.members())
}

// Data that was started as the other side would give out ids that are already in use.
fn claim_side(side: Side) {
  // On a full disk, even a change that edits nothing may be refused.
  if database.state().side is none {
    database.change(rules.no_caller(), (state, _) => {
      if state.side is none { state.side = side }
    })
  }

  if database.state().side != side {
    fail settings.invalid("SIDE", "this data folder belongs to the other side")
  }
}

// `settings.int` would take an empty value for none, and that has to stop the start too.
fn read_daily_limit() -> DailyLimit {
  given = Env.get("DAILY_POSTS") else return DailyLimit {}
  if given.to_int() is some(posts) and 1 <= posts <= 1_000_000 { return DailyLimit { posts } }
  fail settings.invalid("DAILY_POSTS", "set it to a whole number from 1 to 1000000")
}

fn main() {
  system.private_file_modes()  // so that this machine's other users can't read what it saves
  host = settings.host("HOST") else "127.0.0.1"
  port = settings.port("PORT") else 8080
  side =
    settings.choice("SIDE", Side.all) else fail settings.invalid("SIDE", "set it to ship or shore")
  daily_limit = read_daily_limit()

  // The longest post fits, even if JSON escapes each of its bytes.
  http_config = http.Config { max_body: 131_072, staff_role: accounts.first_operator_role }

  // Check the settings first, since opening the data may upgrade it, and that can't be undone.
  http_config.validate(host)
  seal.check_key()
  with saved_state.Store = saved_state_disk.open(database),
      settings.Given = settings.give(daily_limit) {
    claim_side(side)
    _ = importing.release_rest() catch e {
      Log.line("some held posts won't appear until the next import or start: {e}")
    }

    accounts.add_operator()
    cores.each(config.core_count(port), _ => {
      http.serve(
        host,
        port,
        http_config,
        sign_in,
        http.coded_errors,
        add_routes,
        store: database.upkeep(),
      )
    })
  }
}
