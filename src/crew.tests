// What the scenes share: the two servers, and what people do with them.
import json
import url
import server/scenarios { Reply, TestClient, TestHost, anonymous, as_user, host, main_host, wait }
import ./main

pub const voyage_key = "the-key-of-this-voyage"
const first_operator: [Str] = ["OPERATOR_NAME=radio", "OPERATOR_PASSWORD=radio-password"]

pub fn with_ship(scene: fn()) {
  key = "BUNDLE_KEY={voyage_key}"
  scenarios.run(main.main, settings: first_operator + ["SIDE=ship", key], scene)
}

// Starts a second server on a machine of its own, and returns its operator.
pub fn start_shore(key: Str = voyage_key, settings: [Str] = []) -> TestClient {
  place = "SIDE=shore HOST=0.0.0.0 HOSTS=shore PORT=8090"
  host("shore").start_service("{place} BUNDLE_KEY={key} {(first_operator + settings).join(" ")}")
  wait(1s)
  log_in("radio", at: "shore")
}

pub fn credentials(name: Str) -> Text {
  json.object().put("name", name).put("password", "{name}-password").finish()
}

pub fn log_in(name: Str, at: Str = "127.0.0.1") -> TestClient {
  as_user(name)
    .with_host(at)
    .with_login(anonymous().with_host(at).post("/login", credentials(name)))
}

pub fn add_member(operator: TestClient, name: Str) -> TestClient {
  expect operator.post("/members", credentials(name)).status() == 201
  log_in(name, at: operator.host)
}

pub fn new_thread(title: Str) -> Text {
  json.object().put("title", title).put("text", "Hello").finish()
}

// Returns the new thread's id.
pub fn open_thread(author: TestClient, title: Str) -> Text {
  author.post("/threads", new_thread(title)).text_at("id")
}

// Opens a thread, unless an earlier call with this `i` already has.
pub fn post_once(author: TestClient, i: Int) -> Reply {
  author.with_header("idempotency-key", "key-{i}").post("/threads", new_thread("Ice"))
}

pub fn write_letters(author: TestClient, count: Int) {
  thread = json.object().put("title", "Log").put("text", "a".repeat(count)).finish()
  expect author.post("/threads", thread).status() == 201
}

pub fn send_reply(author: TestClient, to: Str, text: Str) -> Reply {
  author.post("/posts/{to}/replies", json.object().put("text", text).finish())
}

// Returns the reply's id.
pub fn reply(author: TestClient, to: Str) -> Text { send_reply(author, to, "Yes").text_at("id") }

pub fn mark_read(reader: TestClient, thread: Str, bookmark: Str) -> Int {
  reader.post("/threads/{thread}/read", json.object().put("bookmark", bookmark).finish()).status()
}

// Returns one field of each item in a list, as JSON, with spaces between them and no quotes.
pub fn column(page: Reply, list: Str, field: Str) -> Text {
  cells = List.filled_by(page.int_at("{list}.size"), i => page.json_at("{list}.{i}.{field}"))
  cells.join(" ").replace(`"`, "")
}

// The export may be refused, but a bundle has to fit in any `max_bytes` among the options.
pub fn send_export(operator: TestClient, options: Str = "") -> Reply {
  exported = operator.post("/bundles/export{options}", "")
  limit = url.find_param(options.trim_prefix("?"), "max_bytes")?.to_int() else 1_000_000
  expect exported.status() != 200 or exported.body.size <= limit
  exported
}

// Returns the bundle.
pub fn export_from(operator: TestClient, options: Str = "") -> Text {
  exported = send_export(operator, options)
  expect exported.status() == 200
  exported.body
}

// Exports until no file's bytes are left. Only the first export is given `resend`.
pub fn export_all(operator: TestClient, options: Str, resend: Bool = false) -> List<Reply> {
  var exports = List<Reply>()
  loop {
    exported = send_export(operator, "{options}&resend={resend and exports.is_empty()}")
    expect exported.status() == 200
    exports.push(exported)
    if exported.header("bytes-left") == "0" { return exports }
  }
}

pub fn import_into(operator: TestClient, bundle: Str) -> Reply {
  operator.post("/bundles/import", bundle)
}

// Takes one bundle across, and returns how many posts appeared.
pub fn carry(from: TestClient, to: TestClient) -> Int {
  import_into(to, export_from(from)).int_at("appeared")
}

// Takes one bundle across, and returns the export's response.
pub fn deliver(from: TestClient, to: TestClient, options: Str = "") -> Reply {
  exported = send_export(from, options)
  expect exported.status() == 200 and import_into(to, exported.body).status() == 200
  exported
}

fn machine_of(client: TestClient) -> TestHost {
  if client.host == "shore" { host("shore") } else { main_host() }
}

pub type Backup = Map<Text, List<u8>>

// Stops the client's server, copies its disk, and starts it again.
pub fn back_up(side: TestClient) -> Backup {
  machine = machine_of(side)
  machine.kill()
  backup = machine.edit_disk(disk => copy disk.files)
  start_again(machine)
  backup
}

pub fn restore(side: TestClient, backup: Backup) {
  machine = machine_of(side)
  machine.power_loss()
  machine.edit_disk(disk => { disk.files = backup })
  start_again(machine)
}

fn start_again(machine: TestHost) {
  machine.start()
  wait(1s)
}

pub fn sees_split(member: TestClient) -> Bool {
  json.decode<Bool>(member.get("/link").json_at("diverged"))
}

pub fn send_file(member: TestClient, bytes: [u8], name: Str = "cast14.csv") -> Reply {
  member.call_with_bytes("POST", "/files?name={name.percent_encode()}", bytes)
}

pub fn post_with(author: TestClient, upload_ids: List<Text>) -> Reply {
  thread = json.object().put("title", "Casts").put("text", "Hello").put("files", upload_ids)
  author.post("/threads", thread.finish())
}

// Uploads the files, and returns the id of a new thread that has them.
pub fn share(author: TestClient, files: [List<u8>]) -> Text {
  post_with(author, files.map(bytes => send_file(author, bytes).text_at("id"))).text_at("id")
}

// Returns the state of one of a thread's files, and how much of it has been received.
pub fn progress(member: TestClient, thread: Str, n: Int = 1) -> Text {
  (page, file) = (member.get("/threads/{thread}"), "posts.0.files.{n - 1}")
  "{page.text_at("{file}.state")} {page.int_at("{file}.received")}"
}

pub fn request(member: TestClient, post: Str, n: Int = 1) -> Int {
  member.post("/posts/{post}/files/{n}/request", "").status()
}
