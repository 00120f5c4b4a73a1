// Helpers for the scripts, which run the built server with real sockets and files. Each is run in
// an empty folder, with the program's path in PROGRAM, a free port in PORT, and its address in URL.
import exec
import json { Json }
import settings
import web

pub const office_token: Literal = "the-office-token-of-this-script"

pub data Added { id: Text, token: Text = "" }
pub Added is Json

pub data Period { name: Text, minutes: Int }
pub Period is Json

pub data Mark { student: Text, mark: Text }
pub Mark is Json

pub data Page<T> { items: List<T>, next: Text? }
pub Page<T: Json> is Json

// Starts the server, and waits until it says that it's ready.
pub fn start() -> exec.Child {
  program = settings.program("PROGRAM") else panic("PROGRAM isn't set")
  options = exec.Start {
    output: :pipe,
    overrides: exec.any_environment(),
    settings: [exec.EnvVar { name: "OFFICE_TOKENS", value: "clerk:{office_token}" }],
  }

  :started(server) = exec.start(program, options) else panic("the server didn't start")
  if Exec.stream(server, :output)?.next() is none { panic("the server didn't start") }
  server
}

pub fn client(token: Str) -> web.Client {
  url = settings.url("URL") else panic("URL isn't set")
  web.Client { site: web.site(url), auth: web.bearer_from_secret(copy token, url) }
}

pub fn send(from: web.Client, method: Literal, path: Url, body: Str = "") {
  _ = from.request(path, web.Request { method, body: :bytes("application/json", copy body.bytes) })
}

pub fn timed<E>(what: Str, work: fn() fails E) {
  started = Clock.monotonic()
  work()
  Console.print("{what}: {(Clock.monotonic() - started).ms()} ms")
}
