// One call to a server, and the checks that its reply has to pass.
part of servers

data Server { name: Text, client: web.Client }

// Every call only reads, so it's safe to try again. A busy scheduler can be slow to answer.
fn client_for(url: Url) -> web.Client {
  retry = web.Retry { max_attempts: 3, statuses: [429, 500, 502, 503, 504] }
  web.Client { site: web.site(url), timeout: 30s, retry }
}

fn fetch<T: Json + Owned + Equal>(server: Server, path: Url) -> T {
  claim if succeeds {
    web.Client.request never failed
      and any web.Response.parse_json<T> returned reply { reply == result }
  }

  read_reply<T>(server, ask(server, path))
}

// Only a server that has gone wrong sends this much.
const max_reply_bytes = 1 << 30

// This doesn't use get_json, since that stops at 16 MB, which a few thousand jobs can fill.
fn ask(server: Server, path: Url) -> web.Response {
  request = web.Request {
    headers: [("accept", "application/json")],
    max_body: max_reply_bytes,
    decompress: true,
    allow_close_delimited: true,  // JSON that was cut off doesn't parse.
  }

  server.client.request(path, request)
}

// Any reply may have this beside its list, or in place of it.
data Outcome { errors: json.RawJson? }

Outcome is Json

fn read_reply<T: Json + Owned + Equal>(server: Server, response: web.Response) -> T {
  check_clock(server.name, response.headers, Clock.now())

  // This comes first, since a server that has failed may not send its list at all.
  if response.parse_json<Outcome>().errors is some(errors) and errors.json() is not "null" | "[]" {
    fail error.other("the {server.name} server reported an error")
  }

  response.parse_json<T>()
}
