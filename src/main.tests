// A *scene* runs the real main on a simulated network, disk and clock. Those here are about
// connections. The rest are in scenes/, by subject, and share client.tests and setups.tests there.
import server/scenarios { checkpoint, send_sigterm, set_disk_fault, write_bytes }
import ./scenes/client { log_in, next_page, send, start_search }
import ./scenes/setups { publish_kiosk }

with scenarios

const owner_tokens = "OWNER_TOKENS=luigi:luigi-0123456789abcdef,mei:mei-0123456789abcdef"
  + ",luigi-2:luigi-2-0123456789abcdef"

pub fn with_server(scene: fn()) {
  scenarios.run(main, settings: ["--listen", "127.0.0.1:8090", owner_tokens], scene)
}

test "a wrong token or a line that isn't a command closes the connection" {
  (line, answer) = each(
    ("LOGIN guess", `ERR token "that token is wrong"`),
    ("LOGIN", `ERR token "that token is wrong"`),
    ("HELLO", `ERR command "there's no such command"`),
    ("LOGIN {"x".repeat(70_000)}", `ERR bad "a line may have 65536 bytes"`),
  )
  with_server(() => {
    reply = write_bytes("stranger", "{line}\nLOGIN luigi-0123456789abcdef\n", 1s)
    expect reply.bytes() == "{answer}\n"
    expect reply.is_closed()
  })
}

test "a second LOGIN changes whose draft a connection edits, and its search goes on" {
  with_server(() => {
    publish_kiosk()
    expect start_search("luigi", budget: 5000) == "OK 10"
    log_in("luigi", "mei")
    expect send("luigi", `PUT ingredient rice "basic"`) == "OK 1"
    expect send("luigi", "GET ingredient beef").starts_with("ERR missing ")
    expect next_page("luigi") == "10: burger 1000 brioche"

    log_in("chef", "luigi")
    expect send("chef", "DRAFT")
      == `OK {"revision":10,"ingredients":["bacon","beef","brioche","egg","roll","sesame","wrap"],`
        + `"groups":["bread","extras"],"dishes":["burger"]}`
  })
}

test "a shutdown doesn't wait for an idle client" {
  with_server(() => {
    log_in("luigi", "luigi")
    since = checkpoint()
    send_sigterm()
    expect since.exit_codes() == [0]
    expect checkpoint().at - since.at < 1000
  })
}

test "a reply doesn't wait for the requests that were sent after it" {
  with_server(() => {
    log_in("luigi", "luigi")
    set_disk_fault(:slow(2s))
    requests = "GET ingredient salt\nPUT ingredient salt \"basic\"\n"
    expect write_bytes("luigi", requests, 1s).bytes().starts_with("ERR missing ")
    expect write_bytes("luigi", "", 60s).bytes() == "OK 1\n"
  })
}
