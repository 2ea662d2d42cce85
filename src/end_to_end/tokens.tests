// Where the servers' tokens may be sent, and that they're never shown.
import server/scenarios { Peers, checkpoint, peer_address, run_command }
import ../fixtures/building { Building }
import ../fixtures/tool { command, plant_file, refusal, server_urls }
import ../main { with_main }

with scenarios
with Peers = Building { page_size: 100 }

test "each token goes to its own server and nowhere else" {
  tokens: List<Text> = ["TRENDS_TOKEN=placeholder-t", "METERS_TOKEN=placeholder-m"]
  with_main(plant_file(), server_urls() + tokens, () => {
    since = checkpoint()
    expect run_command(command()).exit_code == 0
    expect since.outgoing_calls("GET /history")
      .all(call => call.header("authorization") == "Bearer placeholder-t")
    expect since.places_reached("placeholder-t") == [:peer("trends")]
    expect since.places_reached("placeholder-m") == [:peer("meters")]
  })
}

// Runs the tool with `token` and `address` for `server`, which is "TRENDS" or "METERS".
fn with_token(server: Str, token: Str, address: Str, scene: fn()) {
  other = if server == "TRENDS" { "METERS" } else { "TRENDS" }
  variables: List<Text> = [
    "{server}_TOKEN={token}",
    "{server}_URL={address}",
    "{other}_URL={peer_address(other.lower_ascii())}",
  ]
  with_main(plant_file(), variables, scene)
}

test "a token for a plain http address is refused in the engineer's own terms" {
  server = each("TRENDS", "METERS")
  with_token(server, "placeholder", "http://{server.lower_ascii()}.example", () => {
    since = checkpoint()
    expect run_command(command()) == refusal(
      2,
      "{server}_TOKEN is set, so {server}_URL has to be an https or a loopback address",
    )
    expect since.outgoing_calls("GET").is_empty()
  })
}

table Host            | text: Str            | is_loopback: Bool {
  name                | "trends.example"     | false
  private             | "10.0.0.1"           | false
  unspecified         | "0.0.0.0"            | false
  below_localhost     | "a.localhost"        | false
  localhost_as_prefix | "localhost.example"  | false
  loopback_as_prefix  | "127.0.0.1.example"  | false
  mapped              | "[::ffff:127.0.0.1]" | false
  localhost           | "localhost"          | true
  capitals            | "LOCALHOST"          | true
  v4                  | "127.0.0.2"          | true
  v6                  | "[::1]"              | true
}

// Nothing answers at these addresses, so one that's accepted ends with exit code 1.
test "however an address is written, a token is refused just if it isn't https or loopback" {
  (scheme, is_encrypted) = each(
    ("http", false),
    ("HTTP", false),
    ("ws", false),
    ("https", true),
    ("HTTPS", true),
    ("wss", true),
  )
  host = each(Host.all)
  with_token("TRENDS", "placeholder", "{scheme}://{host.text}{each("", ":9/https")}", () => {
    run = run_command(command())
    if is_encrypted or host.is_loopback {
      expect run.exit_code == 1 and not run.stderr.contains("placeholder")
    } else {
      expect run
        == refusal(2, "TRENDS_TOKEN is set, so TRENDS_URL has to be an https or a loopback address")
    }
  })
}

test "a token that's malformed is named, and never shown" {
  (token, why) = each(
    (
      "Bearer placeholder",
      "it starts with the scheme, which is added automatically. Set it to just the token",
    ),
    (
      " placeholder",
      "it has to be 1 to 16,384 bytes, with no control characters, line breaks or surrounding spaces",
    ),
  )
  with_token("METERS", token, "https://meters.example", () => {
    expect run_command(command()) == refusal(2, "\"METERS_TOKEN\": {why}")
  })
}
