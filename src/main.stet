// chillers PLANT --from TIME --to TIME
//
// Reads each chiller's histories from the two building servers, and reports how efficiently it ran
// at each load.
import cli
import error
import io
import net
import settings
import system
import tasks
import web
import ./account { Account }
import ./align { Records }
import ./evaporator { Water }
import ./history { History, Span, WholeSecond }
import ./meters { Meters }
import ./operation { Operation }
import ./plant { Chiller, Plant }
import ./report
import ./trends { Trends }
import ./units { Quantity }

// Shows how efficiently each chiller runs at each load. TRENDS_URL and METERS_URL say where the two
// servers are, and TRENDS_TOKEN and METERS_TOKEN are sent to them if they're set.
data Options {
  plant: cli.File,    // a JSON file that lists the chillers
  from: WholeSecond,  // the start of the period, such as 2026-07-01T00:00:00-05:00
  to: WholeSecond,    // the end of the period, which isn't part of it
} where from < to, "--from has to be before --to"

Options is cli.Cli { plant as "PLANT", from as "--from TIME", to as "--to TIME" }

data Servers { trends: Trends, meters: Meters }

// `source` is a point or a meter, and the server that has it.
data Unreadable { source: Text, why: Text }

// A missing address is reported before anything about a token.
fn connect() -> Servers {
  trends_url = required_url("TRENDS_URL")
  meters_url = required_url("METERS_URL")
  Servers {
    trends: Trends { api: client_for(trends_url, "TRENDS_URL", "TRENDS_TOKEN") },
    meters: Meters { api: client_for(meters_url, "METERS_URL", "METERS_TOKEN") },
  }
}

fn required_url(name: Literal) -> Url {
  settings.url(name) else fail settings.invalid(name, "isn't set")
}

// Building servers are slow, and every call only reads, so one that fails can be made again.
fn client_for(url: Url, url_name: Literal, token_name: Literal) -> web.Client {
  retry = web.Retry { statuses: [429, 500, 502, 503, 504], first_delay: 1s }
  var client = web.Client { site: web.site(url), timeout: 60s, retry }
  if settings.has(token_name) {
    require_safe_address(token_name, url_name, url)
    client.auth = web.bearer_from_env(token_name, url)
  }

  client
}

// The HTTP library refuses the same addresses, but its advice is for a programmer.
fn require_safe_address(token_name: Literal, url_name: Literal, url: Url) {
  origin = Url.raw_parts(url.origin()) else panic("a setting's URL has a valid origin")
  is_loopback = origin.host is some(host) and net.is_loopback(host.lower_ascii())
  if origin.scheme == "https" or is_loopback { return }
  fail error.other("{token_name} is set, so {url_name} has to be an https or a loopback address")
}

// The time that's read from both servers: `period`, and enough on each side to judge its edges like
// the rest. A meter's interval isn't known until its server answers, so this allows for the
// longest.
// - The period may begin late in an interval. Before that one come the startup time and two more,
//   which show whether the chiller was already running.
// - It may end early in an interval, and the next shows whether the chiller was about to stop.
//
// The trends are read from one freshness limit earlier still. So this also sets how long before the
// period a stop in the water can be seen, which README.md gives as a limit.
fn span_to_read(plant: Plant, period: Span) -> Span {
  // That's three hourly intervals before and two after. The claim has its own figure for an hour,
  // so that it doesn't follow a slip in the constant.
  claim result.start == period.start - plant.startup_minutes * 60 - 3 * 3600
  claim result.end == period.end + 2 * 3600

  Span {
    start: period.start - plant.startup_minutes * 60 - 3 * meters.max_interval_seconds,
    end: period.end + 2 * meters.max_interval_seconds,
  }
}

// Whether `found` is what the trend server had for `point`, and has this freshness limit.
spec fn is_trend(found: History, point: Str, quantity: Quantity, minutes: Int, span: Span) -> Bool {
  found.limit == minutes * 60
    and any Trends.history(_, asked, kind, _, asked_span) returned answer {
      asked == point and kind == quantity and asked_span == span and identical(answer, found)
    }
}

// Whether each history is its own sensor's, with the plant file's limit for that sensor.
spec fn is_water_of(water: Water, plant: Plant, chiller: Chiller, span: Span) -> Bool {
  limits = plant.freshness_minutes
  is_trend(water.flow, chiller.flow, :flow, limits.flow, span)
    and is_trend(water.entering, chiller.entering, :temperature, limits.temperature, span)
    and is_trend(water.leaving, chiller.leaving, :temperature, limits.temperature, span)
}

// Whether there's a history just if the chiller has a condenser point, and it's that point's.
spec fn is_condenser_of(found: History?, plant: Plant, chiller: Chiller, span: Span) -> Bool {
  minutes = plant.freshness_minutes.temperature
  if chiller.condenser is some(point) {
    found is some(sensor) and is_trend(sensor, point, :condenser, minutes, span)
  } else {
    found is none
  }
}

// Whether `running` has this chiller's own meter, and the plant file's settings for it.
spec fn is_operation_of(running: Operation, plant: Plant, chiller: Chiller, span: Span) -> Bool {
  running.running_watts == chiller.running_kw.units
    and running.startup_seconds == plant.startup_minutes * 60
    and any Meters.history(_, meter, asked_span) returned power {
      meter == chiller.meter and asked_span == span and identical(power, running.power)
    }
}

fn read_water(server: Trends, plant: Plant, chiller: Chiller, span: Span) -> Water {
  claim if succeeds { is_water_of(result, plant, chiller, span) }

  limits = plant.freshness_minutes
  Water {
    flow: read_point(server, chiller.flow, :flow, limits.flow, span),
    entering: read_point(server, chiller.entering, :temperature, limits.temperature, span),
    leaving: read_point(server, chiller.leaving, :temperature, limits.temperature, span),
  }
}

fn read_condenser(server: Trends, plant: Plant, chiller: Chiller, span: Span) -> History? {
  claim if succeeds { is_condenser_of(result, plant, chiller, span) }

  read_point(server, try chiller.condenser, :condenser, plant.freshness_minutes.temperature, span)
}

fn read_point(server: Trends, point: Str, quantity: Quantity, minutes: Int, span: Span) -> History {
  server.history(point, quantity, minutes * 60, span) catch e {
    fail Unreadable { source: "{point} from the trend server", why: e.operator_message() }
  }
}

fn read_operation(server: Meters, plant: Plant, chiller: Chiller, span: Span) -> Operation {
  claim if succeeds { is_operation_of(result, plant, chiller, span) }

  power = server.history(chiller.meter, span) catch e {
    fail Unreadable { source: "{chiller.meter} from the meter server", why: e.operator_message() }
  }

  Operation(power, chiller.running_watts(), plant.startup_minutes * 60)
}

// The two servers are read at the same time, but each is asked for only one page at a time.
fn study(servers: Servers, plant: Plant, chiller: Chiller, period: Span) -> Account {
  // An account rests only on histories that were read to their end, under the plant file's
  // settings.
  claim before account.of_period(records, judged, band_watts, bands) {
    asked = span_to_read(plant, period)
    is_operation_of(records.operation, plant, chiller, asked)
      and is_water_of(records.water, plant, chiller, asked)
      and is_condenser_of(records.condenser, plant, chiller, asked)
      and records.left_out == plant.stretches_of(chiller.name)
      and judged == period
      and band_watts == plant.band_watts()
      and bands.unit == plant.condenser_unit
      and bands.width == plant.condenser_band_width
  }

  claim if succeeds {
    last account.of_period returned found and identical(found, result)
  }

  span = span_to_read(plant, period)
  ((water, condenser), operation) = tasks.all(
    () => (
      read_water(servers.trends, plant, chiller, span),
      read_condenser(servers.trends, plant, chiller, span),
    ),
    () => read_operation(servers.meters, plant, chiller, span),
  )
  records = Records { operation, water, condenser, left_out: plant.stretches_of(chiller.name) }
  account.of_period(records, period, plant.band_watts(), plant.condenser_bands())
}

fn complain(exit_code: u8, message: Str) -> u8 {
  io.report(exit_code, "chillers: {system.unquoted_line(message)}")
}

fn main() -> u8 {
  // The report is for the plant and the period that were asked for.
  claim before report.text(plant, period, _) {
    any settings.json_file<Plant> returned file { identical(file, plant) }
      and any cli.read<Options> returned options {
        period.start == options.from.seconds() and period.end == options.to.seconds()
      }
  }

  // Chillers are never compared if only some of them have a condenser point.
  claim before report.text(plant, _, _) {
    every one in plant.chillers, other in plant.chillers {
      (one.condenser is none) == (other.condenser is none)
    }
  }

  // A stretch is never ignored because its chiller's name is misspelled.
  claim before report.text(plant, _, _) {
    every entry in plant.leave_out {
      if entry.chiller is some(name) {
        any chiller in plant.chillers { chiller.name == name }
      }
    }
  }

  // The report is written as it is, and has each chiller's own account, in the plant file's order.
  claim before io.write_stdout(printed) { last report.text returned text and printed == text.bytes }
  claim before report.text(plant, period, accounts) {
    every index, chiller in plant.chillers {
      any study(_, used_plant, studied, span) returned found {
        identical(used_plant, plant)
          and studied == chiller
          and span == period
          and index < accounts.size
          and identical(found, accounts[index])
      }
    }
  }

  // If a history can't be read, there's no report, and the exit code says so.
  claim if study failed _ { result == 1 and not io.write_stdout called }
  claim if result == 1 { study failed _ }

  // Apart from --help, the exit code is only 0 once the report has been written.
  claim if result == 0 { io.write_stdout returned _ or cli.read<Options> failed _ }

  options = cli.read<Options>("chillers") catch e { return cli.report(e) }
  plant = settings.json_file<Plant>(options.plant.path()) catch e { return complain(2, "{e}") }
  if plant.mistake() is some(message) { return complain(2, message) }
  servers = connect() catch e { return io.report(2, "chillers: {e}") }

  period = Span { start: options.from.seconds(), end: options.to.seconds() }
  var accounts = List<Account>()
  for chiller in plant.chillers {
    accounts.push(study(servers, plant, chiller, period) catch e {
      return complain(1, "can't read {e.source}: {e.why}")
    })
  }

  io.write_stdout(report.text(plant, period, accounts)) catch e {
    return complain(3, "the report is incomplete: {e}")
  }

  0
}
