// fridge-detail JOB --gateway URL
//
// Judges each refrigerator in the job file, and prints a report.
import cli
import io
import settings
import sockets
import ./fleet { Fleet, Plan }
import ./gateway
import ./job
import ./span
import ./worker

// Judges vaccine refrigerators against their customers' limits, and fetches detail where the
// verdict is in doubt.
data Options {
  job: cli.File,
  gateway: cli.Setting,      // the address of the gateway that relays to the units
  wait: Duration = 6h,       // how long to go on after the window ends, or from now if it has ended
  patience: Interval = 10m,  // how long a reply may take before the unit is asked again
  poll: Interval = 10s,      // how often to read the gateway's feed
}

Options is cli.Cli { job as "JOB", gateway as "--gateway URL" }

type Interval = Duration where it > 0s, "must be more than 0s"

const name = "fridge-detail"
const failed: u8 = 2

fn run(options: Options) -> u8 {
  url = settings.parse_url(options.gateway.setting())
    else return cli.report(cli.invalid(name, "--gateway must be an http or https URL"))
  given = job.parse(io.read(options.job.path())) catch job.Invalid(e) {
    return io.report(failed, "fridge-detail: {options.job}: {e}")
  }

  now = Clock.now()
  plan = Plan {
    window: given.window,
    allowance: 0,
    patience: options.patience,
    deadline: max(now, span.start_of(given.window.to)) + options.wait,
  }

  setup = worker.Setup { gateway: gateway.at(url), poll: options.poll }
  outcome = worker.run(Fleet.new(plan, given.units, [], now), setup)
  as_cleanup(() => io.write_stdout(outcome.text))
  outcome.exit_code
}

fn main() -> u8 {
  options = cli.read<Options>(name) catch e { return cli.report(e) }
  (exit_code, received) = sockets.until_signal([:int, :term, :hup], 10s, () => {
    run(options) catch e { io.report(failed, "fridge-detail: {e}") }
  })

  if received is some(signal) { Signals.exit_with_signal(signal) }
  exit_code
}
