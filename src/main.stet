// fridge-detail JOB --gateway URL --state FOLDER
//
// Judges each refrigerator in the job file, and prints a report.
import cli
import io
import settings
import sockets
import tasks
import ./alarm
import ./fleet { Fleet, Plan }
import ./gateway
import ./job
import ./ledger
import ./span
import ./unit
import ./worker

// Judges vaccine refrigerators against their customers' limits, and fetches detail where the
// verdict is in doubt.
data Options {
  job: cli.File,
  gateway: cli.Setting,      // the address of the gateway that relays to the units
  state: cli.File,           // the folder that records how much of the allowance is spent
  wait: Duration = 6h,       // how long to go on after the window ends, or from now if it has ended
  patience: Interval = 10m,  // how long a reply may take before the unit is asked again
  poll: Interval = 10s,      // how often to read the gateway's feed
}

Options is cli.Cli {
  job as "JOB", gateway as "--gateway URL", state as "--state FOLDER"
}

type Interval = Duration where it > 0s, "must be more than 0s"

// A request is sent only once its cost is on the disk, and nothing else can send one.
claim before gateway.Gateway.ask(_, sent) inside worker.send {
  ledger.Ledger.charge(request: sent) returned _
}

claim never uses network except [gateway.Gateway.ask, gateway.Gateway.read]

// Nothing but the ledger's own code can change its file.
claim never uses files except [
  files.read,
  io.make_folders,
  io.lock,
  ledger.open,
  ledger.Ledger.charge,
  ledger.Ledger.refund,
]

claim never uses ledger.Ledger.refund except [worker.send]
claim never uses fleet.Fleet.refund except [worker.send]

// Summaries are judged only where a signal can stop it. A new unit has none.
claim never uses alarm.judge except [unit.Unit.new, worker.judge_all]

const name = "fridge-detail"
const failed: u8 = 2

fn run(options: Options) -> u8 {
  // It returns 0 only after it has printed a line for every unit in the job, all within limits.
  claim if succeeds and result == 0 {
    any job.parse returned given {
      any worker.run returned outcome {
        outcome.lists(given.units)
          and not outcome.has(:exceeded)
          and not outcome.has(:unknown)
          and io.printed() == outcome.text().bytes
      }
    }
  }

  // The worker starts from the job's allowance and all that the ledger has paid for, which is read
  // after taking the folder's lock. That the lock is then kept is only tested.
  claim before ledger.open(_) { io.lock returned _ }
  claim before worker.run(all, _, _) {
    (last job.parse returned given
        and all.plan.allowance == given.allowance
        and all.plan.window == given.window)
      and (last ledger.open returned (_, paid)
        and all.budget.spent == paid.sum(request => request.pieces))
  }

  claim worker.run.calls.size <= 1

  url = settings.parse_url(options.gateway.setting())
    else return cli.report(cli.invalid(name, "--gateway must be an http or https URL"))
  given = job.parse(io.read(options.job.path())) catch job.Invalid(e) {
    return io.report(failed, "fridge-detail: {options.job}: {e}")
  }

  // Two workers on one ledger would each spend all that's left. A signal doesn't stop these steps,
  // since the report needs them.
  state = options.state.path()
  as_cleanup(() => io.make_folders(state))
  _lock = as_cleanup(() => io.lock("{state}/", 0s)) catch io.Error { reason: :busy, .. } {
    return io.report(failed, "fridge-detail: another worker is using {options.state}")
  }

  (spending, earlier) = as_cleanup(() => ledger.open(state))
  now = Clock.now()
  plan = Plan {
    window: given.window,
    allowance: given.allowance,
    patience: options.patience,
    deadline: max(now, span.start_of(given.window.to)) + options.wait,
  }

  setup = worker.Setup { gateway: gateway.at(url), ledger: spending, poll: options.poll }
  outcome = worker.run(Fleet.new(plan, given.units, earlier, now), given.units, setup)
  tasks.uncanceled(forever, () => io.write_stdout(outcome.text()))
  outcome.exit_code()
}

fn main() -> u8 {
  // Only `--help` exits with 0 in any other way.
  claim if result == 0 { run returned 0 or cli.read<Options> failed _ }

  options = cli.read<Options>(name) catch e { return cli.report(e) }
  (exit_code, received) = sockets.until_signal([:int, :term, :hup], 10s, () => {
    run(options) catch e { io.report(failed, "fridge-detail: {e}") }
  })

  if received is some(signal) { Signals.exit_with_signal(signal) }
  exit_code
}
