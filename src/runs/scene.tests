// The tests in this folder run the real main on a simulated machine, against the fake gateway in
// site.tests. Each begins by playing a Scene.
import server/scenarios { Peers, peer_address, write_file }
import ../main
import ./site { Fridge, Site, day, times }

with scenarios
with Peers = Site.new()

// A job for one customer, whose `terms` are the fields that give its limits and alarms.
pub data Scene {
  fridges: List<Fridge>,
  allowance: Int = 1000,
  window: (Int, Int) = (0, day),
  terms: Text = `"max_total_minutes":60,"max_continuous_minutes":30`,
}

const freeze = `{"name":"freeze","below_celsius":-0.5,"max_continuous_minutes":60}`
pub const heat = `{"name":"heat","above_celsius":8,"max_continuous_minutes":600}`
pub const usual_alarms = "\"alarms\":[{freeze},{heat}]"

// A customer with those alarms, and no limits of its own.
pub const alarmed = Scene { fridges: [], allowance: 100, terms: usual_alarms }

// Puts the refrigerators behind the gateway and writes the job file. The steps start the command.
pub fn Scene.play(self, steps: fn()) {
  Peers.install(@fridges, @window.1)
  files: [(Str, [u8])] = [("job.json", @job_file([@customer("clinic")]).bytes)]
  scenarios.run(main.main, autostart: false, files: files, steps)
}

// Changes the job between two runs.
pub fn Scene.rewrite_job(self) { write_file("job.json", @job_file([@customer("clinic")])) }

pub fn Scene.job_file(self, customers: [Text]) -> Text {
  (from, to) = @window
  "\{{times(from, to)},\"allowance\":{@allowance},\"customers\":[{customers.join(",")}]}"
}

pub fn Scene.customer(self, name: Str) -> Text {
  units = @fridges.map(each => "\{\"id\":\"{each.id}\",\"memory_minutes\":{each.memory}}")
  safe = `"safe_celsius":{"low":2,"high":8}`
  "\{\"name\":\"{name}\",{safe},{@terms},\"units\":[{units.join(",")}]}"
}

// These options suit a scene whose units answer within seconds.
pub const brisk = "--wait 20s --poll 50ms"

pub fn command(options: Str = "") -> Text {
  "job.json --gateway {peer_address("gateway")} --state state --poll 1m {options}".trim()
}
