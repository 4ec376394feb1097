// A scene has no memory limit, so this runs the server on a gauge that the test sets.
import net
import runtime
import server/scenarios
import ./main
import ./scene { usual_settings }

pub port Gauge {
  set(percent: Int)
  percent() readonly -> Int
}

pub shared type FakeGauge { pub in_use: Int = 0 }

pub FakeGauge is Gauge {
  fn set(edit self, percent: Int) { @in_use = percent }
  fn percent(self) -> Int { @in_use }
}

// Whether to keep a long reply is the one thing that the store decides without reading the gauge.
pub fn fill_half_of_memory() {
  Gauge.set(55)
  runtime.simulate_memory_shortage(true)
}

data GaugedMemory {}

GaugedMemory is net.ProcessCounters {
  forward take, give, keep, count, watch
  fn measure(self, what: net.Metric) -> Int? {
    match what {
      :memory_limit => 100 << 24
      :memory | :memory_long_lived => Gauge.percent() << 24
      else => net.ProcessCounters.measure(what)
    }
  }
}

fn gauged_main() -> u8 {
  with net.ProcessCounters = GaugedMemory {} { main.main() }
}

pub fn with_gauged_server(settings: [Text], steps: fn()) {
  scenarios.run(gauged_main, settings: usual_settings + settings, steps)
}
