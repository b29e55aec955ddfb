// A test that's `with main` can call main, which opens the example as my.table. Time is
// simulated, so waiting takes no time. A test of several programs needs simulated.tests instead.
import sockets { FakeSignals }
import system { FakeDisk, FakeEnv, FakeLog, FakeStdin, FakeStdout }
import unix { FakeTerminal }
import ./samples

fn disk_with_example() -> FakeDisk {
  var disk = FakeDisk.new()
  disk.files["my.table"] = samples.thermostat_text().into_bytes()
  disk
}

with Env = FakeEnv { vars: Map(), arguments: ["my.table"] },
  Fs, Disk, FileInfo, FileControl = disk_with_example(),
  Log = FakeLog.new(),
  Signals = FakeSignals.new(),
  Stdin = FakeStdin { input: [], stays_open: true },
  Stdout, Console = FakeStdout.new(),
  Terminal = FakeTerminal.new()
