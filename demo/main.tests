import system { FakeEnv, FakeLog, FakeStdout }

test "each sample finds the operation that was meant" {
  var stdout = FakeStdout.new()
  code = with Console = edit stdout, Env = FakeEnv.new(), Log = FakeLog.new() { main() }
  printed = stdout.out.utf8_lossy()
  expect code == 0
  expect printed.contains("{samples[0]}\nblur: (Image, Float) -> Image  [exact]\n")
  expect printed.contains("{samples[1]}\nmix: ('a, 'a, Float) -> 'a  [converted, cost 3]\n")
  expect printed.contains("{samples[2]}\nmap: (List<'a>, Fn<'a, 'b>) -> List<'b>  [reordered]\n")
}
