// Helpers for the tests in end_to_end/, which run the real main, and the real Python, on a
// simulated machine.
import addr { Net }
import server/scenarios { CommandResult }

pub fn with_tool(scene: fn()) {
  scenarios.run(
    main,
    autostart: false,
    files: [
      ("offices", "# Offices\n10.0.0.0/24\n10.0.2.0/24\n"),
      ("hosts", "10.0.8.0\n10.0.8.2/31\n"),
      ("guests", "10.0.1.128/25\n"),
      ("printer", "10.0.8.1\n"),
      ("typos", "10.0.0.1/24\n10.0.4.0/24\nten\n"),
      ("lab", "2001:db8::/64\n2001:db8:0:2::1-2001:db8:0:3:ffff:ffff:ffff:ffff\n"),
      ("empty", ""),
    ],
    scene,
  )
}

pub fn refusal(exit_code: u8, messages: [Str]) -> CommandResult {
  CommandResult { exit_code, stderr: messages.map(message => "allowlist: {message}\n").join("") }
}

pub fn entries_in(report: Str) -> List<Net> {
  report.lines().filter(line => not line.starts_with("#")).map(line => {
    addr.parse_net(line.cut(' ').0) else panic("a line that isn't a comment is an entry")
  })
}
