// These tests run the real main on a simulated machine.
import server/scenarios { CommandResult, run_command, write_file }
import ./script { exchange, own_ipv4, own_ipv6, public, received, sent, server }

with scenarios

test "saved replies are read from a file, or from standard input" {
  scenarios.run(main, autostart: false, () => {
    text = "{exchange(1, server, public)}\r\n{received(2, server, public)}"
    write_file("replies.txt", text)
    result = run_command("replies.txt")
    expect result.exit_code == 0 and result.stdout.starts_with("Public address: {public}\n")
    expect result.stdout.ends_with("Ignored line 3: it answers no earlier request.\n")
    expect run_command(each("", "-"), input: text) == result
  })
}

test "a byte order mark is dropped, and blank lines and comments are counted" {
  scenarios.run(main, autostart: false, () => {
    result = run_command("", input: "\u{feff}# first\n\n{received(1, server, public)}\n")
    expect result.exit_code == 0
      and result.stdout.ends_with("Ignored line 3: it answers no earlier request.\n")
  })
}

test "a bad option exits with 2" {
  scenarios.run(main, autostart: false, () => {
    result = run_command(each("--nothing", "one.txt two.txt"))
    expect result.exit_code == 2 and result.stdout == ""
  })
}

test "a bad line or a missing file is an error, and nothing is explained" {
  scenarios.run(main, autostart: false, () => {
    expect run_command("", input: "{exchange(1, server, public)}\nsent {server} xyz")
      == CommandResult { exit_code: 1, stderr: "explain: line 3: the datagram isn't in hex\n" }

    missing = run_command("nothing.txt")
    expect missing.exit_code == 1
      and missing.stdout == ""
      and missing.stderr.contains("nothing.txt")
  })
}

const through_nat64 = "[64:ff9b::c633:6401]:3478"

fn run_on(lines: [Text]) -> CommandResult { run_command("", input: lines.join("\n")) }

const refused_at_line_5 = CommandResult {
  exit_code: 1,
  stderr: "explain: line 5: the replies took different routes, and each route needs its own file\n",
}

test "a direct IPv6 reply isn't compared with one through NAT64" {
  scenarios.run(main, autostart: false, () => {
    direct = "[2001:db8:9::1]:3478"
    result = run_on([
      "local {own_ipv6}",
      exchange(1, direct, own_ipv6),
      exchange(2, through_nat64, public),
      exchange(3, direct, own_ipv6),
      exchange(4, through_nat64, public),
    ])
    expect result == refused_at_line_5
  })
}

test "a reply through NAT64 is explained if it's the only route" {
  scenarios.run(main, autostart: false, () => {
    result = run_on(["local {own_ipv6}", exchange(1, through_nat64, public)])
    expect result.exit_code == 0
      and result.stdout.starts_with("Public address: {public}\nTranslation: yes\n")
  })
}

test "a reply from a carrier's network isn't compared with one from the Internet" {
  scenarios.run(main, autostart: false, () => {
    (near, far) = (exchange(1, "100.64.0.9:3478", "100.64.1.20:5000"), exchange(2, server, public))
    expect run_on(["local {own_ipv4}", each("{near}\n{far}", "{far}\n{near}")]) == refused_at_line_5
  })
}

const sample: [u8] = embed "../../examples/replies.txt"

fn run_sample_with(local_line: Str) -> CommandResult {
  run_command("", input: sample.utf8_lossy().replace("local {own_ipv4}", local_line))
}

test "a dual-stack socket's IPv4 record is explained" {
  scenarios.run(main, autostart: false, () => {
    result = run_sample_with(each("local [::]:40000", "local [2001:db8:1:1::20]:0"))
    expect result == run_sample_with("") and result.exit_code == 0
    expect result.stdout.starts_with("Public address: {public}\nTranslation: undetermined\n")
    expect result.stdout.cut_text("Mapping").1
      == run_command("", input: sample.utf8_lossy()).stdout.cut_text("Mapping").1
  })
}

test "any other mix of families is refused" {
  scenarios.run(main, autostart: false, () => {
    refused = CommandResult {
      exit_code: 1,
      stderr: "explain: line 3: IPv4 and IPv6 take different routes, so save them in different files\n",
    }

    expect run_sample_with("local {own_ipv6}") == refused
    expect run_on(["local [::]:40000", sent(1, server), sent(2, "[2001:db8:9::1]:3478")]) == refused
  })
}

const unknown_addresses: [Str; 7] = [
  "0.0.0.0:40000", "[::]:40000", "[::ffff:0.0.0.0]:1", "224.0.0.1:1", "[ff02::1]:1", "10.0.0.2:0",
  "[fd00::2]:0",
]

test "a `local` line that counts as unknown changes nothing, whichever families follow" {
  scenarios.run(main, autostart: false, () => {
    parts: [Text; 4] = [
      "",
      exchange(1, server, public),
      exchange(2, "[::ffff:198.51.100.2]:3478", public),
      exchange(3, "[2001:db8:9::1]:3478", own_ipv6),
    ]
    rest = "{each(parts)}\n{each(parts)}"
    expect run_on(["local {each(unknown_addresses)}", rest]) == run_on(["", rest])
  })
}

test "a `local` line that counts as unknown can still only come once, before any datagram" {
  scenarios.run(main, autostart: false, () => {
    unknown = "local {each(unknown_addresses)}"
    known = "local {own_ipv6}"
    lines = each([unknown, unknown], [unknown, known], [known, unknown], [sent(1, server), unknown])
    expect run_on(lines) == CommandResult {
      exit_code: 1,
      stderr: "explain: line 2: `local` can only come once, before any datagram\n",
    }
  })
}

test "a line of the other family is refused for its other mistake, if it has one" {
  scenarios.run(main, autostart: false, () => {
    (line, reason) = each(
      ("local [2001:db8:1:1::20]:40000", "`local` can only come once, before any datagram"),
      ("sent [2001:db8:9::1]:3478 xyz", "the datagram isn't in hex"),
    )
    expect run_on([sent(1, server), line])
      == CommandResult { exit_code: 1, stderr: "explain: line 2: {reason}\n" }
  })
}

fn refused_for_cr(line: Int) -> CommandResult {
  CommandResult { exit_code: 1, stderr: "explain: line {line}: lines have to end in LF or CR LF\n" }
}

test "lines that end in CR alone are refused, and those that end in CR LF are read" {
  scenarios.run(main, autostart: false, () => {
    text = sample.utf8_lossy()
    expect run_command("", input: text.replace("\n", "\r")) == refused_for_cr(1)
    expect run_command("", input: "{text}# my phone's port\rreused\n") == refused_for_cr(11)

    explained = run_command("", input: text.replace("\n", "\r\n"))
    expect explained.exit_code == 0 and explained == run_command("", input: text)
  })
}

test "a CR between any two lines is refused, unless one is blank and so nothing is lost" {
  scenarios.run(main, autostart: false, () => {
    lines: [Text; 7] = ["", " \t\r", "#", "reused", "reused # a", "local {public}", sent(1, server)]
    (a, b, ending) = (each(lines), each(lines), each("", "\n", "\r\n"))
    result = run_command("", input: "\n{a}\r{b}{ending}")
    if a.is_blank() or b.is_blank() {
      expect result.exit_code == 0 and result == run_on([a, b])
    } else {
      expect result == refused_for_cr(2)
    }
  })
}
