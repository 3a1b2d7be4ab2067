// These tests run the real main on a simulated machine.
import server/scenarios { CommandResult, run_command, write_file }
import ./script { exchange, public, received, server }

with scenarios

test "saved replies are read from a file, or from standard input" {
  scenarios.run(main, autostart: false, () => {
    text = "{exchange(1, server, public)}\r\n{received(2, server, public)}"
    write_file("replies.txt", text)
    result = run_command("replies.txt")
    expect result.exit_code == 0 and result.stdout.starts_with("Public address: {public}\n")
    expect result.stdout.ends_with("Ignored line 3: it answers no earlier request.\n")
    expect run_command(each("", "-"), input: text) == result
  })
}

test "a byte order mark is dropped, and blank lines and comments are counted" {
  scenarios.run(main, autostart: false, () => {
    result = run_command("", input: "\u{feff}# first\n\n{received(1, server, public)}\n")
    expect result.exit_code == 0
      and result.stdout.ends_with("Ignored line 3: it answers no earlier request.\n")
  })
}

test "a bad option exits with 2" {
  scenarios.run(main, autostart: false, () => {
    result = run_command(each("--nothing", "one.txt two.txt"))
    expect result.exit_code == 2 and result.stdout == ""
  })
}

test "a bad line or a missing file is an error, and nothing is explained" {
  scenarios.run(main, autostart: false, () => {
    expect run_command("", input: "{exchange(1, server, public)}\nsent {server} xyz")
      == CommandResult { exit_code: 1, stderr: "explain: line 3: the datagram isn't in hex\n" }

    missing = run_command("nothing.txt")
    expect missing.exit_code == 1
      and missing.stdout == ""
      and missing.stderr.contains("nothing.txt")
  })
}
