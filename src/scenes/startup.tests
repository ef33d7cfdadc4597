// Starting the server.
import server/scenarios
import ../main
import ./helpers { receive, with_server }

test "a time limit is a whole number of seconds, from 1 to 86400" with scenarios {
  scenarios.run(main.main, autostart: false, () => {
    option = "{each("--turn", "--idle")} {each("0", "1.5", "86401", "-1", "soon", "2s")}"
    ended = scenarios.run_command("--listen 127.0.0.1:8090 {option}")
    expect ended.exit_code == 2 and ended.stdout == ""
  })
}

test "a server needs an address, and one that's free" with scenarios {
  with_server(() => {
    (options, exit_code) = each(("--listen 127.0.0.1:8090", 1), ("", 2))
    ended = scenarios.run_command(options)
    expect ended.exit_code == exit_code and ended.stdout == ""
    expect receive("ann") == "Welcome to Paper Doll Treaty. What's your name?\n"
  })
}
