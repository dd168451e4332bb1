// Checks when the built server refuses to start, and the codes that it exits with.
import exec
import net
import settings
import ./client { server_command, verify, with_server }

fn check_exit(command: exec.Command, code: Int, cause: Str) {
  status = exec.run(command, timeout: 30s).status
  verify(status is :exited(actual) and actual == code, "{cause} gives exit code {code}")
}

fn check_second_server(port: net.Port) {
  with_server(port, operator => {
    check_exit(server_command(port + 1), 3, "a folder that's in use")
    check_exit(server_command(port, data: "other-data"), 1, "a port that's in use")
    verify(operator.ask("TOPICS") == "OK 0", "the first server goes on")
  })
}

fn check_session_timeouts(port: net.Port) {
  for timeout in ["99ms", "61m"] {
    check_exit(server_command(port, session_timeout: timeout), 2, "a timeout of {timeout}")
  }

  for (timeout, ms) in [("100ms", 100), ("1h", 3_600_000)] {
    with_server(port, session_timeout: timeout, member => {
      member.ask_all(["CREATE t 1"])
      verify(member.ask("JOIN t g w") == "OK 1 {ms}", "a member is told its timeout of {timeout}")
    })
  }
}

fn main() {
  port = settings.port("PORT") else panic("PORT isn't set")
  check_second_server(port)
  check_session_timeouts(port)
}
