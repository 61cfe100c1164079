// Checks the built server over real sockets. The program's path is in PROGRAM, and a free port is
// in PORT.
import exec
import net
import settings
import unix

// Reads until `wanted` has arrived, and returns all that was read.
fn read_until(client: net.Conn, wanted: Str) -> Text {
  var heard = ""
  while not heard.contains(wanted) {
    heard.add((client.next() else panic("the server hung up before {wanted}")).utf8_lossy())
  }

  heard
}

fn main() {
  program = Env.get("PROGRAM") else panic("PROGRAM isn't set")
  port = settings.port("PORT") else panic("PORT isn't set")
  command = exec.any_program(program, ["--listen", "127.0.0.1:{port}"])
  :started(server) = exec.start(command, exec.Start { output: :pipe, error: :inherit })
    else panic("the server didn't start")
  if Exec.stream(server, :output)?.next() is none { panic("the server didn't start") }

  var clients = List<net.Conn>()
  for _ in 0..120 { clients.push(net.connect("127.0.0.1", port)) }
  for i, client in clients { client.add("join p{i} room{i / 6}\n".bytes) }
  for i, client in clients { _ = read_until(client, "P{i} has joined Room{i / 6}.") }

  // On Windows, :term is a kill.
  stopped = exec.stop(server, :term, 10s)
  if stopped is not :exited(0) and Process.system() is not :windows {
    panic("the server didn't stop cleanly")
  }
}
