// stump-verdict --listen HOST:PORT --map FILE
//
// A UDP server that tells a forest auditor whether a stump lies in a permitted cutting area. It
// keeps nothing between requests, so a handheld whose datagram was lost just sends it again.

must only panic explicitly

import cli
import io
import net
import serving
import tasks
import ./forest { Forest }
import ./limits
import ./map_file
import ./proofs/promised
import ./protocol

data Options is cli.Cli {
  listen: net.Address,  // where handhelds send their requests
  map: cli.File,        // the JSON file that describes the forest
}

// Nothing is sent but the replies of `handle_datagram`.
claim never uses Udp except [net.listen_udp, Udp.receive, Udp.reply]
claim never uses Udp.reply except [handle_datagram]

// Every answer comes from the file that --map names, as `map_file.parse` read it.
claim before handle_datagram(_, forest, _) {
  any cli.read<Options>(_, _, _, _, _) returned options {
    any io.read(path, _) returned source {
      path == options.map.path() and map_file.parse(source) returns parsed and parsed == forest
    }
  }
}

data Datagram { sender: net.Peer, bytes: List<u8> }

fn next_datagram(socket: net.Socket) -> tasks.Next<Datagram> {
  claim before Udp.receive(_, into, max_bytes) {
    into.is_empty() and max_bytes == promised.max_request_bytes
  }

  claim if result is :ok(datagram) {
    last Udp.receive returned :ok(_, sender) and datagram.sender == sender
  }

  var bytes = List<u8>()
  match Udp.receive(socket, edit bytes, limits.max_request_bytes) {
    :ok(_, sender) => :ok(Datagram { sender, bytes })
    :refused | :timed_out => :not_yet
    :closed | :canceled | :malformed => :done
  }
}

fn handle_datagram(socket: net.Socket, forest: Forest, datagram: Datagram) {
  // The sender gets the reply to its own datagram, once, if there is one.
  claim before Udp.reply(_, to, bytes) {
    to == datagram.sender
      and protocol.reply_to(forest, datagram.bytes) is some(reply)
      and bytes == reply.bytes
  }

  claim Udp.reply.calls.size
    == if protocol.reply_to(forest, datagram.bytes) is none { 0 } else { 1 }

  reply = protocol.reply_to(forest, datagram.bytes) else return

  // A reply that can't be sent is like one that's lost on the way: the handheld asks again.
  _ = Udp.reply(socket, datagram.sender, reply)
}

// Returns true if it was canceled, and false if the socket failed.
fn serve(socket: net.Socket, forest: Forest) -> Bool {
  claim before handle_datagram(_, _, datagram) {
    any next_datagram(_) returned next { next == :ok(datagram) }
  }

  tasks.workers<Datagram>(
    limits: tasks.request_limits,
    () => next_datagram(socket),
    datagram => handle_datagram(socket, forest, datagram),
  )
  tasks.is_canceled()
}

// The exit code is 2 for a bad option or map, and 1 for any other failure.
fn main() -> u8 {
  options = cli.read<Options>("stump-verdict")
  forest = map_file.parse(io.read(options.map.path())) catch e {
    return io.report(2, "stump-verdict: can't use the map: {e}")
  }

  _serving = serving.begin()
  socket = net.listen_udp(options.listen.host, options.listen.port)
  port = LocalPort.of_socket(socket) else panic("an open UDP socket has a port")
  Console.line("listening on {options.listen.line_with_port(port)}")
  was_told_to_stop =
    tasks.cancel_when(() => serve(socket, forest), () => { _ = Signal.wait_for_term() })
  if was_told_to_stop { 0 } else { io.report(1, "stump-verdict: the socket failed") }
}
