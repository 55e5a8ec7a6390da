// An engineer's commands, sent to the real server.
import server/scenarios { power_loss, start, write_bytes }
import ./scenes { send, with_server }

with scenarios

test "a trace's name is taken for good once that's confirmed" {
  with_server(() => {
    expect send("before", "TRACE shop") == "OK"
    power_loss()
    start([])
    expect send("after", "TRACE shop") == "ERR exists"
    expect send("after", "TRACES") == "OK 1\nshop uploading 0"
  })
}

test "a line that isn't a command closes the connection, and the lines after it aren't run" {
  with_server(() => {
    reply = write_bytes("stranger", "HELLO\nTRACE shop\n", 1s)
    expect reply.bytes() == "ERR unknown\n"
    expect reply.is_closed()
    expect send("engineer", "TRACES") == "OK 0"
  })
}
