// Signing in, a connection's limits, and consoles that are slow.
import server/scenarios { send_sigterm, set_disk_fault, wait, write_bytes, write_bytes_until }
import ./helpers { ask, exchange, lines_of, rows_of, updates, whole_timeline, with_server }

with scenarios

// ## Signing in

test "a stranger is turned away, and the lines after their first aren't run" {
  with_server(() => {
    for (first_line, goodbye) in [
      ("LOGIN ann", "BYE wrong token\n"),
      ("ADD 1:00 sample", "BYE begin with LOGIN and your token\n"),
    ] {
      reply = write_bytes(first_line, "{first_line}\nADD 1:00 sample\n", 1s)
      expect reply.bytes() == goodbye
      expect reply.is_closed()
    }

    expect ask("ann", "ADD 1:00 sample") == "OK 1"
  })
}

test "a second LOGIN isn't a command, so a planner can't become an instructor" {
  with_server(() => {
    expect ask("ann", "LOGIN ivy-0123456789abcdef").starts_with("ERR syntax ")
    expect ask("ann", "SKIP 0:10") == "ERR forbidden that command is for instructors"
  })
}

test "a connection has 60 seconds to sign in, however it spends them" {
  with_server(() => {
    // It types the start of its line after this long, and the rest just before or after the limit.
    pause = each(0s, 55s)
    for name in ["prompt", "late", "silent"] { _ = write_bytes(name, "", 1ms) }
    wait(pause)
    for name in ["prompt", "late"] { _ = write_bytes(name, "LOGIN ", 1ms) }
    wait(59s - pause)
    expect ask("prompt", "bo-0123456789abcdef") == "OK bo planner"
    expect not write_bytes("silent", "", 1ms).is_closed()

    wait(2s)
    for name in ["late", "silent"] {
      reply = write_bytes(name, "", 1s)
      expect reply.bytes() == "BYE timed out\n"
      expect reply.is_closed()
    }

    expect ask("prompt", "ADD 1:00 sample") == "OK 1"
  })
}

// ## Lines

test "a typing mistake doesn't end a member's session, and an instructor can't plan" {
  with_server(() => {
    expect ask("ivy", "\nADD soon").starts_with("ERR syntax")
    expect ask("ivy", "ADD 1:00 sample") == "ERR forbidden that command is for planners"
  })
}

test "a line that's too long ends the connection" {
  with_server(() => {
    reply = write_bytes("ann", "x".repeat(600), 1s)
    expect reply.bytes() == "BYE that line is too long\n"
    expect reply.is_closed()
  })
}

test "a line may have 512 bytes before its newline, and a longer one isn't run" {
  with_server(() => {
    expect ask("ann", "ADD 1:00 sample".pad_end(512)) == "OK 1"
    expect exchange("ann", "ADD 2:00 sample".pad_end(513) + "\n") == ["BYE that line is too long"]
    expect rows_of(updates("ivy"))
      == ["AT 1:00 editable step=1 by=ann action=sample predicted battery=750 free=1600"]
  })
}

test "a member has 60 seconds to finish a line" {
  with_server(() => {
    for name in ["ann", "bo"] { _ = write_bytes(name, "DROP ", 1ms) }
    wait(59s)
    expect ask("ann", "1") == "ERR missing there is no step 1"
    wait(2s)
    expect updates("bo") == ["BYE timed out"]
  })
}

// ## Consoles that watch, stall or paste

test "a console that only watches stays connected, and is told when the server stops" {
  with_server(() => {
    wait(2h)
    send_sigterm()
    expect updates("bo") == ["BYE the server is stopping"]
  })
}

test "a console that stops reading holds nobody up" {
  with_server(() => {
    // Each step changes the predictions for those after it, so Bo is sent far more than 64 KB.
    for id in 1..=60 {
      expect ask("ann", "ADD 1:{(60 - id).zero_pad(2)} turn 12") == "OK {id}"
    }

    expect ask("ivy", "SKIP 0:01") == "OK"

    received = updates("bo")
    for line in whole_timeline() {
      key = if line.starts_with("AT") { line[..7] } else { "NOW" }
      expect received.last_where(each => each.starts_with(key)) == line
    }
  })
}

test "a console is disconnected once it has left an update unread for 60 seconds" {
  with_server(() => {
    // Bo and Ivy are sent more than the 64 KB that the network holds for each of them.
    for id in 1..=60 {
      expect ask("ann", "ADD 1:{(60 - id).zero_pad(2)} turn 12") == "OK {id}"
    }

    wait(55s)
    expect not write_bytes("ivy", "", 1s).is_closed()
    wait(6s)
    expect write_bytes("bo", "", 1s).is_closed()
    expect ask("ivy", "SKIP 0:01") == "OK"
  })
}

test "a console that pastes many commands is kept as up to date as one that watches" {
  with_server(() => {
    _ = updates("bo")
    set_disk_fault(:slow(1s))
    pasted = List.filled_by(30, i => "ADD {i + 1}:00 turn 5\n").join("")
    received = lines_of(write_bytes_until("ann", pasted, 10.5s, _ => false).bytes())
    watched = updates("bo", patience: 1ms)

    saved = watched.count(line => line.starts_with("AT"))
    expect 0 < saved < 30
    expect received.filter(line => not line.starts_with("OK")) == watched
    expect received.count(line => line.starts_with("OK")) == saved
  })
}
