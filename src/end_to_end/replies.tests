// Approving form replies, and sending each once, at the pace.
import server/scenarios { main_host, read_file, run_command, start_command, wait, write_file }
import ../main {
  approve, collect_outbox, counts, deliver, files_in, in_office, letters_on_desk, recover, replied,
  staff, work_once,
}
import ../samples { rivers_form, rivers_letter, with_plea }

with scenarios

test "copies wait for an approved reply, and a letter with additions waits for its reader too" {
  in_office(() => {
    deliver(0, 5, with_plea)
    deliver(4, 5, _ => rivers_letter(6))
    work_once()
    expect replied() == [] and counts(1) == [5, 6, 1, 5, 0, 0, 0]

    approve(1, through: 6)
    work_once()
    expect replied() == [2, 3, 4, 5] and counts(1) == [5, 6, 1, 0, 0, 5, 0]
    expect read_file("office/outbox/reply-2.json")
      == `{"to":"w1@example.org","campaign":1,"letter":2,"body":"Thanks."}` + "\n"

    verdict = each("form", "personal")
    _ = staff("close 1 --reader ann --as {verdict}")
    work_once()
    expect replied().has(1) == (verdict == "form") and counts(1)[2] == 0
  })
}

test "replies keep their pace while mail comes in, and across a restart" {
  in_office(() => {
    deliver(0, 9, writer => rivers_letter(writer))
    work_once()
    approve(1, through: 6)
    running = start_command("-o office work --reader ann --pace 10s")
    wait(5s)
    for sent in 0..3 {
      expect replied().size == sent and letters_on_desk("ann").size == sent
      deliver(20 + sent, 21 + sent, writer => "Case {writer} is stuck.")
      wait(10s)
    }

    running.signal(:kill)
    _ = running.wait_for_exit(1s)
    _ = start_command("-o office work --reader ann --pace 10s")
    wait(9s)
    expect replied().size == 3
    wait(2s)
    expect replied().size == 4
  })
}

test "a reply that's replaced while the worker waits doesn't go out" {
  in_office(() => {
    deliver(0, 5, writer => rivers_letter(writer))
    work_once()
    approve(1, through: 6, reply: "Wrong.")
    _ = start_command("-o office work --reader ann --pace 4s")
    wait(2s)
    approve(1, through: 6, reply: "Right.")
    wait(30s)
    expect replied().size == 5 and files_in("outbox").all(reply => reply.contains("Right."))
  })
}

test "a worker that's stopped while it waits sends nothing early" {
  in_office(() => {
    deliver(0, 5, writer => rivers_letter(writer))
    work_once()
    approve(1, through: 6)
    running = start_command("-o office work --reader ann --pace 1m")
    wait(5s)
    running.signal(:term)
    expect running.wait_for_exit(1s) == 0 and files_in("outbox") == []
  })
}

test "whatever fails, each sender gets exactly one form reply" {
  set_time_limit(120s)
  in_office(() => {
    deliver(0, 2, _ => "Save the old mill.")
    deliver(1, 2, _ => "SAVE THE OLD MILL!")
    work_once("--reader ann --quorum 2")
    approve(1, through: 1)

    simulate(() => { _ = run_command("-o office work --once --reader ann") })
    var sent = collect_outbox()
    recover()
    sent.append(collect_outbox())
    main_host().power_loss()
    work_once()
    sent.append(collect_outbox())
    expect sent == [1, 2]
  })
}

// What the journal says of replies when a crash leaves a draft for letter 6.
type Recorded = no_reply | other_senders | same_sender | later_letter | own_reply

test "after a crash, a draft leaves exactly when its own reply was recorded" {
  recorded = each(Recorded.all)
  writer = if recorded is :same_sender { 0 } else { 5 }
  in_office(() => {
    deliver(0, 5, _ => rivers_form)
    work_once()
    if recorded is not :no_reply { approve(1, through: 2) }

    // A letter that waits for its reader is passed over for its sender's next one.
    deliver(
      writer,
      writer + 1,
      _ => rivers_form + if recorded is :own_reply { "" } else { " Help." },
    )
    work_once()
    if recorded is :later_letter { deliver(5, 6, _ => rivers_form) }
    work_once()
    expect collect_outbox() == match recorded {
      :no_reply => []
      :other_senders | :same_sender => [1, 2, 3, 4, 5]
      :later_letter => [1, 2, 3, 4, 5, 7]
      :own_reply => [1, 2, 3, 4, 5, 6]
    }

    draft = "\{\"to\":\"w{writer}@example.org\",\"campaign\":1,\"letter\":6,\"body\":\"Thanks.\"}\n"
    write_file("office/outbox/.draft", draft)
    if each(true, false) { _ = staff("strike 1 1") }
    work_once()
    expect files_in("outbox") == if recorded is :own_reply { [draft] } else { [] }
  })
}

test "an unrecorded draft is dropped if its letter has a struck line, though other replies have gone" {
  in_office(() => {
    deliver(0, 5, _ => rivers_form)
    work_once()
    approve(1, through: 2, reply: "Thank you.")
    work_once()
    expect collect_outbox() == [1, 2, 3, 4, 5]

    _ = staff("strike 1 1")
    deliver(5, 6, _ => rivers_form)
    work_once()
    write_file(
      "office/outbox/.draft",
      `{"to":"w5@example.org","campaign":1,"letter":6,"body":"Thank you."}`,
    )
    work_once()
    expect files_in("outbox") == []
  })
}
