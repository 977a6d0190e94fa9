// Passing a letter to a colleague.
import sim
import tasks
import server/scenarios {
  becomes_true, check_all_or_nothing, check_concurrent, main_host, read_file, run_command,
  start_command, wait,
}
import ../main { deliver, expect_refusal, in_office, letters_on_desk, staff, work_once }
import ../samples { pension, rivers_form, visa }

with scenarios

const passport = "My passport hasn't come, and I fly on Monday."
const kim_and_lou = "--reader kim --reader lou"

// Kim has letter 7, about a visa, and letter 9, which is in no campaign. Lou has letter 8.
fn deliver_three_pleas() {
  deliver(0, 6, _ => rivers_form)
  deliver(6, 9, writer => ["{rivers_form} {visa}", "{rivers_form} {pension}", passport][writer - 6])
  work_once(kim_and_lou)
  expect letters_on_desk("kim") == [7, 9] and letters_on_desk("lou") == [8]
}

test "a passed letter goes to the colleague, who alone can close it" {
  in_office(() => {
    deliver_three_pleas()
    before = [staff("report"), staff("show 7")]
    expect staff("pass 7 --reader kim --to lou") == ""
    work_once(kim_and_lou)
    expect staff("desk lou") == """
      letter 7 from w6@example.org, campaign 1
        Passed on by kim
        + {visa}
      letter 8 from w7@example.org, campaign 1
        + {pension}

      """
    expect staff("desk kim") == "letter 9 from w8@example.org, no campaign\n  + {passport}\n"
    expect [staff("report"), staff("show 7")] == before

    expect_refusal("close 7 --reader kim --as personal", "that letter isn't on this reader's desk")
    expect staff("close 7 --reader lou --as personal") == ""
  })
}

table BadPass | arguments: Str             | message: Str {
  unknown     | "10 --reader kim --to lou" | "there's no letter with that number"
  colleagues  | "8 --reader kim --to lou"  | "that letter isn't on this reader's desk"
  plain_copy  | "1 --reader kim --to lou"  | "that letter isn't on this reader's desk"
  closed      | "7 --reader kim --to lou"  | "that letter has already been read"
  to_oneself  | "9 --reader kim --to kim"  | "a reader can't pass a letter to themselves"
}

test "a pass that's refused changes nothing" {
  bad = each(BadPass.all)
  in_office(() => {
    deliver_three_pleas()
    _ = staff("close 7 --reader kim --as form")
    journal = read_file("office/journal")
    expect_refusal("pass {bad.arguments}", bad.message)
    expect read_file("office/journal") == journal
  })
}

test "a desk names the last reader who passed a letter, on one safe line" {
  in_office(() => {
    deliver_three_pleas()
    odd = "'Max\nletter 1\u{1b}[2J'"
    _ = start_command("-o office work {kim_and_lou} --reader {odd}")
    _ = staff("pass 9 --reader kim --to {odd}")
    wait(2s)
    _ = staff("pass 9 --reader {odd} --to kim")
    wait(2s)
    expect staff("desk {odd}") == ""
      and staff("desk kim")
        .ends_with("no campaign\n  Passed on by Max letter 1\u{fffd}[2J\n  + {passport}\n")
  })
}

test "a letter that has left the colleague's desk no longer says who passed it" {
  in_office(() => {
    deliver_three_pleas()
    _ = staff("pass 7 --reader kim --to lou")
    work_once(kim_and_lou)
    if each(true, false) { work_once("--reader kim") } else { _ = staff("strike 1 1") }
    work_once("--reader lou --desk-size 9")
    expect letters_on_desk("lou").has(7) and not staff("desk lou").contains("Passed")
  })
}

test "a pass overfills no desk, and leaves none idle" {
  in_office(() => {
    deliver_three_pleas()
    options = "{kim_and_lou} --desk-size 1"
    _ = staff("pass 9 --reader kim --to lou")
    expect letters_on_desk("lou") == [8]
    work_once(options)
    expect letters_on_desk("kim") == [7] and letters_on_desk("lou") == [9]

    // Lou has only a passed letter now, so the next one waits, while Kim has something else to
    // read.
    _ = staff("pass 7 --reader kim --to lou")
    work_once(options)
    expect letters_on_desk("kim") == [8] and letters_on_desk("lou") == [9]
    _ = staff("close 8 --reader kim --as personal")
    work_once(options)
    expect staff("desk kim") == "letter 7 from w6@example.org, campaign 1\n  + {visa}\n"

    _ = staff("close 9 --reader lou --as personal")
    work_once(options)
    expect staff("desk kim") == ""
      and staff("desk lou")
        == "letter 7 from w6@example.org, campaign 1\n  Passed on by kim\n  + {visa}\n"
  })
}

test "a letter that's passed to nobody in the pool is handed out as usual, and stays there" {
  in_office(() => {
    deliver_three_pleas()
    before = staff("desk kim")
    colleague = each("luo", "Lou", "''")
    _ = staff("pass 7 --reader kim --to {colleague}")
    for pool in [kim_and_lou, "{kim_and_lou} --reader {colleague}"] {
      work_once(pool)
      expect staff("desk kim") == before and staff("desk {colleague}") == ""
    }
  })
}

test "a pass is over if its letter has nothing left to read when the worker comes to it" {
  in_office(() => {
    deliver_three_pleas()
    _ = staff("strike 1 1")
    work_once(kim_and_lou)
    before = staff("desk kim")
    _ = staff("pass 2 --reader kim --to lou")
    for command in ["strike 1 1 --undo", "strike 1 1"] {
      _ = staff(command)
      work_once(kim_and_lou)
    }

    expect staff("desk kim") == before and not staff("desk lou").contains("Passed")
  })
}

test "whatever fails, a pass happens whole or not at all, and lasts if it was accepted" {
  set_time_limit(120s)
  in_office(() => {
    deliver_three_pleas()
    check_all_or_nothing("-o office pass 7 --reader kim --to lou", reads: ["-o office desk kim"])
  })
}

test "whatever fails in the worker, a passed letter ends on the colleague's desk alone" {
  set_time_limit(120s)
  in_office(() => {
    deliver_three_pleas()
    _ = staff("pass 9 --reader kim --to lou")
    _ = staff("pass 7 --reader kim --to luo")
    main_host().power_loss()
    command = "-o office work --once {kim_and_lou} --desk-size 1"
    simulate(() => { _ = run_command(command) })
    expect not letters_on_desk("kim").any(letter => letters_on_desk("lou").has(letter))

    expect run_command(command).exit_code == 0
    main_host().power_loss()
    expect letters_on_desk("kim") == [7]
      and staff("desk lou")
        == "letter 9 from w8@example.org, no campaign\n  Passed on by kim\n  + {passport}\n"
  })
}

test "a pass and another command at once act as if one ran after the other" {
  set_time_limit(120s)
  pass = "-o office pass 7 --reader kim --to lou"
  other = each("pass 7 --reader kim --to max", "close 7 --reader kim --as form", "strike 1 1")
  (first, second) = each((pass, "-o office {other}"), ("-o office {other}", pass))
  in_office(() => {
    deliver_three_pleas()
    check_concurrent(first, second, reads: ["-o office report", "-o office desk kim"])
  })
}

test "readers who swap letters at once, while the worker runs, each get the other's" {
  set_time_limit(120s)
  desk_size = each(2, 3)
  in_office(() => {
    deliver_three_pleas()
    simulate(only: [], () => {
      sim.set_max_delay(50ms)
      running = start_command("-o office work {kim_and_lou} --desk-size {desk_size}")
      passes = ["7 --reader kim --to lou", "9 --reader kim --to lou", "8 --reader lou --to kim"]
      codes = tasks.map(passes, arguments => run_command("-o office pass {arguments}").exit_code)
      expect becomes_true(1m, () => ["kim", "lou"].map(letters_on_desk) == [[8], [7, 9]])
      running.signal(:term)
      expect running.wait_for_exit(5s) == 0

      // On the smaller desks, the other passes can push letter 8 or 9 across before its own pass
      // comes. That one is then refused, and its letter names nobody.
      refused = codes.find(1)
      expect codes == match refused {
        some(1) if desk_size == 2 => [0, 1, 0]
        some(2) if desk_size == 2 => [0, 0, 1]
        else => [0, 0, 0]
      }

      expect staff("desk lou").contains("campaign 1\n  Passed on by kim\n")
      expect staff("desk lou").contains("no campaign\n  Passed on by kim\n") == (refused != 1)
      expect staff("desk kim").contains("Passed on by lou") == (refused != 2)
    })
  })
}
