// A student takes a test, while terminals, files and the disk may go wrong.
import sim
import server/scenarios {
  HostProcess, becomes_true, power_loss, run_command, set_disk_fault, wait, write_file,
}
import ../key_codes { escape }
import ../samples { bag, cat, sea }
import ./driver {
  all_right, answer, open_desk, press, press_all, screen, sign_in, with_course, with_one_level,
  write_passage,
}

// Returns the opening sentence on the screen, which tells the sample's passages apart.
fn passage_on(app: HostProcess) -> Text? {
  shown = screen(app)
  (_, rest) = shown.cut_text("It is ")
  sentence = (try rest).cut('.').0
  if sentence == "raining" { none } else { sentence }
}

test "a student climbs, descends and gets a level, and then the next one can start" with scenarios {
  with_course(() => {
    app = sign_in("Ana", "Welcome. ")
    answer(app, "A2", all_right)
    answer(app, "B1", "ts")
    answer(app, "A2", "ts he x x er")  // "sumer" is the teacher's alternative.
    answer(app, "B1", "", "Likely level: A2")
    expect screen(app).contains("Total  9/20  45%      3/8  37%    6/12  50%")

    press(app, escape, "Type your full name")
    expect not screen(app).contains("Ana")
    press(app, " \rBen\r", "Welcome. ")
    press(app, escape, "Type your full name")
    app.type_text(escape)
    expect app.wait_for_exit(1s) == 0
  })
}

test "handing in and leaving both ask first" with scenarios {
  with_course(() => {
    app = sign_in("Ana")
    press(app, "\r", "Our ca__ like t__ sunny gar___, especially i_ late\n sum___.")
    press(app, "ts\r\r\r\r\r", "You've left 4 gaps empty.")
    press(app, "n{escape}", "Leave this passage?")
    press(app, "nmer\x03", "Leave this passage?")
    press(app, "n", "Our cats like t__ sunny gar___, especially i_ late\n summer.")
    press(app, "\x03y", "Type your full name")
    press(app, "ana\r", "Your test goes on")
    app.type_text("\x03")
    expect app.wait_for_exit(1s) == 130
  })
}

test "both questions can be answered either way with Caps Lock on" with scenarios {
  with_course(() => {
    app = sign_in("Ana")
    press(app, "\r", "sunny")
    (key, question, after_yes) = each(
      ("\x04", "Hand in this passage?", "Your answers are saved"),
      ("\x03", "Leave this passage?", "Type your full name"),
    )
    press(app, key, question)
    press(app, "NTS", "Our caTS like")
    press(app, "{key}Y", after_yes)
  })
}

test "a student who has seen everything is told so" with scenarios {
  with_course(() => {
    app = sign_in("Ana")
    for level in ["A2", "A2", "A1", "A1", "B1", "B1"] {
      press(app, "\r", "in {level}.")
      press(app, "\x03yAna\r", "Welcome back")
    }

    press(app, "\r", "No level can be given")
    press(app, escape, "Type your full name")
    press(app, "Ana\r", "This is a new test")
    press(app, "\r", "You've seen every passage")
  })
}

test "an alternative that's added while a student's terminal is running counts there"
    with scenarios {
  with_course(() => {
    app = sign_in("Ana")
    press(app, "\r", "in A2.")
    for (name, text) in samples.passage_files() {
      write_file("c/passages/{name}", text.replace("garden", `{garden|garlic}`))
    }

    press(app, "ts he lic\x04y", "Your answers are saved")
    answer(app, "B1", "")
    answer(app, "A2", "ts he lic")
    answer(app, "B1", "", "Likely level: A2")
  })
}

test "a student carries on with the last course that loaded, while a file is faulty"
    with scenarios {
  with_course(() => {
    app = sign_in("Ana")
    for (name, text) in samples.passage_files() {
      write_file("c/passages/{name}", text.replace("garden", `{garden|garlic}`))
    }

    press(app, "\r", "in A2.")
    write_file("c/passages/z.txt", "Level: A1\nLook. The [big dog.")
    press(app, "ts he lic\x04y", "Your answers are saved")
    press(app, "\r", "in B1.")
  })
}

test "three terminals that open a passage at once, under one name, get different ones"
    with scenarios {
  with_course(() => {
    // The simulator's own delays could otherwise add up to more than `press` waits for.
    sim.set_max_delay(5ms)
    apps = [sign_in("Ana"), sign_in("ANA"), sign_in("ana")]
    simulate(only: [], () => press_all(apps, "\r", "gap 1 of 5"))
    expect Set.of(apps.filter_map(app => passage_on(app))).size == 3

    simulate(only: [], () => press_all(apps, "{all_right}\x04y", "Your answers are saved"))
    app = sign_in("Ana")
    answer(app, "B1", all_right)
    answer(app, "B1", all_right, "25/25 100%")
  })
}

test "a pass at one terminal climbs, after a fail at another" with scenarios {
  with_course(() => {
    first = sign_in("Ana")
    press(first, "\r", "in A2.")
    answer(sign_in("Ana"), "A2", "")
    press(first, "{all_right}\x04y", "Your answers are saved")
    press(first, "\r", "in B1.")
  })
}

test "Enter shows the result of a test that has ended at another terminal" with scenarios {
  with_one_level(() => {
    for (name, text) in [("bag", bag), ("cat", cat), ("sea", sea)] { write_passage(name, text) }
    first = sign_in("Ana")
    press(first, "\r\x04y", "There's another passage when you're ready")
    resuming = sign_in("Ana", "Your test goes on")
    press(sign_in("Ana"), "\r\x04y", "Likely level: below A1")

    printed = run_command("report c")
    expect printed.stdout.count(".txt") == 2
    press_all([first, resuming], "\r", "Likely level: below A1")
    expect run_command("report c") == printed
    _ = open_desk(expected: "below A1")
    press(sign_in("Ana", "This is a new test"), "\r", "passage 1 · gap 1")
  })
}

test "a passage isn't shown until it's saved as seen" with scenarios {
  with_course(() => {
    app = sign_in("Ana")
    set_disk_fault(:full)
    press(app, "\r", "The passage can't be opened")
    expect not app.terminal_output().contains("sunny")
    set_disk_fault(:ok)
    press(app, "\r", "sunny")
  })
}

test "answers that can't be saved stay on the screen, to be handed in again" with scenarios {
  with_course(() => {
    app = sign_in("Ana")
    press(app, "\r", "sunny")
    set_disk_fault(:full)
    press(app, "{all_right}\x04y", "Not saved")
    expect screen(app).contains("Our cats like the sunny garden")
    set_disk_fault(:ok)
    press(app, "\x04y", "Your answers are saved")
    press(app, "\r", "in B1.")
  })
}

test "whatever fails, a passage that was shown and answers that were saved are remembered"
    with scenarios {
  with_course(() => {
    first = sign_in("Ana")
    var shown: Text? = none
    simulate(() => {
      first.type_text("\r")
      if becomes_true(2s, () => passage_on(first) is not none) {
        shown = passage_on(first)
        first.type_text("{all_right}\x04y")
        wait(2s)
      }
    })

    was_saved = screen(first).contains("Your answers are saved")
    power_loss()
    second = sign_in("Ana")
    press(second, "\r", if was_saved { "in B1." } else { "gap 1 of 5" })
    expect passage_on(second) != shown
  })
}

test "a signal stops the program, and the open passage stays used" with scenarios {
  with_course(() => {
    first = sign_in("Ana")
    press(first, "\r", "sunny")
    shown = passage_on(first)
    first.signal(:term)
    expect first.wait_for_exit(6s) == 143

    second = sign_in("Ana", "Your test goes on")
    press(second, "\r", "in A2.")
    expect passage_on(second) != shown
  })
}
