// A student types with `Move on`.
import server/scenarios { HostProcess, run_command, set_disk_fault, wait, write_file }
import ../key_codes { backspace, end, escape, left, pasted }
import ../samples { bag }
import ./driver { press, screen, sign_in, take_only_passage, totals, with_one_level, write_passage }

// Runs the story with a course that has `Move on: yes`, and this one passage.
fn with_moving_on(text: Str, story: fn()) {
  with_one_level(() => {
    write_file("c/course.txt", "Levels: A1\nMove on: yes")
    write_passage("passage", text)
    story()
  })
}

fn open_passage(name: Str) -> HostProcess {
  app = sign_in(name)
  press(app, "\r", "gap 1 of")
  app
}

// Types the keys, and then checks which gap the student is at, and what the screen shows.
fn fill(app: HostProcess, keys: Str, gap: Int, expected: Str) {
  app.type_text(keys)
  wait(1s)
  expect screen(app).contains("gap {gap} of") and screen(app).contains(expected)
}

test "a passage goes by the setting that it was opened with" with scenarios {
  with_one_level(() => {
    write_file("c/course.txt", "Levels: A1\n{each("Move on: no", "")}")
    write_passage("bag", bag)
    app = open_passage("Hal")
    fill(app, "asnd", 1, "It wasnd small a__")
    fill(app, "\t{backspace}", 2, "It wasnd small a__")
    write_file("c/course.txt", "Levels: A1\nMove on: yes")
    fill(app, "xxx", 2, "small axxx grey, a__")

    // A hand-in that fails has read the course again.
    set_disk_fault(:full)
    press(app, "\x04y", "Not saved")
    set_disk_fault(:ok)
    fill(app, "x", 2, "small axxxx grey, a__")
    expect not screen(app).contains("keep typing")

    press(app, "\x04y", "Likely level")
    press(app, escape, "Type your full name")
    press(app, "Ida\r\r", "keep typing")
    write_file("c/course.txt", "Levels: A1")
    fill(app, "asnd", 2, "It was small and grey")
  })
}

test "students type straight on, or still press a key between gaps" with scenarios {
  with_moving_on(bag, () => {
    ana = open_passage("Ana")
    expect screen(ana).contains("keep typing")
    fill(ana, "as", 1, "It was small a__")
    fill(ana, "n", 2, "It was small an_")
    fill(ana, "dndportide", 5, bag)
    press(ana, "\x04y", "5/5")

    take_only_passage("Ben", "Maria lost", "as nd\tnd\rportide")
    take_only_passage("Cy", "Maria lost", "xxndndbookide")
    expect totals() == ["5/5", "5/5", "3/5"]
    printed = run_command("report c").stdout
    expect printed.contains("was (wxx)") and printed.contains("passport (passbook)")
  })
}

test "typing doesn't move into an answer, go round or offer to hand in" with scenarios {
  with_moving_on(bag, () => {
    di = open_passage("Di")
    fill(di, "\tnd{left}xxx", 1, "It wxxx small and grey")
    fill(di, "{end}xxxx", 5, "insxxxx ")
    expect screen(di).contains("It wxxx small") and not screen(di).contains("Hand in this passage?")
  })
}

test "Backspace goes back over a gap's start, to mend the one before" with scenarios {
  with_moving_on(bag, () => {
    ed = open_passage("Ed")
    fill(ed, backspace, 1, screen(ed))
    fill(ed, "axn{backspace}", 2, "It wax small a__")
    fill(ed, backspace, 1, "It wax small a__")
    fill(ed, backspace, 1, "It wa_ small a__")
    fill(ed, "snd", 2, "It was small and grey")
  })
}

test "an accent stays with its letter, and a paste in its gap" with scenarios {
  with_moving_on("Tom came home. The café was very warm.", () => {
    press(open_passage("Flo"), "fe\u{301}ry\x04y", "2/2")
    fill(open_passage("Gus"), pasted("xxxx"), 1, "The caxxxx was ve__ warm.")
  })
}

test "moving on costs no mark for an alternative or a whole word" with scenarios {
  with_moving_on(
    bag.replace("was small", `{was|went} small`).replace("passport", `{passport|passes}`),
    () => { press(open_passage("Ana"), "entandndesinside\x04y", "5/5") },
  )
}

test "right answers that are typed straight on get full marks" with scenarios {
  farm = `Tom has a farm. His {dog|dogs} may seem very angry, but the children are never afraid.`
  with_moving_on(farm, () => {
    for at, keys in [
      "ogsemgryhereaid",
      "ogemgryhereaid",
      "dogseemangrytheareafraid",
      "dogsseemangrytheareafraid",
    ] {
      take_only_passage("Student {at}", "Tom has", keys)
    }

    expect totals() == ["6/6", "6/6", "6/6", "6/6"]
  })
}

test "a whole word has the same room whether it's right or wrong" with scenarios {
  with_moving_on(bag, () => {
    for (name, letter) in [("Ed", "x"), ("Di", "p")] {
      fill(open_passage(name), "asndndpass{letter}", 4, "gap 4 of 5")
    }

    take_only_passage("Flo", "Maria lost", "asndndpassbookide")
    take_only_passage("Gus", "Maria lost", "asndndpassportide")
    take_only_passage("Hal", "Maria lost", "asndndportide")
    expect totals() == ["-", "-", "4/5", "5/5", "5/5"]
    expect run_command("report c").stdout.contains("passport (passbook)")
  })
}

test "an ending that begins with the letters shown isn't taken for a whole word" with scenarios {
  with_moving_on("Tom came home. The eel was very long.", () => {
    press(open_passage("Ana"), "{each("elry", "eelvery")}\x04y", "2/2")
  })
}

// README.md gives this as a known limit.
test "a wrong ending that begins with the letter shown puts a student out of step" with scenarios {
  with_moving_on(bag, () => {
    take_only_passage("Ana", "Maria lost", "as an nd port ide")
    take_only_passage("Ben", "Maria lost", "asanndportide")
    expect totals() == ["4/5", "1/5"]
  })
}

test "the last gap's letters reach it, even if they began a longer answer to the one before"
    with scenarios {
  with_moving_on(`Look. The {tea|teaspoon} here is`, () => {
    ana = open_passage("Ana")
    press(ana, "eas{each("\x04", "\r")}", "Every gap has an answer")
    press(ana, "y", "2/2")
  })
}

test "handing in gives the last gap its ending, though the one before could keep it"
    with scenarios {
  with_moving_on(`Tom has a farm. His {dog|dogs} liked us.`, () => {
    ana = open_passage("Ana")
    press(ana, "ogs\x04", "Every gap has an answer")
    press(ana, "y", "2/2")
  })
}
