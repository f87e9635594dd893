// What becomes of an alternative when its word or its passage changes, or goes.
import sim
import server/scenarios { read_file, remove_file, run_command, set_disk_fault, wait, write_file }
import ../key_codes { escape }
import ../samples { cat, sea, sky }
import ./driver {
  accept_first, close, open_answers, open_desk, press, reload, rows_on, screen, take_only_passage,
  totals, with_gray, with_gray_given, with_one_level, write_passage,
}

const history_file = "c/remembered.json"

fn retire_sky() {
  remove_file("c/passages/sky.txt")
  write_passage("cat", cat)
}

test "a word that's given a capital keeps its alternatives and its wrong answers" with scenarios {
  with_gray_given(() => {
    take_only_passage("Cy", "Maria looked", "een me")
    desk = accept_first()
    write_passage("sky", `Maria looked up. Oh! {Grey|gray} clouds came.`)
    expect totals() == ["2/2", "1/2"]
    press(desk, "r", "Grey")
    expect rows_on(desk) == ["sky.txt Grey green 1"]
  })
}

test "a word whose apostrophe changes shape keeps its alternatives" with scenarios {
  with_one_level(() => {
    write_passage("tom", "Tom is at home. We don't see him.")
    take_only_passage("Di", "Tom is", "nt im")
    _ = accept_first()
    expect totals() == ["2/2"]
    write_passage("tom", `Tom is at home. We {don’t|dont} see him.`)
    expect totals() == ["2/2"]
  })
}

test "an accepted answer outlasts its passage and its word" with scenarios {
  with_gray_given(() => {
    desk = accept_first()
    take_only_passage("Ben", "Maria looked", "ay me")
    close(desk)
    if each(true, false) { retire_sky() } else { write_passage("sky", sky.replace("grey", "dark")) }

    expect totals() == ["2/2", "2/2"]
    expect run_command("report c").stdout.count("Likely level: A1") == 2
    reopened = open_desk()
    expect not screen(reopened).contains("below A1")
    press(reopened, "\r", "2/2")
  })
}

test "an alternative that was written by hand outlasts its passage, once the screen has loaded it"
    with scenarios {
  with_gray_given(() => {
    write_passage("sky", with_gray)
    close(open_desk())
    retire_sky()
    expect totals() == ["2/2"]
  })
}

test "neither a printed report nor a student's terminal remembers an alternative" with scenarios {
  with_gray_given(() => {
    write_passage("sky", with_gray)
    expect totals() == ["2/2"]
    take_only_passage("Ben", "Maria looked", "ay me")
    retire_sky()
    expect totals() == ["1/2", "2/2"] and read_file(history_file) is none
  })
}

test "an alternative that was withdrawn doesn't come back when its passage goes" with scenarios {
  with_gray_given(() => {
    desk = accept_first()
    write_passage("sky", sky)
    expect totals() == ["1/2"]
    press(desk, "r", "gray")
    retire_sky()
    expect totals() == ["1/2"]
  })
}

test "a word that comes back without its alternative withdraws it" with scenarios {
  with_gray_given(() => {
    desk = accept_first()
    write_passage("sky", sky.replace("grey", "dark"))
    reload(desk)
    expect totals() == ["2/2"]

    write_passage("sky", sky)
    press(desk, "r", "gray")
    expect totals() == ["1/2"] and rows_on(desk) == ["sky.txt grey gray 1"]
  })
}

// What the teacher leaves in a file. Those with no text aren't the sky, or have lost its word.
table Edit     | text: Str? {
  plain        | sky
  with_gray    | with_gray
  longer       | sky.replace("up.", "up high.")
  longer_gray  | with_gray.replace("up.", "up high.")
  capital_gray | with_gray.replace("grey", "Grey")
  word_gone    | none
  other_text   | none
  file_gone    | none
}

// Each edit is to the passage's own file, or else to a copy of it.
type Edits = List<(Edit, Bool)> where it.size <= 5

test "whatever the teacher has done before, only withdrawing an alternative takes its mark away" (
  edits: Edits,
) with scenarios {
  with_gray_given(() => {
    write_passage("sea", sea)
    desk = open_desk()
    var is_right = false, files_with_gray = Set<Text>()
    for (change, is_copy) in edits {
      name = if is_copy { "copy" } else { "sky" }
      if change is :longer | :longer_gray and is_copy { continue }  // That would be a new passage.
      write_passage(name, change.text else match change {
        :word_gone => sky.replace("grey", "dark")
        else => Text(cat)
      })

      if change is :file_gone { remove_file("c/passages/{name}.txt") }
      unloaded = totals()
      reload(desk)
      was_right = replace(edit is_right, not screen(desk).contains("below A1"))
      expect totals() == unloaded and unloaded == [if is_right { "2/2" } else { "1/2" }]
      if change.text is none {
        expect is_right == was_right
      } else if change is :with_gray | :longer_gray | :capital_gray {
        files_with_gray.add(name)
        expect is_right
      } else if files_with_gray.all(file => file == name) {
        expect not is_right
      }
    }
  })
}

test "a history that can't be read is left alone, and all else goes on" with scenarios {
  with_one_level(() => {
    damaged = each("", "?", `{"drafts":[],"newer":1}`)
    write_file(history_file, damaged)
    write_passage("sky", sky)
    take_only_passage("Ana", "Maria looked", "ay me")
    desk = accept_first()
    expect screen(desk).contains("can't be read") and read_file(history_file) == damaged

    printed = run_command("report c")
    expect printed.exit_code == 0 and printed.stderr.contains("remembered.json is damaged")
    expect totals() == ["2/2"]

    remove_file(history_file)
    reload(desk)
    expect not screen(desk).contains("can't")
    retire_sky()
    expect totals() == ["2/2"]
  })
}

test "a remembered mark is missing while the history is damaged, and returns with it"
    with scenarios {
  with_gray_given(() => {
    close(accept_first())
    retire_sky()
    saved = read_file(history_file) else panic("nothing was remembered")
    write_file(history_file, "?")
    printed = run_command("report c")
    expect printed.exit_code == 0 and printed.stderr.contains("remembered.json is damaged")
    expect totals() == ["1/2"]

    write_file(history_file, saved)
    expect totals() == ["2/2"]
  })
}

test "the teacher is told if her alternatives can't be remembered, and r tries again"
    with scenarios {
  with_gray_given(() => {
    write_passage("sky", with_gray)
    set_disk_fault(:full)
    desk = open_desk()
    expect screen(desk).contains("Your alternatives can't be remembered")
    press(desk, "\r", "2/2")

    set_disk_fault(:ok)
    press(desk, escape, "Latest test")
    reload(desk)
    expect not screen(desk).contains("can't")
    retire_sky()
    expect totals() == ["2/2"]
  })
}

test "a terminal that reloads doesn't forget what another accepts at that moment" with scenarios {
  with_gray_given(() => {
    (accepting, reloading) = (open_answers(), open_desk())
    press(accepting, "\r", "Given by")

    // This gives the terminal that reloads something of its own to save.
    write_passage("sea", "Look. The \{sea|ocean} is calm.")
    sim.set_max_delay(5ms)
    simulate(only: [], () => {
      reloading.type_text("r")
      wait(each(0ms, 10ms, 30ms))
      press(accepting, "a", "This list is empty")
      wait(1s)
    })

    retire_sky()
    expect totals() == ["2/2"]
  })
}
