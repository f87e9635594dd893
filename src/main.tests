// These tests are of starting the program. Those of using it are in end_to_end/.
import sim
import server/scenarios {
  CommandResult, HostProcess, power_loss, read_file, remove_file, run_command, set_disk_fault, wait,
  write_file,
}
import ./end_to_end/driver {
  accept_first, all_right, answer, bag_file, close, open_answers, open_desk, press, press_all,
  reload, rename_bag, rows_on, screen, seen_all, sign_in, take_only_passage, totals, with_course,
  with_gray, with_gray_given, with_one_level, write_passage,
}
import ./key_codes { down, escape }
import ./samples { bag, cat, sea, sky }

// Runs the story on a simulated machine that has these files, where it can start the program.
pub fn with_files(files: [(Str, [u8])], story: fn()) {
  scenarios.run(main, autostart: false, files: files, story)
}

test "a faulty course is refused before the screen opens" with scenarios {
  with_course(() => {
    write_file("c/passages/x.txt", "Level: C2\nOne. Two three four")
    expect run_command("student c") == CommandResult {
      exit_code: 1,
      stderr: "reading-level: passages/x.txt: \"C2\" isn't one of the levels in course.txt\n",
    }
  })
}

test "a setting that's neither yes nor no is refused" with scenarios {
  with_course(() => {
    setting = each("Move on", "Cut capitals")
    write_file("c/course.txt", "{samples.settings}\n{setting}: {each("maybe", "")}")
    expect run_command("student c") == CommandResult {
      exit_code: 1,
      stderr: "reading-level: course.txt: \"{setting}\" has to be yes or no\n",
    }
  })
}

test "it says so if there's no terminal" with scenarios {
  with_course(() => {
    ended = run_command("student c")
    expect ended.exit_code == 1 and ended.stderr.contains("can't use the terminal")
  })
}

test "the teacher sees a wrong answer, accepts it, and the level changes" with scenarios {
  with_course(() => {
    desk = open_desk(expected: "Nobody has taken the test yet")

    app = sign_in("Ana")
    answer(app, "A2", all_right)
    answer(app, "B1", "ts he lic")
    answer(app, "A2", all_right)
    answer(app, "B1", "ts he lic", "Likely level: A2")
    press(desk, "r", "Ana")
    press(desk, "\r", "Rarer words missed: garden (garlic), summer")

    for (name, text) in samples.passage_files() {
      write_file("c/passages/{name}", text.replace("garden", `{garden|garlic}`))
    }

    press(desk, escape, "Latest test")
    press(desk, "r\r", "Likely level: B1")
    close(desk)
  })
}

test "the teacher previews her passages, and a faulty edit is named" with scenarios {
  with_course(() => {
    write_file("c/passages/z.txt", "Level: A1\nLook. The \{big|large} dog.")
    desk = open_desk("\t", "z.txt")
    press(desk, "{down}{down}\r", "Look. The big (or large) dog.")
    expect screen(desk).contains(`"large" doesn't begin with "b", so it has to be typed in full.`)

    write_file("c/passages/z.txt", "Level: A1\nLook. The [big dog.")
    press(desk, escape, "Common gaps")
    press(desk, "r", "Not reloaded. passages/z.txt: a [ has no ] after it")
    write_file("c/results/x.json", "?")
    remove_file("c/passages/z.txt")
    press(desk, "r", "results/x.json is damaged")
    expect not screen(desk).contains("z.txt")
  })
}

test "the reports can be printed, and a damaged one is named" with scenarios {
  with_course(() => {
    expect run_command("report c") == CommandResult {}
    answer(sign_in("Ben"), "A2", all_right)
    answer(sign_in("Ana"), "A2", "ts")
    printed = run_command("report c")
    expect printed.exit_code == 0 and printed.stdout.starts_with("Ana, test 1, ")
    expect printed.stdout.contains("=\n\nBen, test 1, ")

    write_file("c/results/x.json", "?")
    again = run_command("report c")
    expect again.exit_code == 1 and again.stdout == printed.stdout
    expect again.stderr.starts_with("reading-level: results/x.json is damaged")
  })
}

test "a later alternative counts in a passage that's renamed and corrected" with scenarios {
  with_one_level(() => {
    write_passage("bag", bag)
    take_only_passage("Ana", "Maria lost", "as nd nd book ide")
    expect run_command("report c").stdout.contains("Total   4/5")
    rename_bag(bag.replace("grey", "green").replace("passport", `{passport|passbook}`))
    expect run_command("report c").stdout.contains("Total   5/5")
  })
}

const ana_file = "c/results/ana_24d4b96f58da6d4a.json"
const ana_keys = "as nd  book"

const class_rows: List<Text> = [
  "bag.txt passport passbook 2",
  "bag.txt was went 1",
  "bag.txt and all 1",
  "bag.txt and all 1",
  "bag.txt inside insect 1",
]

// Runs the story once three students have handed in bag.txt.
fn with_class(story: fn()) {
  with_one_level(() => {
    write_passage("bag", bag)
    take_only_passage("Ana", "Maria lost", ana_keys)
    take_only_passage("Ben", "Maria lost", "as nd nd PASSBOOK ide")
    take_only_passage("Cy", "Maria lost", "ent ll ll port ect")
    story()
  })
}

test "the teacher's third list has the class's wrong answers" with scenarios {
  with_class(() => {
    desk = open_answers()
    expect rows_on(desk) == class_rows

    write_file("c/results/ana-laptop.json", read_file(ana_file) else panic("no record"))
    press(desk, "r\t", "Latest test")
    press(desk, "{down}{down}\r", "Ben, test 1")
    expect screen(desk).contains("passport (passbook)")
    press(desk, escape, "Latest test")
    press(desk, "\t\t", "Word")
    expect rows_on(desk) == class_rows

    remove_file(bag_file)
    write_passage("cat", cat)
    press(desk, "r", "This list is empty")
  })
}

fn changes_on(desk: HostProcess) -> List<Text> {
  screen(desk).lines().filter(line => line.contains("→")).map(line => Text(line.trim()))
}

fn now_at_a1(names: [Str]) -> List<Text> {
  names.map(name => Text("{name}, test 1: below A1 → A1"))
}

test "an answer's page has its text, its students and the results that it would change"
    with scenarios {
  with_class(() => {
    desk = open_answers()
    press(desk, "\r", "Given by Ana, Ben.")
    expect screen(desk)
      .contains("lost her bag. It was small and grey, and her passbook was inside it.")
    expect changes_on(desk) == now_at_a1(["Ana"])
    press(desk, escape, "Word")
    expect rows_on(desk) == class_rows and read_file(bag_file) == "Level: A1\n{bag}"
  })
}

test "the page has a change for a student whose empty gap would become right" with scenarios {
  with_one_level(() => {
    write_passage("tom", "Tom came home. He went right into town.")
    take_only_passage("Ana", "Tom came", "nt in")
    take_only_passage("Ben", "Tom came", "nt")
    desk = open_answers()
    expect rows_on(desk) == ["tom.txt into in 1"]
    press(desk, "\r", "Given by Ana.")
    expect changes_on(desk) == now_at_a1(["Ana", "Ben"])
  })
}

fn holds_bag(text: Str) -> Bool { read_file(bag_file) == "Level: A1\n{text}" }

const with_passbook: Text = bag.replace("passport", `{passport|passbook}`)

test "an accepted answer is in the file, the lists, the reports and later tests" with scenarios {
  with_class(() => {
    record = read_file(ana_file)
    desk = open_answers()
    press(desk, "\r", "Given by")
    press(desk, "a", "Word")
    expect holds_bag(with_passbook) and rows_on(desk) == class_rows[1..]
    press(desk, "\t", "Latest test")
    expect screen(desk).lines().filter(line => line.contains("below A1")) is [only]
      and only.contains("Cy")
    expect totals() == ["3/5", "5/5", "1/5"] and read_file(ana_file) == record

    press(sign_in("Ana"), "\r", seen_all)
    di = sign_in("Di")
    press(di, "\r", "It w__ small a__ grey, a__ her pass____ was ins___ it.")
    press(di, "as nd nd book ide\x04y", "5/5 100%")
  })
}

test "accepting keeps every other byte, and the teacher's place in the list" with scenarios {
  with_class(() => {
    start = "\u{feff}Level: A1\r\n\r\nMaria lost her bag.\r\nIt was small and grey,"
    write_file(bag_file, "{start} and her passport was \{inside|insides} it.\r\n")
    desk = open_answers()
    press(desk, "{down.repeat(3)}\r", "No result would change.")
    press(desk, "a", "Word")
    expect rows_on(desk) == class_rows[..3] + class_rows[4..] and totals()[2] == "2/5"
    press(desk, "\r", `"insect" for "inside"`)
    expect changes_on(desk) == now_at_a1(["Cy"])
    press(desk, "a", "Word")
    expect read_file(bag_file)
      == "{start} \{and|all} her passport was \{inside|insides|insect} it.\r\n"
    press(desk, "\r", "small all grey")
  })
}

test "nothing is accepted into a file that has changed, nor if it can't be an alternative"
    with scenarios {
  with_class(() => {
    desk = open_answers()
    press(desk, "\r", "Given by")
    write_passage("bag", bag.replace("small", "tiny"))
    press(desk, "a", "bag.txt has changed")
    expect holds_bag(bag.replace("small", "tiny"))
    press(desk, escape, "Word")
    press(desk, "r\r", "tiny")
    press(desk, "a", "Word")

    take_only_passage("Di", "Maria lost", "a|b")
    press(desk, "r", "wa|b")
    press(desk, "\ra", "Not accepted. An alternative can't have |")
    expect holds_bag(with_passbook.replace("small", "tiny"))
  })
}

table Obstacle     | reason: Str {
  removed          | "bag.txt has changed"
  made_faulty      | "bag.txt has changed"
  given_order_mark | "bag.txt has changed"
  other_is_faulty  | "the course doesn't load. passages/cat.txt"
  disk_is_full     | "the file can't be written"
}

test "the teacher is told what else stopped an answer from being accepted" with scenarios {
  with_class(() => {
    desk = open_answers()
    press(desk, "\r", "Given by")
    obstacle = each(Obstacle.all)
    match obstacle {
      :removed => rename_bag(bag)
      :made_faulty => write_passage("bag", "[{bag}")
      :given_order_mark => write_file(bag_file, "\u{feff}Level: A1\n{bag}")
      :other_is_faulty => write_passage("cat", "[{cat}")
      :disk_is_full => set_disk_fault(:full)
    }

    before = read_file(bag_file)
    press(desk, "a", obstacle.reason)
    expect read_file(bag_file) == before
  })
}

test "a hand-in that alters the changes is shown before anything is accepted" with scenarios {
  with_class(() => {
    desk = open_answers()
    press(desk, "\r", "Given by")
    take_only_passage("Di", "Maria lost", ana_keys)
    press(desk, "a", "Given by Ana, Ben, Di.")
    expect holds_bag(bag) and changes_on(desk) == now_at_a1(["Ana", "Di"])

    // This one alters nothing.
    take_only_passage("Ed", "Maria lost", "as nd nd book ide")
    press(desk, "a", "Word")
    expect holds_bag(with_passbook)
  })
}

test "so is a new pass mark, or an alternative in a copy of the passage" with scenarios {
  with_class(() => {
    desk = open_answers()
    press(desk, "\r", "Given by")
    if each(true, false) {
      write_file("c/course.txt", "Levels: A1\nPass mark: 70")
    } else {
      write_passage("copy", with_passbook)
    }

    press(desk, "a", "No result would change.")
    expect holds_bag(bag) and screen(desk).contains("Not accepted yet")
    press(desk, "a", "Word")
    expect holds_bag(with_passbook)
  })
}

test "an answer is accepted for a word that has alternatives for one of its parts" with scenarios {
  with_one_level(() => {
    write_passage("tom", `Tom writes books. A well-{known|read} man sells them.`)
    take_only_passage("Ana", "Tom writes", "made lls")
    desk = open_answers()
    expect rows_on(desk) == ["tom.txt well-known well-made 1"]
    press(desk, "\ra", "This list is empty")
    take_only_passage("Ben", "Tom writes", "known lls")
    take_only_passage("Cy", "Tom writes", "read lls")
    expect totals() == ["2/2", "2/2", "2/2"]
  })
}

fn open_anas_answer() -> HostProcess {
  write_passage("bag", bag)
  take_only_passage("Ana", "Maria lost", ana_keys)
  desk = open_answers()
  press(desk, "\r", "Given by")
  desk
}

fn try_accepting(desk: HostProcess) {
  desk.type_text("a")
  wait(2s)
}

test "whatever fails, the passage is the old one or the new one, as the teacher was told"
    with scenarios {
  with_one_level(() => {
    desk = open_anas_answer()
    simulate(() => try_accepting(desk))

    told = screen(desk)
    if told.contains("Not accepted") { expect holds_bag(bag) }
    power_loss()
    expect holds_bag(with_passbook) or (holds_bag(bag) and not told.contains("This list is empty"))
    expect totals() == [if holds_bag(bag) { "2/5" } else { "3/5" }]
  })
}

test "a write that fails late, and can't be read back, isn't called a refusal" with scenarios {
  with_one_level(() => {
    desk = open_anas_answer()
    simulate(
      replay: "error(Disk.close, 2, failed(other)), cancel(Fs.read, 8)",
      () => try_accepting(desk),
    )
    expect screen(desk).contains("to see whether it was accepted") and holds_bag(with_passbook)
  })
}

test "a dismissal outlasts a restart, another student and a corrected passage, and changes no mark"
    with scenarios {
  with_class(() => {
    printed = run_command("report c")
    first = open_answers()
    press(first, "{down}{each("", "\r")}d\r", "small all grey")
    close(first)
    expect run_command("report c") == printed and holds_bag(bag)

    take_only_passage("Di", "Maria lost", "ent")
    rename_bag(bag.replace("grey", "green"))
    others = class_rows.filter(row => not row.contains("went")).map(row => Text("lost-{row}"))
    desk = open_answers()
    expect rows_on(desk) == others and totals()[2] == "1/5"
    press(desk, "s", "These answers are dismissed")
    expect rows_on(desk) == ["lost-bag.txt was went 2"]
    press(desk, "d", "There are no dismissed answers")
    press(desk, "s", "passbook")
    expect rows_on(desk) == [Text("lost-bag.txt was went 2")] + others
    expect totals()[2] == "1/5"
  })
}

test "two terminals that dismiss at once keep each other's dismissals" with scenarios {
  with_class(() => {
    sim.set_max_delay(5ms)
    desks = [open_answers(), open_answers()]
    desks[1].type_text(down)
    simulate(only: [], () => press_all(desks, "ds", "These answers are dismissed"))
    expect rows_on(open_answers()) == class_rows[2..]
  })
}

test "dismissals that can't be read are left alone, and all else goes on" with scenarios {
  with_class(() => {
    damaged = each("", "?", `{}`, `{"entries":[],"newer":1}`)
    write_file("c/dismissed.json", damaged)
    desk = open_answers()
    expect screen(desk).contains("Your dismissals can't be read")
    press(desk, "d", "That can't be saved")
    expect rows_on(desk) == class_rows and read_file("c/dismissed.json") == damaged

    press(desk, "\ra\r", `"went" for "was"`)
    take_only_passage("Di", "Maria lost", ana_keys)
    expect run_command("report c").exit_code == 0 and totals()[3] == "3/5"

    remove_file("c/dismissed.json")
    press(desk, "d", "Word")
    expect rows_on(desk) == class_rows[2..] and not screen(desk).contains("can't")
  })
}

test "a word that's given a capital keeps its alternatives and its wrong answers" with scenarios {
  with_gray_given(() => {
    take_only_passage("Cy", "Maria looked", "een me")
    desk = accept_first()
    write_passage("sky", `Maria looked up. Oh! {Grey|gray} clouds came.`)
    expect totals() == ["2/2", "1/2"]
    press(desk, "r", "Grey")
    expect rows_on(desk) == ["sky.txt Grey green 1"]
  })
}

test "a word whose apostrophe changes shape keeps its alternatives" with scenarios {
  with_one_level(() => {
    write_passage("tom", "Tom is at home. We don't see him.")
    take_only_passage("Di", "Tom is", "nt im")
    _ = accept_first()
    expect totals() == ["2/2"]
    write_passage("tom", `Tom is at home. We {don’t|dont} see him.`)
    expect totals() == ["2/2"]
  })
}

fn retire_sky() {
  remove_file("c/passages/sky.txt")
  write_passage("cat", cat)
}

test "an accepted answer outlasts its passage and its word" with scenarios {
  with_gray_given(() => {
    desk = accept_first()
    take_only_passage("Ben", "Maria looked", "ay me")
    close(desk)
    if each(true, false) { retire_sky() } else { write_passage("sky", sky.replace("grey", "dark")) }

    expect totals() == ["2/2", "2/2"]
    expect run_command("report c").stdout.count("Likely level: A1") == 2
    reopened = open_desk()
    expect not screen(reopened).contains("below A1")
    press(reopened, "\r", "2/2")
  })
}

test "an alternative that was written by hand outlasts its passage, once the screen has loaded it"
    with scenarios {
  with_gray_given(() => {
    write_passage("sky", with_gray)
    close(open_desk())
    retire_sky()
    expect totals() == ["2/2"]
  })
}

test "an alternative that was withdrawn doesn't come back when its passage goes" with scenarios {
  with_gray_given(() => {
    desk = accept_first()
    write_passage("sky", sky)
    expect totals() == ["1/2"]
    press(desk, "r", "gray")
    retire_sky()
    expect totals() == ["1/2"]
  })
}

// What the teacher leaves in a file. Those with no text aren't the sky, or have lost its word.
table Edit     | text: Str? {
  plain        | sky
  with_gray    | with_gray
  longer       | sky.replace("up.", "up high.")
  longer_gray  | with_gray.replace("up.", "up high.")
  capital_gray | with_gray.replace("grey", "Grey")
  word_gone    | none
  other_text   | none
  file_gone    | none
}

// Each edit is to the passage's own file, or else to a copy of it.
type Edits = List<(Edit, Bool)> where it.size <= 5

test "whatever the teacher has done before, only withdrawing an alternative takes its mark away" (
  edits: Edits,
) with scenarios {
  with_gray_given(() => {
    write_passage("sea", sea)
    desk = open_desk()
    var is_right = false, files_with_gray = Set<Text>()
    for (change, is_copy) in edits {
      name = if is_copy { "copy" } else { "sky" }
      if change is :longer | :longer_gray and is_copy { continue }  // That would be a new passage.
      write_passage(name, change.text else match change {
        :word_gone => sky.replace("grey", "dark")
        else => Text(cat)
      })

      if change is :file_gone { remove_file("c/passages/{name}.txt") }
      unloaded = totals()
      reload(desk)
      was_right = replace(edit is_right, not screen(desk).contains("below A1"))
      expect totals() == unloaded and unloaded == [if is_right { "2/2" } else { "1/2" }]
      if change.text is none {
        expect is_right == was_right
      } else if change is :with_gray | :longer_gray | :capital_gray {
        files_with_gray.add(name)
        expect is_right
      } else if files_with_gray.all(file => file == name) {
        expect not is_right
      }
    }
  })
}

const history_file = "c/remembered.json"

test "a history that can't be read is left alone, and all else goes on" with scenarios {
  with_one_level(() => {
    damaged = each("", "?", `{"drafts":[],"newer":1}`)
    write_file(history_file, damaged)
    write_passage("sky", sky)
    take_only_passage("Ana", "Maria looked", "ay me")
    desk = accept_first()
    expect screen(desk).contains("can't be read") and read_file(history_file) == damaged

    printed = run_command("report c")
    expect printed.exit_code == 0 and printed.stderr.contains("remembered.json is damaged")
    expect totals() == ["2/2"]

    remove_file(history_file)
    reload(desk)
    expect not screen(desk).contains("can't")
    retire_sky()
    expect totals() == ["2/2"]
  })
}

test "the teacher is told if her alternatives can't be remembered, and r tries again"
    with scenarios {
  with_gray_given(() => {
    write_passage("sky", with_gray)
    set_disk_fault(:full)
    desk = open_desk()
    expect screen(desk).contains("Your alternatives can't be remembered")
    press(desk, "\r", "2/2")

    set_disk_fault(:ok)
    press(desk, escape, "Latest test")
    reload(desk)
    expect not screen(desk).contains("can't")
    retire_sky()
    expect totals() == ["2/2"]
  })
}

test "a terminal that reloads doesn't forget what another accepts at that moment" with scenarios {
  with_gray_given(() => {
    (accepting, reloading) = (open_answers(), open_desk())
    press(accepting, "\r", "Given by")

    // This gives the terminal that reloads something of its own to save.
    write_passage("sea", "Look. The \{sea|ocean} is calm.")
    sim.set_max_delay(5ms)
    simulate(only: [], () => {
      reloading.type_text("r")
      wait(each(0ms, 10ms, 30ms))
      press(accepting, "a", "This list is empty")
      wait(1s)
    })

    retire_sky()
    expect totals() == ["2/2"]
  })
}

test "Passages lists the easiest first, with their common and rarer gaps" with scenarios {
  with_one_level(() => {
    write_file("c/course.txt", "Levels: A1, A2")
    write_file("c/common-words.txt", "was and")
    write_passage("z", bag)
    write_file("c/passages/a.txt", "Level: A2\n{cat}")
    desk = open_desk("\t", "Common gaps")
    expect rows_on(desk) == ["z.txt A1 3 2", "a.txt A2 0 4"]
  })
}

test "the screen names the first damaged record, and the printed report names them all"
    with scenarios {
  with_one_level(() => {
    write_passage("bag", bag)
    take_only_passage("Ana", "Maria lost", "as nd nd port ide")
    for name in ["x", "y"] { write_file("c/results/{name}.json", "?") }
    shown = screen(open_desk())
    expect shown.lines().any(line => line.words().list() is ["Ana", _, "A1"])
    unwrapped = shown.words().list().join(" ")
    expect unwrapped.contains("results/x.json is damaged") and unwrapped.contains("(and 1 more)")

    printed = run_command("report c")
    expect printed.exit_code == 1 and totals() == ["5/5"]
    for name in ["x", "y"] {
      expect printed.stderr.contains("results/{name}.json is damaged")
    }
  })
}

test "a new pass mark changes a finished test's level" with scenarios {
  with_one_level(() => {
    write_passage("bag", bag)
    take_only_passage("Ana", "Maria lost", "as nd nd")
    expect totals() == ["3/5"] and run_command("report c").stdout.contains("Likely level: A1")

    write_file("c/course.txt", "Levels: A1\nPass mark: 61")
    printed = run_command("report c").stdout
    expect totals() == ["3/5"] and printed.contains("Likely level: below A1")
    expect printed.contains("A passage is passed at 61% of all words.")
  })
}

test "an answer can be accepted from the dismissed list" with scenarios {
  with_gray_given(() => {
    desk = open_answers()
    press(desk, "ds", "These answers are dismissed")
    press(desk, "\r", "Given by Ana.")
    press(desk, "a", "This list is empty. There are no dismissed answers.")
    expect read_file("c/passages/sky.txt") == "Level: A1\n{with_gray}" and totals() == ["2/2"]
  })
}

test "neither a printed report nor a student's terminal remembers an alternative" with scenarios {
  with_gray_given(() => {
    write_passage("sky", with_gray)
    expect totals() == ["2/2"]
    take_only_passage("Ben", "Maria looked", "ay me")
    retire_sky()
    expect totals() == ["1/2", "2/2"] and read_file(history_file) is none
  })
}

test "a word that comes back without its alternative withdraws it" with scenarios {
  with_gray_given(() => {
    desk = accept_first()
    write_passage("sky", sky.replace("grey", "dark"))
    reload(desk)
    expect totals() == ["2/2"]

    write_passage("sky", sky)
    press(desk, "r", "gray")
    expect totals() == ["1/2"] and rows_on(desk) == ["sky.txt grey gray 1"]
  })
}

test "a remembered mark is missing while the history is damaged, and returns with it"
    with scenarios {
  with_gray_given(() => {
    close(accept_first())
    retire_sky()
    saved = read_file(history_file) else panic("nothing was remembered")
    write_file(history_file, "?")
    printed = run_command("report c")
    expect printed.exit_code == 0 and printed.stderr.contains("remembered.json is damaged")
    expect totals() == ["1/2"]

    write_file(history_file, saved)
    expect totals() == ["2/2"]
  })
}
