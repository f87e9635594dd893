// These tests run the real main on a simulated machine, and type into it.
import sim
import server/scenarios {
  CommandResult, HostProcess, becomes_true, power_loss, read_file, remove_file, run_command,
  set_disk_fault, start_command, wait, write_file,
}
import ./key_codes { backspace, down, end, escape, left, pasted }
import ./samples { bag, cat, sea, sky }
import ./end_to_end/driver {
  accept_first, all_right, answer, bag_file, close, open_answers, open_desk, press, press_all,
  reload, rename_bag, rows_on, screen, seen_all, sign_in, take_only_passage, totals, with_course,
  with_gray, with_gray_given, with_one_level, write_passage,
}

// Runs the story on a simulated machine that has these files, where it can start the program.
pub fn with_files(files: [(Str, [u8])], story: fn()) {
  scenarios.run(main, autostart: false, files: files, story)
}

test "a student climbs, descends and gets a level, and then the next one can start" with scenarios {
  with_course(() => {
    app = sign_in("Ana", "Welcome. ")
    answer(app, "A2", all_right)
    answer(app, "B1", "ts")
    answer(app, "A2", "ts he x x er")  // "sumer" is the teacher's alternative.
    answer(app, "B1", "", "Likely level: A2")
    expect screen(app).contains("Total  9/20  45%      3/8  37%    6/12  50%")

    press(app, escape, "Type your full name")
    expect not screen(app).contains("Ana")
    press(app, " \rBen\r", "Welcome. ")
    press(app, escape, "Type your full name")
    app.type_text(escape)
    expect app.wait_for_exit(1s) == 0
  })
}

test "handing in and leaving both ask first" with scenarios {
  with_course(() => {
    app = sign_in("Ana")
    press(app, "\r", "Our ca__ like t__ sunny gar___, especially i_ late\n sum___.")
    press(app, "ts\r\r\r\r\r", "You've left 4 gaps empty.")
    press(app, "n{escape}", "Leave this passage?")
    press(app, "nmer\x03", "Leave this passage?")
    press(app, "n", "Our cats like t__ sunny gar___, especially i_ late\n summer.")
    press(app, "\x03y", "Type your full name")
    press(app, "ana\r", "Your test goes on")
    app.type_text("\x03")
    expect app.wait_for_exit(1s) == 130
  })
}

test "both questions can be answered either way with Caps Lock on" with scenarios {
  with_course(() => {
    app = sign_in("Ana")
    press(app, "\r", "sunny")
    (key, question, after_yes) = each(
      ("\x04", "Hand in this passage?", "Your answers are saved"),
      ("\x03", "Leave this passage?", "Type your full name"),
    )
    press(app, key, question)
    press(app, "NTS", "Our caTS like")
    press(app, "{key}Y", after_yes)
  })
}

test "a student who has seen everything is told so" with scenarios {
  with_course(() => {
    app = sign_in("Ana")
    for level in ["A2", "A2", "A1", "A1", "B1", "B1"] {
      press(app, "\r", "in {level}.")
      press(app, "\x03yAna\r", "Welcome back")
    }

    press(app, "\r", "No level can be given")
    press(app, escape, "Type your full name")
    press(app, "Ana\r", "This is a new test")
    press(app, "\r", "You've seen every passage")
  })
}

test "a faulty course is refused before the screen opens" with scenarios {
  with_course(() => {
    write_file("c/passages/x.txt", "Level: C2\nOne. Two three four")
    expect run_command("student c") == CommandResult {
      exit_code: 1,
      stderr: "reading-level: passages/x.txt: \"C2\" isn't one of the levels in course.txt\n",
    }
  })
}

test "a setting that's neither yes nor no is refused" with scenarios {
  with_course(() => {
    setting = each("Move on", "Cut capitals")
    write_file("c/course.txt", "{samples.settings}\n{setting}: {each("maybe", "")}")
    expect run_command("student c") == CommandResult {
      exit_code: 1,
      stderr: "reading-level: course.txt: \"{setting}\" has to be yes or no\n",
    }
  })
}

test "it says so if there's no terminal" with scenarios {
  with_course(() => {
    ended = run_command("student c")
    expect ended.exit_code == 1 and ended.stderr.contains("can't use the terminal")
  })
}

// Returns the opening sentence on the screen, which tells the sample's passages apart.
fn passage_on(app: HostProcess) -> Text? {
  shown = screen(app)
  (_, rest) = shown.cut_text("It is ")
  sentence = (try rest).cut('.').0
  if sentence == "raining" { none } else { sentence }
}

test "three terminals that open a passage at once, under one name, get different ones"
    with scenarios {
  with_course(() => {
    // The simulator's own delays could otherwise add up to more than `press` waits for.
    sim.set_max_delay(5ms)
    apps = [sign_in("Ana"), sign_in("ANA"), sign_in("ana")]
    simulate(only: [], () => press_all(apps, "\r", "gap 1 of 5"))
    expect Set.of(apps.filter_map(app => passage_on(app))).size == 3

    simulate(only: [], () => press_all(apps, "{all_right}\x04y", "Your answers are saved"))
    app = sign_in("Ana")
    answer(app, "B1", all_right)
    answer(app, "B1", all_right, "25/25 100%")
  })
}

test "a pass at one terminal climbs, after a fail at another" with scenarios {
  with_course(() => {
    first = sign_in("Ana")
    press(first, "\r", "in A2.")
    answer(sign_in("Ana"), "A2", "")
    press(first, "{all_right}\x04y", "Your answers are saved")
    press(first, "\r", "in B1.")
  })
}

test "a passage isn't shown until it's saved as seen" with scenarios {
  with_course(() => {
    app = sign_in("Ana")
    set_disk_fault(:full)
    press(app, "\r", "The passage can't be opened")
    expect not app.terminal_output().contains("sunny")
    set_disk_fault(:ok)
    press(app, "\r", "sunny")
  })
}

test "answers that can't be saved stay on the screen, to be handed in again" with scenarios {
  with_course(() => {
    app = sign_in("Ana")
    press(app, "\r", "sunny")
    set_disk_fault(:full)
    press(app, "{all_right}\x04y", "Not saved")
    expect screen(app).contains("Our cats like the sunny garden")
    set_disk_fault(:ok)
    press(app, "\x04y", "Your answers are saved")
    press(app, "\r", "in B1.")
  })
}

test "whatever fails, a passage that was shown and answers that were saved are remembered"
    with scenarios {
  with_course(() => {
    first = sign_in("Ana")
    var shown: Text? = none
    simulate(() => {
      first.type_text("\r")
      if becomes_true(2s, () => passage_on(first) is not none) {
        shown = passage_on(first)
        first.type_text("{all_right}\x04y")
        wait(2s)
      }
    })

    was_saved = screen(first).contains("Your answers are saved")
    power_loss()
    second = sign_in("Ana")
    press(second, "\r", if was_saved { "in B1." } else { "gap 1 of 5" })
    expect passage_on(second) != shown
  })
}

test "a signal stops the program, and the open passage stays used" with scenarios {
  with_course(() => {
    first = sign_in("Ana")
    press(first, "\r", "sunny")
    shown = passage_on(first)
    first.signal(:term)
    expect first.wait_for_exit(6s) == 143

    second = sign_in("Ana", "Your test goes on")
    press(second, "\r", "in A2.")
    expect passage_on(second) != shown
  })
}

test "the teacher sees a wrong answer, accepts it, and the level changes" with scenarios {
  with_course(() => {
    desk = open_desk(expected: "Nobody has taken the test yet")

    app = sign_in("Ana")
    answer(app, "A2", all_right)
    answer(app, "B1", "ts he lic")
    answer(app, "A2", all_right)
    answer(app, "B1", "ts he lic", "Likely level: A2")
    press(desk, "r", "Ana")
    press(desk, "\r", "Rarer words missed: garden (garlic), summer")

    for (name, text) in samples.passage_files() {
      write_file("c/passages/{name}", text.replace("garden", `{garden|garlic}`))
    }

    press(desk, escape, "Latest test")
    press(desk, "r\r", "Likely level: B1")
    close(desk)
  })
}

test "an alternative that's added while a student's terminal is running counts there"
    with scenarios {
  with_course(() => {
    app = sign_in("Ana")
    press(app, "\r", "in A2.")
    for (name, text) in samples.passage_files() {
      write_file("c/passages/{name}", text.replace("garden", `{garden|garlic}`))
    }

    press(app, "ts he lic\x04y", "Your answers are saved")
    answer(app, "B1", "")
    answer(app, "A2", "ts he lic")
    answer(app, "B1", "", "Likely level: A2")
  })
}

test "a student carries on with the last course that loaded, while a file is faulty"
    with scenarios {
  with_course(() => {
    app = sign_in("Ana")
    for (name, text) in samples.passage_files() {
      write_file("c/passages/{name}", text.replace("garden", `{garden|garlic}`))
    }

    press(app, "\r", "in A2.")
    write_file("c/passages/z.txt", "Level: A1\nLook. The [big dog.")
    press(app, "ts he lic\x04y", "Your answers are saved")
    press(app, "\r", "in B1.")
  })
}

test "the teacher previews her passages, and a faulty edit is named" with scenarios {
  with_course(() => {
    write_file("c/passages/z.txt", "Level: A1\nLook. The \{big|large} dog.")
    desk = open_desk("\t", "z.txt")
    press(desk, "{down}{down}\r", "Look. The big (or large) dog.")
    expect screen(desk).contains(`"large" doesn't begin with "b", so it has to be typed in full.`)

    write_file("c/passages/z.txt", "Level: A1\nLook. The [big dog.")
    press(desk, escape, "Common gaps")
    press(desk, "r", "Not reloaded. passages/z.txt: a [ has no ] after it")
    write_file("c/results/x.json", "?")
    remove_file("c/passages/z.txt")
    press(desk, "r", "results/x.json is damaged")
    expect not screen(desk).contains("z.txt")
  })
}

test "the reports can be printed, and a damaged one is named" with scenarios {
  with_course(() => {
    expect run_command("report c") == CommandResult {}
    answer(sign_in("Ben"), "A2", all_right)
    answer(sign_in("Ana"), "A2", "ts")
    printed = run_command("report c")
    expect printed.exit_code == 0 and printed.stdout.starts_with("Ana, test 1, ")
    expect printed.stdout.contains("=\n\nBen, test 1, ")

    write_file("c/results/x.json", "?")
    again = run_command("report c")
    expect again.exit_code == 1 and again.stdout == printed.stdout
    expect again.stderr.starts_with("reading-level: results/x.json is damaged")
  })
}

test "a passage that's renamed and corrected doesn't come back" with scenarios {
  with_one_level(() => {
    write_passage("bag", bag)
    take_only_passage("Ana", "Maria lost")
    (was, now) = each(("grey", "green"), ("her bag", "her old bag"), (" it.", "."))
    rename_bag(bag.replace(was, now))
    press(sign_in("Ana"), "\r", seen_all)
    press(sign_in("Ben"), "\r", "Maria lost")
  })
}

test "a passage is new if it's renamed, and more than one word in ten is changed" with scenarios {
  with_one_level(() => {
    write_passage("bag", bag)
    take_only_passage("Ana", "Maria lost")
    rename_bag(
      each(
        bag.replace("grey", "green").replace("small", "large"),
        Text(
          "Maria lost her bag. Having retraced every step, she reluctantly informed the police."
        ),
      )
    )
    press(sign_in("Ana"), "\r", "Maria lost")
  })
}

test "a student gets only one of a passage and its corrected copy" with scenarios {
  with_one_level(() => {
    write_passage("bag", bag)
    write_passage("bag-v2", bag.replace("grey", "green"))
    take_only_passage("Ana", "Maria lost")
  })
}

// The program wrote this before records had their passages' words.
const two_bags: [u8] = embed "old_records/two-bags.json"

test "an older record keeps both a passage and its corrected copy" with scenarios {
  with_one_level(() => {
    write_passage("bag", bag)
    write_passage("renamed", bag.replace("grey", "green"))
    write_file("c/results/ana.json", two_bags)
    press(sign_in("Ana"), "\r", seen_all)
    printed = run_command("report c")
    expect printed.exit_code == 0
    expect printed.stdout.contains("1  A1      4/5  80%")
    expect printed.stdout.contains("2  A1      5/5 100%")
  })
}

test "a later alternative counts in a passage that's renamed and corrected" with scenarios {
  with_one_level(() => {
    write_passage("bag", bag)
    take_only_passage("Ana", "Maria lost", "as nd nd book ide")
    expect run_command("report c").stdout.contains("Total   4/5")
    rename_bag(bag.replace("grey", "green").replace("passport", `{passport|passbook}`))
    expect run_command("report c").stdout.contains("Total   5/5")
  })
}

test "a name without its accents or its hyphen is the same student" with scenarios {
  with_one_level(() => {
    (first, later) =
      each(("José García", "Jose Garcia"), ("Νίκος", "ΝΙΚΟΣ"), ("Anne-Marie Roy", "Anne Marie Roy"))
    write_passage("bag", bag)
    take_only_passage(first, "Maria lost")
    printed = run_command("report c")
    app = sign_in(later, "Welcome back")
    expect screen(app).contains(first)
    press(app, "\r", seen_all)
    expect run_command("report c") == printed
  })
}

test "a passage in a student's second record isn't given again" with scenarios {
  with_one_level(() => {
    write_passage("bag", bag)
    take_only_passage("Ana", "Maria lost")

    write_file("laptop/course.txt", "Levels: A1")
    write_file("laptop/passages/cat.txt", "Level: A1\n{cat}")
    laptop = start_command("student laptop", has_terminal: true)
    press(laptop, "", "Type your full name")
    press(laptop, "Ana\r\r\x04y", "Likely level")
    copied = read_file("laptop/results/ana_24d4b96f58da6d4a.json") else panic("no record")

    write_passage("cat", cat)
    write_file("c/results/ana-laptop.json", copied)
    press(sign_in("Ana"), "\r", seen_all)
    write_passage("sea", sea)
    take_only_passage("Ana", "We live")
    expect read_file("c/results/ana-laptop.json") == copied
    expect run_command("report c").stdout.count("Ana, test 1, ") == 2
  })
}

// The program wrote these while accents counted. The first has `bag`, and the second has `cat`.
const accented_jose: [u8] = embed "old_records/jose-garcia_067d473adf5ff8d0.json"
const plain_jose: [u8] = embed "old_records/jose-garcia_9296e1d84b951e31.json"

test "two spellings keep their older records, and share what they've seen" with scenarios {
  with_one_level(() => {
    accented = "c/results/jose-garcia_067d473adf5ff8d0.json"
    plain = "c/results/jose-garcia_9296e1d84b951e31.json"
    write_file(accented, accented_jose)
    write_file(plain, plain_jose)
    for (name, text) in [("bag", bag), ("cat", cat), ("sea", sea)] { write_passage(name, text) }

    take_only_passage("Jose Garcia", "We live")
    expect read_file(plain) is some(saved)
      and saved.contains("cat.txt")
      and saved.contains("sea.txt")
    press(sign_in("José García"), "\r", seen_all)
    expect read_file(accented) == accented_jose.utf8()
  })
}

test "Enter shows the result of a test that has ended at another terminal" with scenarios {
  with_one_level(() => {
    for (name, text) in [("bag", bag), ("cat", cat), ("sea", sea)] { write_passage(name, text) }
    first = sign_in("Ana")
    press(first, "\r\x04y", "There's another passage when you're ready")
    resuming = sign_in("Ana", "Your test goes on")
    press(sign_in("Ana"), "\r\x04y", "Likely level: below A1")

    printed = run_command("report c")
    expect printed.stdout.count(".txt") == 2
    press_all([first, resuming], "\r", "Likely level: below A1")
    expect run_command("report c") == printed
    _ = open_desk(expected: "below A1")
    press(sign_in("Ana", "This is a new test"), "\r", "passage 1 · gap 1")
  })
}

const ana_file = "c/results/ana_24d4b96f58da6d4a.json"
const ana_keys = "as nd  book"

const class_rows: List<Text> = [
  "bag.txt passport passbook 2",
  "bag.txt was went 1",
  "bag.txt and all 1",
  "bag.txt and all 1",
  "bag.txt inside insect 1",
]

// Runs the story once three students have handed in bag.txt.
fn with_class(story: fn()) {
  with_one_level(() => {
    write_passage("bag", bag)
    take_only_passage("Ana", "Maria lost", ana_keys)
    take_only_passage("Ben", "Maria lost", "as nd nd PASSBOOK ide")
    take_only_passage("Cy", "Maria lost", "ent ll ll port ect")
    story()
  })
}

test "the teacher's third list has the class's wrong answers" with scenarios {
  with_class(() => {
    desk = open_answers()
    expect rows_on(desk) == class_rows

    write_file("c/results/ana-laptop.json", read_file(ana_file) else panic("no record"))
    press(desk, "r\t", "Latest test")
    press(desk, "{down}{down}\r", "Ben, test 1")
    expect screen(desk).contains("passport (passbook)")
    press(desk, escape, "Latest test")
    press(desk, "\t\t", "Word")
    expect rows_on(desk) == class_rows

    remove_file(bag_file)
    write_passage("cat", cat)
    press(desk, "r", "This list is empty")
  })
}

fn changes_on(desk: HostProcess) -> List<Text> {
  screen(desk).lines().filter(line => line.contains("→")).map(line => Text(line.trim()))
}

fn now_at_a1(names: [Str]) -> List<Text> {
  names.map(name => Text("{name}, test 1: below A1 → A1"))
}

test "an answer's page has its text, its students and the results that it would change"
    with scenarios {
  with_class(() => {
    desk = open_answers()
    press(desk, "\r", "Given by Ana, Ben.")
    expect screen(desk)
      .contains("lost her bag. It was small and grey, and her passbook was inside it.")
    expect changes_on(desk) == now_at_a1(["Ana"])
    press(desk, escape, "Word")
    expect rows_on(desk) == class_rows and read_file(bag_file) == "Level: A1\n{bag}"
  })
}

test "the page has a change for a student whose empty gap would become right" with scenarios {
  with_one_level(() => {
    write_passage("tom", "Tom came home. He went right into town.")
    take_only_passage("Ana", "Tom came", "nt in")
    take_only_passage("Ben", "Tom came", "nt")
    desk = open_answers()
    expect rows_on(desk) == ["tom.txt into in 1"]
    press(desk, "\r", "Given by Ana.")
    expect changes_on(desk) == now_at_a1(["Ana", "Ben"])
  })
}

fn holds_bag(text: Str) -> Bool { read_file(bag_file) == "Level: A1\n{text}" }

const with_passbook: Text = bag.replace("passport", `{passport|passbook}`)

test "an accepted answer is in the file, the lists, the reports and later tests" with scenarios {
  with_class(() => {
    record = read_file(ana_file)
    desk = open_answers()
    press(desk, "\r", "Given by")
    press(desk, "a", "Word")
    expect holds_bag(with_passbook) and rows_on(desk) == class_rows[1..]
    press(desk, "\t", "Latest test")
    expect screen(desk).lines().filter(line => line.contains("below A1")) is [only]
      and only.contains("Cy")
    expect totals() == ["3/5", "5/5", "1/5"] and read_file(ana_file) == record

    press(sign_in("Ana"), "\r", seen_all)
    di = sign_in("Di")
    press(di, "\r", "It w__ small a__ grey, a__ her pass____ was ins___ it.")
    press(di, "as nd nd book ide\x04y", "5/5 100%")
  })
}

test "accepting keeps every other byte, and the teacher's place in the list" with scenarios {
  with_class(() => {
    start = "\u{feff}Level: A1\r\n\r\nMaria lost her bag.\r\nIt was small and grey,"
    write_file(bag_file, "{start} and her passport was \{inside|insides} it.\r\n")
    desk = open_answers()
    press(desk, "{down.repeat(3)}\r", "No result would change.")
    press(desk, "a", "Word")
    expect rows_on(desk) == class_rows[..3] + class_rows[4..] and totals()[2] == "2/5"
    press(desk, "\r", `"insect" for "inside"`)
    expect changes_on(desk) == now_at_a1(["Cy"])
    press(desk, "a", "Word")
    expect read_file(bag_file)
      == "{start} \{and|all} her passport was \{inside|insides|insect} it.\r\n"
    press(desk, "\r", "small all grey")
  })
}

test "nothing is accepted into a file that has changed, nor if it can't be an alternative"
    with scenarios {
  with_class(() => {
    desk = open_answers()
    press(desk, "\r", "Given by")
    write_passage("bag", bag.replace("small", "tiny"))
    press(desk, "a", "bag.txt has changed")
    expect holds_bag(bag.replace("small", "tiny"))
    press(desk, escape, "Word")
    press(desk, "r\r", "tiny")
    press(desk, "a", "Word")

    take_only_passage("Di", "Maria lost", "a|b")
    press(desk, "r", "wa|b")
    press(desk, "\ra", "Not accepted. An alternative can't have |")
    expect holds_bag(with_passbook.replace("small", "tiny"))
  })
}

table Obstacle     | reason: Str {
  removed          | "bag.txt has changed"
  made_faulty      | "bag.txt has changed"
  given_order_mark | "bag.txt has changed"
  other_is_faulty  | "the course doesn't load. passages/cat.txt"
  disk_is_full     | "the file can't be written"
}

test "the teacher is told what else stopped an answer from being accepted" with scenarios {
  with_class(() => {
    desk = open_answers()
    press(desk, "\r", "Given by")
    obstacle = each(Obstacle.all)
    match obstacle {
      :removed => rename_bag(bag)
      :made_faulty => write_passage("bag", "[{bag}")
      :given_order_mark => write_file(bag_file, "\u{feff}Level: A1\n{bag}")
      :other_is_faulty => write_passage("cat", "[{cat}")
      :disk_is_full => set_disk_fault(:full)
    }

    before = read_file(bag_file)
    press(desk, "a", obstacle.reason)
    expect read_file(bag_file) == before
  })
}

test "a hand-in that alters the changes is shown before anything is accepted" with scenarios {
  with_class(() => {
    desk = open_answers()
    press(desk, "\r", "Given by")
    take_only_passage("Di", "Maria lost", ana_keys)
    press(desk, "a", "Given by Ana, Ben, Di.")
    expect holds_bag(bag) and changes_on(desk) == now_at_a1(["Ana", "Di"])

    // This one alters nothing.
    take_only_passage("Ed", "Maria lost", "as nd nd book ide")
    press(desk, "a", "Word")
    expect holds_bag(with_passbook)
  })
}

test "so is a new pass mark, or an alternative in a copy of the passage" with scenarios {
  with_class(() => {
    desk = open_answers()
    press(desk, "\r", "Given by")
    if each(true, false) {
      write_file("c/course.txt", "Levels: A1\nPass mark: 70")
    } else {
      write_passage("copy", with_passbook)
    }

    press(desk, "a", "No result would change.")
    expect holds_bag(bag) and screen(desk).contains("Not accepted yet")
    press(desk, "a", "Word")
    expect holds_bag(with_passbook)
  })
}

test "an answer is accepted for a word that has alternatives for one of its parts" with scenarios {
  with_one_level(() => {
    write_passage("tom", `Tom writes books. A well-{known|read} man sells them.`)
    take_only_passage("Ana", "Tom writes", "made lls")
    desk = open_answers()
    expect rows_on(desk) == ["tom.txt well-known well-made 1"]
    press(desk, "\ra", "This list is empty")
    take_only_passage("Ben", "Tom writes", "known lls")
    take_only_passage("Cy", "Tom writes", "read lls")
    expect totals() == ["2/2", "2/2", "2/2"]
  })
}

fn open_anas_answer() -> HostProcess {
  write_passage("bag", bag)
  take_only_passage("Ana", "Maria lost", ana_keys)
  desk = open_answers()
  press(desk, "\r", "Given by")
  desk
}

fn try_accepting(desk: HostProcess) {
  desk.type_text("a")
  wait(2s)
}

test "whatever fails, the passage is the old one or the new one, as the teacher was told"
    with scenarios {
  with_one_level(() => {
    desk = open_anas_answer()
    simulate(() => try_accepting(desk))

    told = screen(desk)
    if told.contains("Not accepted") { expect holds_bag(bag) }
    power_loss()
    expect holds_bag(with_passbook) or (holds_bag(bag) and not told.contains("This list is empty"))
    expect totals() == [if holds_bag(bag) { "2/5" } else { "3/5" }]
  })
}

test "a write that fails late, and can't be read back, isn't called a refusal" with scenarios {
  with_one_level(() => {
    desk = open_anas_answer()
    simulate(
      replay: "error(Disk.close, 2, failed(other)), cancel(Fs.read, 8)",
      () => try_accepting(desk),
    )
    expect screen(desk).contains("to see whether it was accepted") and holds_bag(with_passbook)
  })
}

test "a dismissal outlasts a restart, another student and a corrected passage, and changes no mark"
    with scenarios {
  with_class(() => {
    printed = run_command("report c")
    first = open_answers()
    press(first, "{down}{each("", "\r")}d\r", "small all grey")
    close(first)
    expect run_command("report c") == printed and holds_bag(bag)

    take_only_passage("Di", "Maria lost", "ent")
    rename_bag(bag.replace("grey", "green"))
    others = class_rows.filter(row => not row.contains("went")).map(row => Text("lost-{row}"))
    desk = open_answers()
    expect rows_on(desk) == others and totals()[2] == "1/5"
    press(desk, "s", "These answers are dismissed")
    expect rows_on(desk) == ["lost-bag.txt was went 2"]
    press(desk, "d", "There are no dismissed answers")
    press(desk, "s", "passbook")
    expect rows_on(desk) == [Text("lost-bag.txt was went 2")] + others
    expect totals()[2] == "1/5"
  })
}

test "two terminals that dismiss at once keep each other's dismissals" with scenarios {
  with_class(() => {
    sim.set_max_delay(5ms)
    desks = [open_answers(), open_answers()]
    desks[1].type_text(down)
    simulate(only: [], () => press_all(desks, "ds", "These answers are dismissed"))
    expect rows_on(open_answers()) == class_rows[2..]
  })
}

test "dismissals that can't be read are left alone, and all else goes on" with scenarios {
  with_class(() => {
    damaged = each("", "?", `{}`, `{"entries":[],"newer":1}`)
    write_file("c/dismissed.json", damaged)
    desk = open_answers()
    expect screen(desk).contains("Your dismissals can't be read")
    press(desk, "d", "That can't be saved")
    expect rows_on(desk) == class_rows and read_file("c/dismissed.json") == damaged

    press(desk, "\ra\r", `"went" for "was"`)
    take_only_passage("Di", "Maria lost", ana_keys)
    expect run_command("report c").exit_code == 0 and totals()[3] == "3/5"

    remove_file("c/dismissed.json")
    press(desk, "d", "Word")
    expect rows_on(desk) == class_rows[2..] and not screen(desk).contains("can't")
  })
}

// Runs the story with a course that has `Move on: yes`, and this one passage.
fn with_moving_on(text: Str, story: fn()) {
  with_one_level(() => {
    write_file("c/course.txt", "Levels: A1\nMove on: yes")
    write_passage("passage", text)
    story()
  })
}

fn open_passage(name: Str) -> HostProcess {
  app = sign_in(name)
  press(app, "\r", "gap 1 of")
  app
}

// Types the keys, and then checks which gap the student is at, and what the screen shows.
fn fill(app: HostProcess, keys: Str, gap: Int, expected: Str) {
  app.type_text(keys)
  wait(1s)
  expect screen(app).contains("gap {gap} of") and screen(app).contains(expected)
}

test "students type straight on, or still press a key between gaps" with scenarios {
  with_moving_on(bag, () => {
    ana = open_passage("Ana")
    expect screen(ana).contains("keep typing")
    fill(ana, "as", 1, "It was small a__")
    fill(ana, "n", 2, "It was small an_")
    fill(ana, "dndportide", 5, bag)
    press(ana, "\x04y", "5/5")

    take_only_passage("Ben", "Maria lost", "as nd\tnd\rportide")
    take_only_passage("Cy", "Maria lost", "xxndndbookide")
    expect totals() == ["5/5", "5/5", "3/5"]
    printed = run_command("report c").stdout
    expect printed.contains("was (wxx)") and printed.contains("passport (passbook)")
  })
}

test "typing doesn't move into an answer, go round or offer to hand in" with scenarios {
  with_moving_on(bag, () => {
    di = open_passage("Di")
    fill(di, "\tnd{left}xxx", 1, "It wxxx small and grey")
    fill(di, "{end}xxxx", 5, "insxxxx ")
    expect screen(di).contains("It wxxx small") and not screen(di).contains("Hand in this passage?")
  })
}

test "Backspace goes back over a gap's start, to mend the one before" with scenarios {
  with_moving_on(bag, () => {
    ed = open_passage("Ed")
    fill(ed, backspace, 1, screen(ed))
    fill(ed, "axn{backspace}", 2, "It wax small a__")
    fill(ed, backspace, 1, "It wax small a__")
    fill(ed, backspace, 1, "It wa_ small a__")
    fill(ed, "snd", 2, "It was small and grey")
  })
}

test "an accent stays with its letter, and a paste in its gap" with scenarios {
  with_moving_on("Tom came home. The café was very warm.", () => {
    press(open_passage("Flo"), "fe\u{301}ry\x04y", "2/2")
    fill(open_passage("Gus"), pasted("xxxx"), 1, "The caxxxx was ve__ warm.")
  })
}

test "moving on costs no mark for an alternative or a whole word" with scenarios {
  with_moving_on(
    bag.replace("was small", `{was|went} small`).replace("passport", `{passport|passes}`),
    () => { press(open_passage("Ana"), "entandndesinside\x04y", "5/5") },
  )
}

test "the last gap's letters reach it, even if they began a longer answer to the one before"
    with scenarios {
  with_moving_on(`Look. The {tea|teaspoon} here is`, () => {
    ana = open_passage("Ana")
    press(ana, "eas{each("\x04", "\r")}", "Every gap has an answer")
    press(ana, "y", "2/2")
  })
}

test "a passage goes by the setting that it was opened with" with scenarios {
  with_one_level(() => {
    write_file("c/course.txt", "Levels: A1\n{each("Move on: no", "")}")
    write_passage("bag", bag)
    app = open_passage("Hal")
    fill(app, "asnd", 1, "It wasnd small a__")
    fill(app, "\t{backspace}", 2, "It wasnd small a__")
    write_file("c/course.txt", "Levels: A1\nMove on: yes")
    fill(app, "xxx", 2, "small axxx grey, a__")

    // A hand-in that fails has read the course again.
    set_disk_fault(:full)
    press(app, "\x04y", "Not saved")
    set_disk_fault(:ok)
    fill(app, "x", 2, "small axxxx grey, a__")
    expect not screen(app).contains("keep typing")

    press(app, "\x04y", "Likely level")
    press(app, escape, "Type your full name")
    press(app, "Ida\r\r", "keep typing")
    write_file("c/course.txt", "Levels: A1")
    fill(app, "asnd", 2, "It was small and grey")
  })
}

test "a word that's given a capital keeps its alternatives and its wrong answers" with scenarios {
  with_gray_given(() => {
    take_only_passage("Cy", "Maria looked", "een me")
    desk = accept_first()
    write_passage("sky", `Maria looked up. Oh! {Grey|gray} clouds came.`)
    expect totals() == ["2/2", "1/2"]
    press(desk, "r", "Grey")
    expect rows_on(desk) == ["sky.txt Grey green 1"]
  })
}

test "a word whose apostrophe changes shape keeps its alternatives" with scenarios {
  with_one_level(() => {
    write_passage("tom", "Tom is at home. We don't see him.")
    take_only_passage("Di", "Tom is", "nt im")
    _ = accept_first()
    expect totals() == ["2/2"]
    write_passage("tom", `Tom is at home. We {don’t|dont} see him.`)
    expect totals() == ["2/2"]
  })
}

fn retire_sky() {
  remove_file("c/passages/sky.txt")
  write_passage("cat", cat)
}

test "an accepted answer outlasts its passage and its word" with scenarios {
  with_gray_given(() => {
    desk = accept_first()
    take_only_passage("Ben", "Maria looked", "ay me")
    close(desk)
    if each(true, false) { retire_sky() } else { write_passage("sky", sky.replace("grey", "dark")) }

    expect totals() == ["2/2", "2/2"]
    expect run_command("report c").stdout.count("Likely level: A1") == 2
    reopened = open_desk()
    expect not screen(reopened).contains("below A1")
    press(reopened, "\r", "2/2")
  })
}

test "an alternative that was written by hand outlasts its passage, once the screen has loaded it"
    with scenarios {
  with_gray_given(() => {
    write_passage("sky", with_gray)
    close(open_desk())
    retire_sky()
    expect totals() == ["2/2"]
  })
}

test "an alternative that was withdrawn doesn't come back when its passage goes" with scenarios {
  with_gray_given(() => {
    desk = accept_first()
    write_passage("sky", sky)
    expect totals() == ["1/2"]
    press(desk, "r", "gray")
    retire_sky()
    expect totals() == ["1/2"]
  })
}

// What the teacher leaves in a file. Those with no text aren't the sky, or have lost its word.
table Edit     | text: Str? {
  plain        | sky
  with_gray    | with_gray
  longer       | sky.replace("up.", "up high.")
  longer_gray  | with_gray.replace("up.", "up high.")
  capital_gray | with_gray.replace("grey", "Grey")
  word_gone    | none
  other_text   | none
  file_gone    | none
}

// Each edit is to the passage's own file, or else to a copy of it.
type Edits = List<(Edit, Bool)> where it.size <= 5

test "whatever the teacher has done before, only withdrawing an alternative takes its mark away" (
  edits: Edits,
) with scenarios {
  with_gray_given(() => {
    write_passage("sea", sea)
    desk = open_desk()
    var is_right = false, files_with_gray = Set<Text>()
    for (change, is_copy) in edits {
      name = if is_copy { "copy" } else { "sky" }
      if change is :longer | :longer_gray and is_copy { continue }  // That would be a new passage.
      write_passage(name, change.text else match change {
        :word_gone => sky.replace("grey", "dark")
        else => Text(cat)
      })

      if change is :file_gone { remove_file("c/passages/{name}.txt") }
      unloaded = totals()
      reload(desk)
      was_right = replace(edit is_right, not screen(desk).contains("below A1"))
      expect totals() == unloaded and unloaded == [if is_right { "2/2" } else { "1/2" }]
      if change.text is none {
        expect is_right == was_right
      } else if change is :with_gray | :longer_gray | :capital_gray {
        files_with_gray.add(name)
        expect is_right
      } else if files_with_gray.all(file => file == name) {
        expect not is_right
      }
    }
  })
}

const history_file = "c/remembered.json"

test "a history that can't be read is left alone, and all else goes on" with scenarios {
  with_one_level(() => {
    damaged = each("", "?", `{"drafts":[],"newer":1}`)
    write_file(history_file, damaged)
    write_passage("sky", sky)
    take_only_passage("Ana", "Maria looked", "ay me")
    desk = accept_first()
    expect screen(desk).contains("can't be read") and read_file(history_file) == damaged

    printed = run_command("report c")
    expect printed.exit_code == 0 and printed.stderr.contains("remembered.json is damaged")
    expect totals() == ["2/2"]

    remove_file(history_file)
    reload(desk)
    expect not screen(desk).contains("can't")
    retire_sky()
    expect totals() == ["2/2"]
  })
}

test "the teacher is told if her alternatives can't be remembered, and r tries again"
    with scenarios {
  with_gray_given(() => {
    write_passage("sky", with_gray)
    set_disk_fault(:full)
    desk = open_desk()
    expect screen(desk).contains("Your alternatives can't be remembered")
    press(desk, "\r", "2/2")

    set_disk_fault(:ok)
    press(desk, escape, "Latest test")
    reload(desk)
    expect not screen(desk).contains("can't")
    retire_sky()
    expect totals() == ["2/2"]
  })
}

test "a terminal that reloads doesn't forget what another accepts at that moment" with scenarios {
  with_gray_given(() => {
    (accepting, reloading) = (open_answers(), open_desk())
    press(accepting, "\r", "Given by")

    // This gives the terminal that reloads something of its own to save.
    write_passage("sea", "Look. The \{sea|ocean} is calm.")
    sim.set_max_delay(5ms)
    simulate(only: [], () => {
      reloading.type_text("r")
      wait(each(0ms, 10ms, 30ms))
      press(accepting, "a", "This list is empty")
      wait(1s)
    })

    retire_sky()
    expect totals() == ["2/2"]
  })
}

// The program wrote this while a line break split "well-known". It has "ll", "an" and "n".
const split_record: [u8] = embed "old_records/well-known.json"

test "a record from when a line break split a word keeps its marks, and its passage is seen"
    with scenarios {
  with_one_level(() => {
    write_file("c/results/ana.json", split_record)
    write_passage(each("man", "renamed"), "We met today. A well-\nknown man came in.")
    expect totals() == ["3/3"]
    press(sign_in("Ana"), "\r", seen_all)
    take_only_passage("Ben", "A well-_____ man ca__ in.", "known me")
    expect totals() == ["3/3", "2/2"]
  })
}

test "a whole word has the same room whether it's right or wrong" with scenarios {
  with_moving_on(bag, () => {
    for (name, letter) in [("Ed", "x"), ("Di", "p")] {
      fill(open_passage(name), "asndndpass{letter}", 4, "gap 4 of 5")
    }

    take_only_passage("Flo", "Maria lost", "asndndpassbookide")
    take_only_passage("Gus", "Maria lost", "asndndpassportide")
    take_only_passage("Hal", "Maria lost", "asndndportide")
    expect totals() == ["-", "-", "4/5", "5/5", "5/5"]
    expect run_command("report c").stdout.contains("passport (passbook)")
  })
}

test "an ending that begins with the letters shown isn't taken for a whole word" with scenarios {
  with_moving_on("Tom came home. The eel was very long.", () => {
    press(open_passage("Ana"), "{each("elry", "eelvery")}\x04y", "2/2")
  })
}

test "right answers that are typed straight on get full marks" with scenarios {
  farm = `Tom has a farm. His {dog|dogs} may seem very angry, but the children are never afraid.`
  with_moving_on(farm, () => {
    for at, keys in [
      "ogsemgryhereaid",
      "ogemgryhereaid",
      "dogseemangrytheareafraid",
      "dogsseemangrytheareafraid",
    ] {
      take_only_passage("Student {at}", "Tom has", keys)
    }

    expect totals() == ["6/6", "6/6", "6/6", "6/6"]
  })
}

test "handing in gives the last gap its ending, though the one before could keep it"
    with scenarios {
  with_moving_on(`Tom has a farm. His {dog|dogs} liked us.`, () => {
    ana = open_passage("Ana")
    press(ana, "ogs\x04", "Every gap has an answer")
    press(ana, "y", "2/2")
  })
}

test "Passages lists the easiest first, with their common and rarer gaps" with scenarios {
  with_one_level(() => {
    write_file("c/course.txt", "Levels: A1, A2")
    write_file("c/common-words.txt", "was and")
    write_passage("z", bag)
    write_file("c/passages/a.txt", "Level: A2\n{cat}")
    desk = open_desk("\t", "Common gaps")
    expect rows_on(desk) == ["z.txt A1 3 2", "a.txt A2 0 4"]
  })
}

test "the screen names the first damaged record, and the printed report names them all"
    with scenarios {
  with_one_level(() => {
    write_passage("bag", bag)
    take_only_passage("Ana", "Maria lost", "as nd nd port ide")
    for name in ["x", "y"] { write_file("c/results/{name}.json", "?") }
    shown = screen(open_desk())
    expect shown.lines().any(line => line.words().list() is ["Ana", _, "A1"])
    unwrapped = shown.words().list().join(" ")
    expect unwrapped.contains("results/x.json is damaged") and unwrapped.contains("(and 1 more)")

    printed = run_command("report c")
    expect printed.exit_code == 1 and totals() == ["5/5"]
    for name in ["x", "y"] {
      expect printed.stderr.contains("results/{name}.json is damaged")
    }
  })
}

test "a new pass mark changes a finished test's level" with scenarios {
  with_one_level(() => {
    write_passage("bag", bag)
    take_only_passage("Ana", "Maria lost", "as nd nd")
    expect totals() == ["3/5"] and run_command("report c").stdout.contains("Likely level: A1")

    write_file("c/course.txt", "Levels: A1\nPass mark: 61")
    printed = run_command("report c").stdout
    expect totals() == ["3/5"] and printed.contains("Likely level: below A1")
    expect printed.contains("A passage is passed at 61% of all words.")
  })
}

test "an answer can be accepted from the dismissed list" with scenarios {
  with_gray_given(() => {
    desk = open_answers()
    press(desk, "ds", "These answers are dismissed")
    press(desk, "\r", "Given by Ana.")
    press(desk, "a", "This list is empty. There are no dismissed answers.")
    expect read_file("c/passages/sky.txt") == "Level: A1\n{with_gray}" and totals() == ["2/2"]
  })
}

test "neither a printed report nor a student's terminal remembers an alternative" with scenarios {
  with_gray_given(() => {
    write_passage("sky", with_gray)
    expect totals() == ["2/2"]
    take_only_passage("Ben", "Maria looked", "ay me")
    retire_sky()
    expect totals() == ["1/2", "2/2"] and read_file(history_file) is none
  })
}

test "a word that comes back without its alternative withdraws it" with scenarios {
  with_gray_given(() => {
    desk = accept_first()
    write_passage("sky", sky.replace("grey", "dark"))
    reload(desk)
    expect totals() == ["2/2"]

    write_passage("sky", sky)
    press(desk, "r", "gray")
    expect totals() == ["1/2"] and rows_on(desk) == ["sky.txt grey gray 1"]
  })
}

test "a remembered mark is missing while the history is damaged, and returns with it"
    with scenarios {
  with_gray_given(() => {
    close(accept_first())
    retire_sky()
    saved = read_file(history_file) else panic("nothing was remembered")
    write_file(history_file, "?")
    printed = run_command("report c")
    expect printed.exit_code == 0 and printed.stderr.contains("remembered.json is damaged")
    expect totals() == ["1/2"]

    write_file(history_file, saved)
    expect totals() == ["2/2"]
  })
}

// README.md gives this as a known limit.
test "a wrong ending that begins with the letter shown puts a student out of step" with scenarios {
  with_moving_on(bag, () => {
    take_only_passage("Ana", "Maria lost", "as an nd port ide")
    take_only_passage("Ben", "Maria lost", "asanndportide")
    expect totals() == ["4/5", "1/5"]
  })
}
