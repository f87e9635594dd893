// The teacher lists her class's wrong answers, and accepts or dismisses them.
import sim
import server/scenarios {
  HostProcess, power_loss, read_file, remove_file, run_command, set_disk_fault, wait, write_file,
}
import ../key_codes { down, escape }
import ../samples { bag, cat }
import ./driver {
  bag_file, close, open_answers, press, press_all, rename_bag, rows_on, screen, seen_all, sign_in,
  take_only_passage, totals, with_gray, with_gray_given, with_one_level, write_passage,
}

const ana_file = "c/results/ana_24d4b96f58da6d4a.json"
const ana_keys = "as nd  book"
const with_passbook: Text = bag.replace("passport", `{passport|passbook}`)

const class_rows: List<Text> = [
  "bag.txt passport passbook 2",
  "bag.txt was went 1",
  "bag.txt and all 1",
  "bag.txt and all 1",
  "bag.txt inside insect 1",
]

// Runs the story once three students have handed in bag.txt.
fn with_class(story: fn()) {
  with_one_level(() => {
    write_passage("bag", bag)
    take_only_passage("Ana", "Maria lost", ana_keys)
    take_only_passage("Ben", "Maria lost", "as nd nd PASSBOOK ide")
    take_only_passage("Cy", "Maria lost", "ent ll ll port ect")
    story()
  })
}

fn open_anas_answer() -> HostProcess {
  write_passage("bag", bag)
  take_only_passage("Ana", "Maria lost", ana_keys)
  desk = open_answers()
  press(desk, "\r", "Given by")
  desk
}

fn try_accepting(desk: HostProcess) {
  desk.type_text("a")
  wait(2s)
}

fn changes_on(desk: HostProcess) -> List<Text> {
  screen(desk).lines().filter(line => line.contains("→")).map(line => Text(line.trim()))
}

fn now_at_a1(names: [Str]) -> List<Text> {
  names.map(name => Text("{name}, test 1: below A1 → A1"))
}

fn holds_bag(text: Str) -> Bool { read_file(bag_file) == "Level: A1\n{text}" }

test "the teacher's third list has the class's wrong answers" with scenarios {
  with_class(() => {
    desk = open_answers()
    expect rows_on(desk) == class_rows

    write_file("c/results/ana-laptop.json", read_file(ana_file) else panic("no record"))
    press(desk, "r\t", "Latest test")
    press(desk, "{down}{down}\r", "Ben, test 1")
    expect screen(desk).contains("passport (passbook)")
    press(desk, escape, "Latest test")
    press(desk, "\t\t", "Word")
    expect rows_on(desk) == class_rows

    remove_file(bag_file)
    write_passage("cat", cat)
    press(desk, "r", "This list is empty")
  })
}

test "an answer's page has its text, its students and the results that it would change"
    with scenarios {
  with_class(() => {
    desk = open_answers()
    press(desk, "\r", "Given by Ana, Ben.")
    expect screen(desk)
      .contains("lost her bag. It was small and grey, and her passbook was inside it.")
    expect changes_on(desk) == now_at_a1(["Ana"])
    press(desk, escape, "Word")
    expect rows_on(desk) == class_rows and read_file(bag_file) == "Level: A1\n{bag}"
  })
}

test "the page has a change for a student whose empty gap would become right" with scenarios {
  with_one_level(() => {
    write_passage("tom", "Tom came home. He went right into town.")
    take_only_passage("Ana", "Tom came", "nt in")
    take_only_passage("Ben", "Tom came", "nt")
    desk = open_answers()
    expect rows_on(desk) == ["tom.txt into in 1"]
    press(desk, "\r", "Given by Ana.")
    expect changes_on(desk) == now_at_a1(["Ana", "Ben"])
  })
}

test "an accepted answer is in the file, the lists, the reports and later tests" with scenarios {
  with_class(() => {
    record = read_file(ana_file)
    desk = open_answers()
    press(desk, "\r", "Given by")
    press(desk, "a", "Word")
    expect holds_bag(with_passbook) and rows_on(desk) == class_rows[1..]
    press(desk, "\t", "Latest test")
    expect screen(desk).lines().filter(line => line.contains("below A1")) is [only]
      and only.contains("Cy")
    expect totals() == ["3/5", "5/5", "1/5"] and read_file(ana_file) == record

    press(sign_in("Ana"), "\r", seen_all)
    di = sign_in("Di")
    press(di, "\r", "It w__ small a__ grey, a__ her pass____ was ins___ it.")
    press(di, "as nd nd book ide\x04y", "5/5 100%")
  })
}

test "accepting keeps every other byte, and the teacher's place in the list" with scenarios {
  with_class(() => {
    start = "\u{feff}Level: A1\r\n\r\nMaria lost her bag.\r\nIt was small and grey,"
    write_file(bag_file, "{start} and her passport was \{inside|insides} it.\r\n")
    desk = open_answers()
    press(desk, "{down.repeat(3)}\r", "No result would change.")
    press(desk, "a", "Word")
    expect rows_on(desk) == class_rows[..3] + class_rows[4..] and totals()[2] == "2/5"
    press(desk, "\r", `"insect" for "inside"`)
    expect changes_on(desk) == now_at_a1(["Cy"])
    press(desk, "a", "Word")
    expect read_file(bag_file)
      == "{start} \{and|all} her passport was \{inside|insides|insect} it.\r\n"
    press(desk, "\r", "small all grey")
  })
}

test "an answer is accepted for a word that has alternatives for one of its parts" with scenarios {
  with_one_level(() => {
    write_passage("tom", `Tom writes books. A well-{known|read} man sells them.`)
    take_only_passage("Ana", "Tom writes", "made lls")
    desk = open_answers()
    expect rows_on(desk) == ["tom.txt well-known well-made 1"]
    press(desk, "\ra", "This list is empty")
    take_only_passage("Ben", "Tom writes", "known lls")
    take_only_passage("Cy", "Tom writes", "read lls")
    expect totals() == ["2/2", "2/2", "2/2"]
  })
}

test "nothing is accepted into a file that has changed, nor if it can't be an alternative"
    with scenarios {
  with_class(() => {
    desk = open_answers()
    press(desk, "\r", "Given by")
    write_passage("bag", bag.replace("small", "tiny"))
    press(desk, "a", "bag.txt has changed")
    expect holds_bag(bag.replace("small", "tiny"))
    press(desk, escape, "Word")
    press(desk, "r\r", "tiny")
    press(desk, "a", "Word")

    take_only_passage("Di", "Maria lost", "a|b")
    press(desk, "r", "wa|b")
    press(desk, "\ra", "Not accepted. An alternative can't have |")
    expect holds_bag(with_passbook.replace("small", "tiny"))
  })
}

table Obstacle     | reason: Str {
  removed          | "bag.txt has changed"
  made_faulty      | "bag.txt has changed"
  given_order_mark | "bag.txt has changed"
  other_is_faulty  | "the course doesn't load. passages/cat.txt"
  disk_is_full     | "the file can't be written"
}

test "the teacher is told what else stopped an answer from being accepted" with scenarios {
  with_class(() => {
    desk = open_answers()
    press(desk, "\r", "Given by")
    obstacle = each(Obstacle.all)
    match obstacle {
      :removed => rename_bag(bag)
      :made_faulty => write_passage("bag", "[{bag}")
      :given_order_mark => write_file(bag_file, "\u{feff}Level: A1\n{bag}")
      :other_is_faulty => write_passage("cat", "[{cat}")
      :disk_is_full => set_disk_fault(:full)
    }

    before = read_file(bag_file)
    press(desk, "a", obstacle.reason)
    expect read_file(bag_file) == before
  })
}

test "a hand-in that alters the changes is shown before anything is accepted" with scenarios {
  with_class(() => {
    desk = open_answers()
    press(desk, "\r", "Given by")
    take_only_passage("Di", "Maria lost", ana_keys)
    press(desk, "a", "Given by Ana, Ben, Di.")
    expect holds_bag(bag) and changes_on(desk) == now_at_a1(["Ana", "Di"])

    // This one alters nothing.
    take_only_passage("Ed", "Maria lost", "as nd nd book ide")
    press(desk, "a", "Word")
    expect holds_bag(with_passbook)
  })
}

test "so is a new pass mark, or an alternative in a copy of the passage" with scenarios {
  with_class(() => {
    desk = open_answers()
    press(desk, "\r", "Given by")
    if each(true, false) {
      write_file("c/course.txt", "Levels: A1\nPass mark: 70")
    } else {
      write_passage("copy", with_passbook)
    }

    press(desk, "a", "No result would change.")
    expect holds_bag(bag) and screen(desk).contains("Not accepted yet")
    press(desk, "a", "Word")
    expect holds_bag(with_passbook)
  })
}

test "whatever fails, the passage is the old one or the new one, as the teacher was told"
    with scenarios {
  with_one_level(() => {
    desk = open_anas_answer()
    simulate(() => try_accepting(desk))

    told = screen(desk)
    if told.contains("Not accepted") { expect holds_bag(bag) }
    power_loss()
    expect holds_bag(with_passbook) or (holds_bag(bag) and not told.contains("This list is empty"))
    expect totals() == [if holds_bag(bag) { "2/5" } else { "3/5" }]
  })
}

test "a write that fails late, and can't be read back, isn't called a refusal" with scenarios {
  with_one_level(() => {
    desk = open_anas_answer()
    simulate(
      replay: "error(Disk.close, 2, failed(other)), cancel(Fs.read, 8)",
      () => try_accepting(desk),
    )
    expect screen(desk).contains("to see whether it was accepted") and holds_bag(with_passbook)
  })
}

test "a dismissal outlasts a restart, another student and a corrected passage, and changes no mark"
    with scenarios {
  with_class(() => {
    printed = run_command("report c")
    first = open_answers()
    press(first, "{down}{each("", "\r")}d\r", "small all grey")
    close(first)
    expect run_command("report c") == printed and holds_bag(bag)

    take_only_passage("Di", "Maria lost", "ent")
    rename_bag(bag.replace("grey", "green"))
    others = class_rows.filter(row => not row.contains("went")).map(row => Text("lost-{row}"))
    desk = open_answers()
    expect rows_on(desk) == others and totals()[2] == "1/5"
    press(desk, "s", "These answers are dismissed")
    expect rows_on(desk) == ["lost-bag.txt was went 2"]
    press(desk, "d", "There are no dismissed answers")
    press(desk, "s", "passbook")
    expect rows_on(desk) == [Text("lost-bag.txt was went 2")] + others
    expect totals()[2] == "1/5"
  })
}

test "an answer can be accepted from the dismissed list" with scenarios {
  with_gray_given(() => {
    desk = open_answers()
    press(desk, "ds", "These answers are dismissed")
    press(desk, "\r", "Given by Ana.")
    press(desk, "a", "This list is empty. There are no dismissed answers.")
    expect read_file("c/passages/sky.txt") == "Level: A1\n{with_gray}" and totals() == ["2/2"]
  })
}

test "two terminals that dismiss at once keep each other's dismissals" with scenarios {
  with_class(() => {
    sim.set_max_delay(5ms)
    desks = [open_answers(), open_answers()]
    desks[1].type_text(down)
    simulate(only: [], () => press_all(desks, "ds", "These answers are dismissed"))
    expect rows_on(open_answers()) == class_rows[2..]
  })
}

test "dismissals that can't be read are left alone, and all else goes on" with scenarios {
  with_class(() => {
    damaged = each("", "?", `{}`, `{"entries":[],"newer":1}`)
    write_file("c/dismissed.json", damaged)
    desk = open_answers()
    expect screen(desk).contains("Your dismissals can't be read")
    press(desk, "d", "That can't be saved")
    expect rows_on(desk) == class_rows and read_file("c/dismissed.json") == damaged

    press(desk, "\ra\r", `"went" for "was"`)
    take_only_passage("Di", "Maria lost", ana_keys)
    expect run_command("report c").exit_code == 0 and totals()[3] == "3/5"

    remove_file("c/dismissed.json")
    press(desk, "d", "Word")
    expect rows_on(desk) == class_rows[2..] and not screen(desk).contains("can't")
  })
}
