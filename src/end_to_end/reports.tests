// The teacher looks at her students and her passages, and prints reports.
import server/scenarios { CommandResult, remove_file, run_command, write_file }
import ../key_codes { down, escape }
import ../samples { bag, cat }
import ./driver {
  all_right, answer, close, open_desk, press, rename_bag, rows_on, screen, sign_in,
  take_only_passage, totals, with_course, with_one_level, write_passage,
}

const readme: [u8] = embed "../../README.md"

test "README.md's first test gives the report that it shows" with scenarios {
  with_one_level(() => {
    write_file("c/common-words.txt", "was and")
    write_passage("bag", bag)
    take_only_passage("Ana", "Maria lost", "as nd nd book ide")
    (heading, some(rest)) = run_command("report c").stdout.cut('\n') else panic("no report")
    indented = rest.lines().map(line => Text("    {line}".trim_end())).join("\n")
    expect heading.starts_with("Ana, test 1, ") and readme.contains("2027-01-08\n{indented}\n\n`")
  })
}

test "the reports can be printed, and a damaged one is named" with scenarios {
  with_course(() => {
    expect run_command("report c") == CommandResult {}
    answer(sign_in("Ben"), "A2", all_right)
    answer(sign_in("Ana"), "A2", "ts")
    printed = run_command("report c")
    expect printed.exit_code == 0 and printed.stdout.starts_with("Ana, test 1, ")
    expect printed.stdout.contains("=\n\nBen, test 1, ")

    write_file("c/results/x.json", "?")
    again = run_command("report c")
    expect again.exit_code == 1 and again.stdout == printed.stdout
    expect again.stderr.starts_with("reading-level: results/x.json is damaged")
  })
}

test "the screen names the first damaged record, and the printed report names them all"
    with scenarios {
  with_one_level(() => {
    write_passage("bag", bag)
    take_only_passage("Ana", "Maria lost", "as nd nd port ide")
    for name in ["x", "y"] { write_file("c/results/{name}.json", "?") }
    shown = screen(open_desk())
    expect shown.lines().any(line => line.words().list() is ["Ana", _, "A1"])
    unwrapped = shown.words().list().join(" ")
    expect unwrapped.contains("results/x.json is damaged") and unwrapped.contains("(and 1 more)")

    printed = run_command("report c")
    expect printed.exit_code == 1 and totals() == ["5/5"]
    for name in ["x", "y"] {
      expect printed.stderr.contains("results/{name}.json is damaged")
    }
  })
}

test "a new pass mark changes a finished test's level" with scenarios {
  with_one_level(() => {
    write_passage("bag", bag)
    take_only_passage("Ana", "Maria lost", "as nd nd")
    expect totals() == ["3/5"] and run_command("report c").stdout.contains("Likely level: A1")

    write_file("c/course.txt", "Levels: A1\nPass mark: 61")
    printed = run_command("report c").stdout
    expect totals() == ["3/5"] and printed.contains("Likely level: below A1")
    expect printed.contains("A passage is passed at 61% of all words.")
  })
}

test "the teacher sees a wrong answer, accepts it, and the level changes" with scenarios {
  with_course(() => {
    desk = open_desk(expected: "Nobody has taken the test yet")

    app = sign_in("Ana")
    answer(app, "A2", all_right)
    answer(app, "B1", "ts he lic")
    answer(app, "A2", all_right)
    answer(app, "B1", "ts he lic", "Likely level: A2")
    press(desk, "r", "Ana")
    press(desk, "\r", "Rarer words missed: garden (garlic), summer")

    for (name, text) in samples.passage_files() {
      write_file("c/passages/{name}", text.replace("garden", `{garden|garlic}`))
    }

    press(desk, escape, "Latest test")
    press(desk, "r\r", "Likely level: B1")
    close(desk)
  })
}

test "a later alternative counts in a passage that's renamed and corrected" with scenarios {
  with_one_level(() => {
    write_passage("bag", bag)
    take_only_passage("Ana", "Maria lost", "as nd nd book ide")
    expect run_command("report c").stdout.contains("Total   4/5")
    rename_bag(bag.replace("grey", "green").replace("passport", `{passport|passbook}`))
    expect run_command("report c").stdout.contains("Total   5/5")
  })
}

test "Passages lists the easiest first, with their common and rarer gaps" with scenarios {
  with_one_level(() => {
    write_file("c/course.txt", "Levels: A1, A2")
    write_file("c/common-words.txt", "was and")
    write_passage("z", bag)
    write_file("c/passages/a.txt", "Level: A2\n{cat}")
    desk = open_desk("\t", "Common gaps")
    expect rows_on(desk) == ["z.txt A1 3 2", "a.txt A2 0 4"]
  })
}

test "the teacher previews her passages, and a faulty edit is named" with scenarios {
  with_course(() => {
    write_file("c/passages/z.txt", "Level: A1\nLook. The \{big|large} dog.")
    desk = open_desk("\t", "z.txt")
    press(desk, "{down}{down}\r", "Look. The big (or large) dog.")
    expect screen(desk).contains(`"large" doesn't begin with "b", so it has to be typed in full.`)

    write_file("c/passages/z.txt", "Level: A1\nLook. The [big dog.")
    press(desk, escape, "Common gaps")
    press(desk, "r", "Not reloaded. passages/z.txt: a [ has no ] after it")
    write_file("c/results/x.json", "?")
    remove_file("c/passages/z.txt")
    press(desk, "r", "results/x.json is damaged")
    expect not screen(desk).contains("z.txt")
  })
}
