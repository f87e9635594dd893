// Which passages count as seen, after edits, under other spellings and in older records.
import server/scenarios { read_file, run_command, start_command, write_file }
import ../samples { bag, cat, sea }
import ./driver {
  press, rename_bag, screen, seen_all, sign_in, take_only_passage, totals, with_one_level,
  write_passage,
}

// The program wrote this before records had their passages' words.
const two_bags: [u8] = embed "old_records/two-bags.json"

// The program wrote these while accents counted. The first has `bag`, and the second has `cat`.
const accented_jose: [u8] = embed "old_records/jose-garcia_067d473adf5ff8d0.json"
const plain_jose: [u8] = embed "old_records/jose-garcia_9296e1d84b951e31.json"

// The program wrote this while a line break split "well-known". It has "ll", "an" and "n".
const split_record: [u8] = embed "old_records/well-known.json"

test "a passage that's renamed and corrected doesn't come back" with scenarios {
  with_one_level(() => {
    write_passage("bag", bag)
    take_only_passage("Ana", "Maria lost")
    (was, now) = each(("grey", "green"), ("her bag", "her old bag"), (" it.", "."))
    rename_bag(bag.replace(was, now))
    press(sign_in("Ana"), "\r", seen_all)
    press(sign_in("Ben"), "\r", "Maria lost")
  })
}

test "a passage is new if it's renamed, and more than one word in ten is changed" with scenarios {
  with_one_level(() => {
    write_passage("bag", bag)
    take_only_passage("Ana", "Maria lost")
    rename_bag(
      each(
        bag.replace("grey", "green").replace("small", "large"),
        Text(
          "Maria lost her bag. Having retraced every step, she reluctantly informed the police."
        ),
      )
    )
    press(sign_in("Ana"), "\r", "Maria lost")
  })
}

test "a student gets only one of a passage and its corrected copy" with scenarios {
  with_one_level(() => {
    write_passage("bag", bag)
    write_passage("bag-v2", bag.replace("grey", "green"))
    take_only_passage("Ana", "Maria lost")
  })
}

test "a name without its accents or its hyphen is the same student" with scenarios {
  with_one_level(() => {
    (first, later) =
      each(("José García", "Jose Garcia"), ("Νίκος", "ΝΙΚΟΣ"), ("Anne-Marie Roy", "Anne Marie Roy"))
    write_passage("bag", bag)
    take_only_passage(first, "Maria lost")
    printed = run_command("report c")
    app = sign_in(later, "Welcome back")
    expect screen(app).contains(first)
    press(app, "\r", seen_all)
    expect run_command("report c") == printed
  })
}

test "a passage in a student's second record isn't given again" with scenarios {
  with_one_level(() => {
    write_passage("bag", bag)
    take_only_passage("Ana", "Maria lost")

    write_file("laptop/course.txt", "Levels: A1")
    write_file("laptop/passages/cat.txt", "Level: A1\n{cat}")
    laptop = start_command("student laptop", has_terminal: true)
    press(laptop, "", "Type your full name")
    press(laptop, "Ana\r\r\x04y", "Likely level")
    copied = read_file("laptop/results/ana_24d4b96f58da6d4a.json") else panic("no record")

    write_passage("cat", cat)
    write_file("c/results/ana-laptop.json", copied)
    press(sign_in("Ana"), "\r", seen_all)
    write_passage("sea", sea)
    take_only_passage("Ana", "We live")
    expect read_file("c/results/ana-laptop.json") == copied
    expect run_command("report c").stdout.count("Ana, test 1, ") == 2
  })
}

test "an older record keeps both a passage and its corrected copy" with scenarios {
  with_one_level(() => {
    write_passage("bag", bag)
    write_passage("renamed", bag.replace("grey", "green"))
    write_file("c/results/ana.json", two_bags)
    press(sign_in("Ana"), "\r", seen_all)
    printed = run_command("report c")
    expect printed.exit_code == 0
    expect printed.stdout.contains("1  A1      4/5  80%")
    expect printed.stdout.contains("2  A1      5/5 100%")
  })
}

test "two spellings keep their older records, and share what they've seen" with scenarios {
  with_one_level(() => {
    accented = "c/results/jose-garcia_067d473adf5ff8d0.json"
    plain = "c/results/jose-garcia_9296e1d84b951e31.json"
    write_file(accented, accented_jose)
    write_file(plain, plain_jose)
    for (name, text) in [("bag", bag), ("cat", cat), ("sea", sea)] { write_passage(name, text) }

    take_only_passage("Jose Garcia", "We live")
    expect read_file(plain) is some(saved)
      and saved.contains("cat.txt")
      and saved.contains("sea.txt")
    press(sign_in("José García"), "\r", seen_all)
    expect read_file(accented) == accented_jose.utf8()
  })
}

test "a record from when a line break split a word keeps its marks, and its passage is seen"
    with scenarios {
  with_one_level(() => {
    write_file("c/results/ana.json", split_record)
    write_passage(each("man", "renamed"), "We met today. A well-\nknown man came in.")
    expect totals() == ["3/3"]
    press(sign_in("Ana"), "\r", seen_all)
    take_only_passage("Ben", "A well-_____ man ca__ in.", "known me")
    expect totals() == ["3/3", "2/2"]
  })
}
