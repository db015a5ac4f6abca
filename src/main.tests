// These tests run the real main on a simulated machine.
import server/scenarios { becomes_true, run_command, start_command }

fn with_game(scene: fn()) { scenarios.run(main, autostart: false, scene) }

test "the end of the input ends the game, and says how to come back" with scenarios {
  with_game(() => {
    run = run_command("--seed 7", input: "help\n\nwho")
    expect run.exit_code == 0 and run.stderr == ""
    expect run.stdout.starts_with("NOBODY MISSED A NOTE\nRehearsal no. 7\n")
    expect run.stdout.count("The suspects:") == 2
    expect run.stdout.ends_with("run with --seed 7\n\n")
  })
}

test "a random game can be played again from the seed that it shows" with scenarios {
  with_game(() => {
    first = run_command("", input: "map\n").stdout
    seed = first.lines()[1].trim_prefix("Rehearsal no. ")
    expect run_command("--seed {seed}", input: "map\n").stdout == first
  })
}

test "each line is answered before the next is typed" with scenarios {
  with_game(() => {
    process = start_command("--seed 7", has_terminal: true)
    process.type_text("map\n")
    expect becomes_true(1s, () => process.terminal_output().contains("THE SCREEN"))
    process.type_text("quit\n")
    expect process.wait_for_exit(1s) == 0
  })
}

test "the exit code is 0 however the game ends, and nothing is answered after that" with scenarios {
  (moves, last_words) = each(
    ("accuse ratna", "You didn't miss a note either."),
    ("accuse sri\naccuse joko", "There's another rehearsal next Thursday."),
    ("give up", "There's another rehearsal next Thursday."),
    ("quit", "run with --seed 3"),
  )

  with_game(() => {
    run = run_command("--seed 3", input: "{moves}\nmap\n")
    expect run.exit_code == 0 and run.stderr == ""
    expect run.stdout.ends_with("{last_words}\n\n")
  })
}

test "the prompt is shown on a terminal, and nowhere else" with scenarios {
  with_game(() => {
    expect not run_command("--seed 7", input: "map\n\nwho\n").stdout.contains(">")

    fed = start_command("--seed 7", piped_input: "map\n".bytes, has_terminal: true)
    expect fed.wait_for_exit(1s) == 0 and not fed.terminal_output().contains(">")

    process = start_command("--seed 7", has_terminal: true)
    expect becomes_true(1s, () => process.terminal_output().ends_with("\n> "))
    process.type_text("quit\n")
    expect process.wait_for_exit(1s) == 0
  })
}

test "a seed has to be a whole number that isn't negative" with scenarios {
  with_game(() => {
    run = run_command("--seed {each("rice", "-1")}")
    expect run.exit_code == 2 and run.stdout == "" and run.stderr.contains("--seed")
    expect run_command("--help").stdout.contains("--seed")
  })
}

test "a hard night says so in the opening, and in how to come back" with scenarios {
  ending = """
    Tonight nobody was counting from the gong, but each suspect remembers where
    every noise fell among their own notes. There's time for three questions
    about that, such as: ask sri when the crash came. You may accuse only once.

    Try: ask sri. Or type help.

    The rice pot keeps its secret. To come back to it, run with --seed 157 --hard
    """

  with_game(() => {
    usual = run_command("--seed 157").stdout.cut_text("Try: ").0
    run = run_command(each("--seed 157 --hard", "--hard --seed 157"), input: each("", "quit\n"))
    expect run.exit_code == 0 and run.stderr == ""
    expect run.stdout == "{usual.replace("no. 157", "no. 157, a hard night")}{ending}\n\n"
  })
}

test "the usage text tells of hard nights, and that 'when' is a keyword" with scenarios {
  with_game(() => {
    usage = run_command("--help").stdout
    expect ["--hard", "\"when\"", "keyword"].all(words => usage.contains(words))
  })
}
