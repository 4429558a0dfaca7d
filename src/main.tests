import server/scenarios { CommandResult, run_command, write_file }

const vest: [u8] = embed "../patterns/doll-vest.knit"
const yoke: [u8] = embed "../patterns/yoke.knit"

fn with_tool(scene: fn()) { scenarios.run(main, autostart: false, files: [], scene) }

test "a sound pattern passes" with scenarios {
  with_tool(() => {
    write_file("vest", vest)
    ran = run_command("vest")
    expect ran.exit_code == 0 and ran.stdout.contains("0 on the needles, 6 on holders")
    expect ran.stdout.ends_with(" 16 finished off.\n")
  })
}

test "a disagreement exits with 3" with scenarios {
  with_tool(() => {
    write_file("yoke", yoke)
    ran = run_command("yoke")
    expect ran.exit_code == 3 and ran.stdout.starts_with(`Line 7, Row 5, at "k to m" in repeat 2:`)
  })
}

test "a shortage on standard input exits with 1" with scenarios {
  with_tool(() => {
    ran = run_command("", input: "co 3\nk4")
    expect ran.exit_code == 1 and ran.stdout.starts_with(`Line 2, at "k4": this can't be knitted.`)
  })
}

test "a pattern that can't be read exits with 2" with scenarios {
  (file, message) = each(
    ("missing", `"missing": no such file or folder`),
    ("latin1", "the pattern isn't UTF-8 text"),
    ("typo", `line 2: can't read "k2tg"`),
  )
  with_tool(() => {
    write_file("latin1", [0xe9])
    write_file("typo", "k9\nk2tg")
    expect run_command(file) == CommandResult { exit_code: 2, stderr: "stitches: {message}\n" }
  })
}
