// Helpers that run the real main on a simulated machine, and the tests of the command line as a
// whole. Each command's own tests are in commands/.
import server/scenarios { CommandResult, read_file, read_file_bytes, run_command, write_file }
import ./commands/inputs {
  Inputs, crest, draw_lakeside, draw_range, hill, lakeside, range, smoke_crest, smoke_range,
}

pub fn with_inputs(inputs: Inputs, scene: fn()) {
  scenarios.run(
    main,
    autostart: false,
    files: [("h.asc", inputs.heights), ("c.ppm", inputs.colors), ("l.csv", inputs.marks)],
    scene,
  )
}

// Gives a command these options, in place of any that it has with the same names.
pub fn changed(command: Str, options: Str) -> Text {
  var kept = List<Str>(), is_kept = true
  for word in command.words() {
    if word.starts_with("--") or word == "-o" { is_kept = not options.words().has(word) }
    if is_kept { kept.push(word) }
  }

  kept.join(" ") + " " + options
}

pub fn printed(lines: [Str]) -> CommandResult {
  CommandResult { stdout: lines.map(line => "{line}\n").join("") }
}

pub fn refused(message: Str) -> CommandResult {
  CommandResult { exit_code: 1, stderr: "lookout: {message}\n" }
}

fn is_refused_as_repeated(answer: CommandResult, option: Str) -> Bool {
  answer.exit_code == 2
    and answer.stdout == ""
    and answer.stderr.contains("{option} was given twice")
}

test "a second report doesn't silently replace the first" with scenarios {
  with_inputs(crest, () => {
    answer = run_command("{smoke_crest} --cross 100 -400 0 --cross 500 -400 0")
    expect is_refused_as_repeated(answer, "--cross")
  })
}

test "a second list doesn't let the card replace the first" with scenarios {
  with_inputs(crest, () => {
    first = "name,east,north,height\nBarn,600,50,5\n"
    write_file("a.csv", first)
    write_file("b.csv", "name,east,north,height\nKnob,250,50,5\n")
    lists = "--landmarks a.csv --landmarks b.csv --card a.csv"
    answer = run_command("draw h.asc c.ppm --at 50 50 {lists} -o v.png")
    expect is_refused_as_repeated(answer, "--landmarks")
    expect read_file("a.csv") == first and read_file_bytes("v.png") is none
  })
}

test "a flag is refused if it's given twice" with scenarios {
  with_inputs(lakeside, () => {
    expect is_refused_as_repeated(run_command("{draw_lakeside} --flat --flat"), "--flat")
  })
}

test "any option is refused if it's given twice, however it's spelled" with scenarios {
  with_inputs(range, () => {
    files = "--landmarks l.csv -o view.png --card card.csv"
    draw_command = "{draw_range} {files} --flat --width 360 --up 1 --down 3"
    for command in [
      "{draw_command} --eye 9",
      "{smoke_range} --angle -4 --error 1 --eye 9 --cross 900 4150 45 --landmarks l.csv",
    ] {
      for option in command.replace(" -o ", " --out ").split_text(" --").list()[1..] {
        (name, value) = option.cut(' ')
        expect is_refused_as_repeated(run_command("{command} --{option}"), "--{name}")
        if value is some(one) and not one.contains(" ") {
          expect is_refused_as_repeated(run_command("{command} --{name}={one}"), "--{name}")
        }
      }
    }

    expect is_refused_as_repeated(run_command("{draw_command} -oview.png"), "--out")
    expect read_file_bytes("view.png") is none and read_file("card.csv") is none
  })
}

test "a file that's named like an option doesn't repeat it" with scenarios {
  with_inputs(hill, () => {
    write_file("--flat", hill.heights)
    expect run_command("draw --flat --at 5150 8150 --width 360 -o v.png -- --flat c.ppm")
      == printed([])
  })
}
