// These tests run the real main on a simulated machine.
import server/scenarios { CommandResult, run_command }

// Makes an export of a screen that's 100 pixels wide, and has one box that's 20 wide.
fn screen_with(id: Str, x: Int) -> Text {
  child = "\{\"id\": \"{id}\", \"x\": {x}, \"y\": 0, \"width\": 20, \"height\": 10}"
  `{"id": "home", "x": 0, "y": 0, "width": 100, "height": 50, "children": [` + child + "]}"
}

fn with_exports(scene: fn()) {
  files: List<(Text, Text)> = [
    ("en", screen_with("menu", 8)),
    ("ar", screen_with("menu", 72)),
    ("escape", screen_with(`\u001b[2J\n`, 72)),
    ("unsure", screen_with("menu", 72).replace(`"height": 10`, `"height": 10, "optional": "yes"`)),
    (
      "twice",
      screen_with("menu", 72)
        .replace("]", `, {"id": "menu", "x": 0, "y": 0, "width": 9, "height": 9}]`),
    ),
    ("partial", `{"id": "home"}`),
  ]
  scenarios.run(
    main,
    autostart: false,
    files: files.map(((name, text)) => (name[..], text.bytes)),
    scene,
  )
}

test "a mirrored screen exits with 0" with scenarios {
  with_exports(() => {
    expect run_command("en ar") == CommandResult { stdout: "No mistakes found.\n" }
  })
}

test "a screen with a mistake exits with 1" with scenarios {
  stdout = """
    home/menu
      misplaced: 72 px from its parent's right edge, should be 8 (failed to mirror)

    1 box at fault.

    """
  with_exports(() => {
    expect run_command("en en") == CommandResult { exit_code: 1, stdout }
  })
}

test "an id can't send control characters to the terminal" with scenarios {
  with_exports(() => {
    expect run_command("en escape").stdout.contains("\nhome/�[2J�\n")
  })
}

test "a screen that can't be checked exits with 2" with scenarios {
  with_exports(() => {
    expect run_command("en x")
      == CommandResult { exit_code: 2, stderr: "mirrorcheck: x: no such file or folder\n" }
    expect run_command("partial ar")
      == CommandResult { exit_code: 2, stderr: "mirrorcheck: partial: \"x\": is needed\n" }
    expect run_command("en partial") == run_command("partial ar")
    expect run_command("en").exit_code == 2

    stderr = "mirrorcheck: unsure: \"children[0].optional\": must be true or false\n"
    expect run_command(each("en unsure", "unsure ar")) == CommandResult { exit_code: 2, stderr }
  })
}

test "an id that's used twice in one parent exits with 2" with scenarios {
  stderr = "mirrorcheck: twice: \"children[1].id\": is already the id of a box in this parent\n"
  with_exports(() => {
    expect run_command("en twice") == CommandResult { exit_code: 2, stderr }
  })
}

test "an arrow with an empty label may be mirrored by a flip, and a real label may not"
    with scenarios {
  screen = `{"id": "screen", "x": 0, "y": 0, "width": 360, "height": 640, "children": [`
  back = `{"id": "back", "y": 0, "width": 24, "height": 24, "arrow": "left", `
  title = `{"id": "title", "y": 0, "height": 24, `
  (before, after) = each((`""`, `""`), (`""`, "null"), ("null", `""`))
  original = "{screen}{back}\"x\": 16, \"text\": {before}}, {title}"
    + `"x": 48, "width": 100, "text": "Inbox"}]}`
  edition = "{screen}{back}\"x\": 320, \"flipped\": true, \"text\": {after}}, {title}"
    + `"x": 232, "width": 80, "text": "الوارد", "flipped": true}]}`
  stdout = """
    screen/title
      backwards: it's drawn as its mirror image (flipped, but should keep its direction)

    1 box at fault.

    """
  files = [("en", original.bytes), ("ar", edition.bytes)]
  scenarios.run(main, autostart: false, files: files, () => {
    expect run_command("en ar --all") == CommandResult { exit_code: 1, stdout }
  })
}

const example_files: [(Str, [u8])] = embed "../examples/"
const readme: [u8] = embed "../README.md"

test "the README's example prints what it shows" with scenarios {
  scenarios.run(main, autostart: false, files: example_files, () => {
    expect run_command("contact.en.json contact.ar.json")
      == CommandResult { stdout: "No mistakes found.\n" }

    outcome = run_command("contact.en.json contact.ar-mistakes.json")
    expect outcome.exit_code == 1
    expect readme.contains("```text\n{outcome.stdout}```")
    expect run_command("--all contact.en.json contact.ar-mistakes.json").stdout.count("[knock-on]")
      == 4
  })
}

test "the README's anchors and wrap are used in the original, and only there" with scenarios {
  text = readme.utf8() else panic("README.md is text")
  original = text.split_text("```json\n").get(1)?.cut_text("```").0 else panic("it shows an export")
  edition = `{"id": "tags", "x": 0, "y": 0, "width": 360, "height": 72, "wrap": 1,`
    + `"padding": {"left": 16, "right": 16}, "children": [`
    + `{"id": "work", "x": 94, "y": 0, "width": 250, "height": 32, "anchor": {}},`
    + `{"id": "family", "x": 244, "y": 40, "width": 100, "height": 32},`
    + `{"id": "travel", "x": 146, "y": 40, "width": 90, "height": 32},`
    + `{"id": "badge", "x": 138, "y": 34, "width": 16, "height": 16},`
    + `{"id": "clear", "x": 16, "y": 40, "width": 54, "height": 32}]}`
  circle = original
    .replace(`["travel"]`, `["clear"]`)
    .replace(`{"edge": "end"}`, `{"edge": "end", "to": ["badge"]}`)
  files = [("en", original.bytes), ("ar", edition.bytes), ("circle", circle.bytes)]
  scenarios.run(main, autostart: false, files: files, () => {
    expect run_command("en ar") == CommandResult { stdout: "No mistakes found.\n" }
    expect run_command("ar en").exit_code == 2

    stderr = "mirrorcheck: circle: \"children[3].anchor.to\": leads back to its own box\n"
    expect run_command("circle ar") == CommandResult { exit_code: 2, stderr }
  })
}

test "the README's optional box may be in either edition alone" with scenarios {
  text = readme.utf8() else panic("README.md is text")
  hijri = text.split_text("```json\n").get(2)?.cut_text("```").0 else panic("it shows a box")
  plain = `{"id": "home", "x": 0, "y": 0, "width": 360, "height": 50, "children": []}`
  dated = plain.replace("[]", "[{hijri}]")
  files = [("plain", plain.bytes), ("dated", dated.bytes)]
  scenarios.run(main, autostart: false, files: files, () => {
    expect run_command(each("--all plain dated", "--all dated plain"))
      == CommandResult { stdout: "No mistakes found.\n" }
  })
}
