// These tests run the real main on a simulated machine.
import server/scenarios { CommandResult, run_command, write_file }
import ./samples { joined, page_text, panel, rectangle, said, speech, style_of }

fn with_tool(scene: fn()) { scenarios.run(main, autostart: false, scene) }

fn monologue(faces: [Text] = [], style: Str? = none) -> Text {
  page_text([panel(rectangle(0, 0, 200, 300), [said("a", 1, (100, 150))])], faces, style: style)
}

const box = `[{"a":1,"b":0,"c":172},{"a":-1,"b":0,"c":-28},{"a":0,"b":1,"c":97},{"a":0,"b":1,"c":149},{"a":0,"b":-1,"c":-23}]`

fn report_by_hand() -> Text {
  `{"status":"solved","balloons":[{"id":"a","ellipse":{"center":[100,60],"rx":71,"ry":36},`
    + `"tail":{"base":[[92,90],[108,90]],"tip":[100,144]},`
    + "\"evidence\":\{\"ellipse\":{box},\"tail\":{box}}}]}"
}

test "a report is verified for its own page, and rejected for another" with scenarios {
  with_tool(() => {
    write_file("page", monologue())
    write_file("redrawn", monologue([rectangle(90, 100, 130, 120)]))
    write_file("report", report_by_hand())
    expect run_command("check page report")
      == CommandResult { stdout: "verified: 1 balloon, and every rule holds\n" }
    expect run_command("check redrawn report") == CommandResult {
      exit_code: 1,
      stderr: "balloons: rejected: the tail of \"a\" may cover face 1\n",
    }
  })
}

test "input that can't be used exits with 2" with scenarios {
  with_tool(() => {
    write_file("page", monologue())
    write_file("junk", "[")
    expect run_command("check x y")
      == CommandResult { exit_code: 2, stderr: "balloons: \"x\": no such file or folder\n" }
    expect run_command("check junk junk").stderr.starts_with("balloons: invalid page: ")
    expect run_command("check page junk").stderr.starts_with("balloons: invalid report: ")
    expect run_command("check page").exit_code == 2
  })
}

test "solve writes a report that check verifies, and the same one each time" with scenarios {
  with_tool(() => {
    write_file("page", monologue([rectangle(70, 130, 130, 190)]))
    solved = run_command("solve page")
    expect (solved.exit_code, solved.stderr) == (0, "")
    expect run_command("solve page") == solved
    write_file("report", solved.stdout)
    expect run_command("check page report").exit_code == 0
  })
}

test "draw prints a verified layout with its text escaped, and no other" with scenarios {
  with_tool(() => {
    write_file("page", monologue().replace(`"turn"`, `"text":"<A&B>\u0000\nC","turn"`))
    write_file("redrawn", monologue([rectangle(90, 100, 130, 120)]))
    write_file("report", report_by_hand())
    picture = run_command("draw page report").stdout
    expect picture.contains(
      "<ellipse cx='100' cy='60' rx='71' ry='36'/><polygon points='92,90 100,144 108,90'/>"
    )
    expect picture.contains(">&lt;A&amp;B&gt; </text>") and picture.contains(">C</text>")
    refused = run_command("draw redrawn report")
    expect (refused.exit_code, refused.stdout) == (1, "")
  })
}

test "an impossible page names its balloons, with a proof that holds for that page alone"
    with scenarios {
  with_tool(() => {
    write_file("roomy", monologue())
    write_file("page", monologue([rectangle(50, 50, 150, 250)]))
    solved = run_command("solve page")
    expect solved.exit_code == 3
    expect solved.stderr
      == "balloons: proved impossible: \"a\" can't be placed without "
        + "leaving the panel or covering a face\n"
    write_file("report", solved.stdout)
    expect run_command("check page report")
      == CommandResult { exit_code: 3, stdout: "verified: the page has no layout\n" }
    expect run_command("check roomy report").exit_code == 1
    expect run_command("draw page report").exit_code == 2
  })
}

test "a true proof is rejected if it names the wrong balloon, even beside one that holds"
    with scenarios {
  with_tool(() => {
    speeches = [said("small", 1, (100, 150)), speech("huge", 2, (400, 42), (100, 150))]
    write_file("page", page_text([panel(rectangle(0, 0, 200, 300), speeches)]))
    (names, exit_code) = each(
      (["huge"], 3),
      (["small"], 1),
      (["nobody"], 1),
      (["huge", "small"], 1),
      (["small", "huge"], 1),
    )
    write_file(
      "report",
      "\{\"status\":\"unsolved\",\"problems\":[{names.map(no_room_for).join(",")}]}",
    )
    expect run_command("check page report").exit_code == exit_code
  })
}

fn no_room_for(id: Str) -> Text {
  `{"verdict":"impossible","balloons":["ID"],"proof":[{"no_room":0}]}`.replace("ID", id)
}

test "a search that gives up says so, and claims nothing" with scenarios {
  with_tool(() => {
    // The speaker is in a strip between two faces that's too low for the balloon.
    write_file("page", monologue([rectangle(0, 120, 200, 130), rectangle(0, 170, 200, 180)]))
    solved = run_command("solve page")
    expect solved.exit_code == 4
    expect solved.stderr.starts_with(
      `balloons: the search gave up on "a", though a layout may exist.`
    )
    write_file("report", solved.stdout)
    expect run_command("check page report").exit_code == 4
  })
}

test "one proof makes the exit code 3, and the panel that was given up on is still named"
    with scenarios {
  with_tool(() => {
    panels = [
      panel(rectangle(0, 0, 200, 300), [said("a", 1, (100, 150))]),
      panel(rectangle(300, 0, 500, 300), [speech("huge", 2, (400, 42), (400, 150))]),
    ]
    write_file("page", page_text(panels, [
      rectangle(0, 120, 200, 130),
      rectangle(0, 170, 200, 180),
    ]))
    solved = run_command("solve page")
    lines = solved.stderr.lines()
    expect (solved.exit_code, lines.size) == (3, 2)
    expect lines[0].starts_with(`balloons: the search gave up on "a", though`)
    expect lines[1]
      == `balloons: proved impossible: "huge" can't be placed without leaving the panel`
    write_file("report", solved.stdout)
    expect run_command("check page report").exit_code == 3
  })
}

test "a search that gives up suggests joins, and the page is solved once they're made"
    with scenarios {
  set_time_limit(120s)
  with_tool(() => {
    (border, face) = (rectangle(0, 0, 300, 480), rectangle(110, 360, 190, 450))
    turns = [1, 2, 3].map(turn => speech("s{turn}", turn, (160, 48), (150, 420)))
    write_file("page", page_text([panel(border, turns)], [face]))
    failed = run_command("solve page")
    expect failed.exit_code == 4 and not failed.stdout.contains("joined")
    expect failed.stderr.lines() is [_, advice]
      and advice.ends_with(`Try "joined": true, to join "s2" to "s1", "s3" to "s2"`)

    write_file(
      "chained",
      page_text([panel(border, [turns[0], joined(turns[1]), joined(turns[2])])], [face]),
    )
    solved = run_command("solve chained")
    expect (solved.exit_code, solved.stderr) == (0, "")
    write_file("report", solved.stdout)
    expect run_command("check chained report").exit_code == 0
    expect run_command("check page report").exit_code == 1
  })
}

test "a join past a reply, or into another panel, exits with 2 and names the speech"
    with scenarios {
  with_tool(() => {
    greeting = said("greeting", 1, (300, 300))
    reply = said("reply", 2, (500, 300))
    afterthought = joined(said("afterthought", 3, (300, 300)))
    panels: List<Text> = each(
      [panel(rectangle(0, 0, 600, 400), [greeting, afterthought, reply])],
      [
        panel(rectangle(0, 0, 290, 400), [greeting]),
        panel(rectangle(310, 0, 600, 400), [afterthought]),
      ],
    )
    write_file("page", page_text(panels))
    refused = run_command("solve page")
    expect (refused.exit_code, refused.stdout) == (2, "")
    expect refused.stderr.starts_with(`balloons: invalid page: "afterthought" is joined to `)
  })
}

test "an outline_width that isn't a whole number from 1 to 100 exits with 2" with scenarios {
  with_tool(() => {
    write_file("report", report_by_hand())
    for width in ["0", "-1", "101", "2.5", `"3"`, "null", "true", "99999999999999999999"] {
      write_file("page", monologue(style: style_of("outline_width", width)))
      for command in ["solve page", "check page report", "draw page report"] {
        refused = run_command(command)
        expect (refused.exit_code, refused.stdout) == (2, "")
        expect refused.stderr.contains("outline_width")
      }
    }
  })
}

test "a speech can't have an outline_width of its own" with scenarios {
  with_tool(() => {
    write_file("page", monologue().replace(`"turn"`, `"outline_width":3,"turn"`))
    refused = run_command("solve page")
    expect (refused.exit_code, refused.stdout) == (2, "")
    expect refused.stderr.contains("speeches[0]") and refused.stderr.contains("isn't allowed here")
  })
}

test "an outline_width of 1 changes nothing, and a thicker one needs a layout of its own"
    with scenarios {
  with_tool(() => {
    write_file("page", monologue())
    write_file("thin", monologue(style: style_of("outline_width", "1")))
    write_file("thick", monologue(style: style_of("outline_width", "2")))
    write_file("report", report_by_hand())
    expect run_command("solve thin") == run_command("solve page")
    expect run_command("check thin report").exit_code == 0
    expect run_command("draw thin report") == run_command("draw page report")
    expect run_command("check thick report").exit_code == 1
    expect run_command("draw thick report").exit_code == 1
  })
}

test "a verdict that needs no ellipse to fit holds at any outline_width" with scenarios {
  with_tool(() => {
    border = rectangle(0, 0, 600, 400)
    write_file("silent", page_text([panel(border, [])], style: style_of("outline_width", "100")))
    write_file("empty", `{"status":"solved","balloons":[]}`)
    expect run_command("check silent empty")
      == CommandResult { stdout: "verified: 0 balloons, and every rule holds\n" }

    wide = panel(border, [speech("a", 1, (900, 42), (300, 200))])
    write_file("wide", page_text([wide], style: style_of("outline_width", "3")))
    write_file("proof", "\{\"status\":\"unsolved\",\"problems\":[{no_room_for("a")}]}")
    expect run_command("check wide proof")
      == CommandResult { exit_code: 3, stdout: "verified: the page has no layout\n" }
  })
}

test "a tight panel gets the whole outline, or no layout" with scenarios {
  with_tool(() => {
    tight = panel(rectangle(0, 0, 158, 88), [said("a", 1, (157, 87))])
    write_file("page", page_text([tight], style: style_of("outline_width", "8")))
    write_file("report", run_command("solve page").stdout)
    picture = run_command("draw page report").stdout
    expect picture.contains("<ellipse cx='79' cy='44' rx='78' ry='43'/>")
    expect picture.contains("<ellipse cx='79' cy='44' rx='70' ry='35' fill='white'/>")
    write_file("thicker", page_text([tight], style: style_of("outline_width", "9")))
    expect run_command("solve thicker").exit_code == 3
  })
}

test "solve and check warn of a blemish that can't be avoided, and draw doesn't" with scenarios {
  with_tool(() => {
    tight = panel(rectangle(0, 0, 144, 74), [said("a", 1, (143, 73))])
    write_file("page", page_text([tight, panel(rectangle(60, 30, 80, 40), [])]))
    warning = "balloons: warning: the balloon of \"a\" covers panel 2\n"
    solved = run_command("solve page")
    expect (solved.exit_code, solved.stderr) == (0, warning)
    write_file("report", solved.stdout)
    expect run_command("check page report")
      == CommandResult { stdout: "verified: 1 balloon, and every rule holds\n", stderr: warning }
    picture = run_command("draw page report")
    expect (picture.exit_code, picture.stderr) == (0, "")
  })
}
