#!/usr/bin/env python3
"""Holds the built program to answers that it has given, byte for byte.

A change that's meant to move a balloon has to bring these up to date. Any other change mustn't.
"""
from trials import PRINT, box, handmade, page_of, run, speech


def expect(result, exit_code, output, error_has=""):
    assert (result.returncode, result.stdout) == (exit_code, output), result
    assert error_has in result.stderr if error_has else not result.stderr, result


# A host's chain goes around an inset that sticks out of it.
chain = [speech(1, 92, 42, [300, 300], id="a"), speech(2, 92, 42, [300, 300], id="b", joined=True)]
inset = box(220, 150, 640, 292), [speech(3, 60, 20, [560, 260], id="c")]
page = page_of([(box(0, 0, 600, 500), chain), inset], [box(530, 225, 590, 285)], direction="right_to_left")
expect(
    run("solve", page),
    0,
    '{"status":"solved","balloons":['
    '{"id":"a","ellipse":{"center":[141,264],"rx":71,"ry":36},'
    '"evidence":{"ellipse":[{"a":0,"b":-1,"c":-227},{"a":1,"b":0,"c":213},{"a":0,"b":1,"c":301},{"a":-1,"b":0,"c":-69}]}},'
    '{"id":"b","ellipse":{"center":[208,336],"rx":71,"ry":36},"tail":{"base":[[261,323],[256,310]],"tip":[294,302]},'
    '"link":{"from":[[163,298],[173,288]],"to":[[176,312],[186,302]]},'
    '"evidence":{"ellipse":[{"a":0,"b":-1,"c":-299},{"a":1,"b":0,"c":280},{"a":0,"b":1,"c":373},{"a":-1,"b":0,"c":-136},{"a":-1,"b":-2,"c":-778}],'
    '"tail":[{"a":0,"b":-1,"c":-301},{"a":1,"b":0,"c":295},{"a":0,"b":1,"c":324},{"a":-1,"b":0,"c":-255}],'
    '"link":[{"a":0,"b":-1,"c":-287},{"a":1,"b":0,"c":187},{"a":0,"b":1,"c":313},{"a":-1,"b":0,"c":-162}]}},'
    '{"id":"c","ellipse":{"center":[448,239],"rx":49,"ry":20},"tail":{"base":[[483,252],[486,239]],"tip":[524,253]},'
    '"evidence":{"ellipse":[{"a":0,"b":-1,"c":-218},{"a":1,"b":0,"c":498},{"a":0,"b":1,"c":260},{"a":-1,"b":0,"c":-398}],'
    '"tail":[{"a":0,"b":-1,"c":-238},{"a":1,"b":0,"c":525},{"a":0,"b":1,"c":254},{"a":-1,"b":0,"c":-482}]}}]}\n',
)

# One print tail is narrowed to get down a slit, and the other is widened again.
speeches = [speech(1, 92, 42, [150, 380], id="a"), speech(2, 92, 42, [800, 380], id="b")]
page = page_of([(box(0, 0, 1000, 400), speeches)], [box(0, 140, 138, 400), box(162, 140, 500, 400)], style=PRINT)
expect(
    run("solve", page),
    0,
    '{"status":"solved","balloons":['
    '{"id":"a","ellipse":{"center":[152,61],"rx":95,"ry":60},"tail":{"base":[[145,120],[158,120]],"tip":[150,374]},'
    '"evidence":{"ellipse":[{"a":0,"b":-2,"c":-1},{"a":1,"b":0,"c":248},{"a":0,"b":1,"c":122},{"a":-1,"b":0,"c":-56}],'
    '"tail":[{"a":0,"b":-1,"c":-119},{"a":1,"b":0,"c":159},{"a":0,"b":1,"c":375},{"a":-1,"b":0,"c":-144}]}},'
    '{"id":"b","ellipse":{"center":[800,286],"rx":95,"ry":60},"tail":{"base":[[770,342],[830,342]],"tip":[800,378]},'
    '"evidence":{"ellipse":[{"a":0,"b":-1,"c":-225},{"a":1,"b":0,"c":896},{"a":0,"b":1,"c":347},{"a":-1,"b":0,"c":-704}],'
    '"tail":[{"a":0,"b":-1,"c":-341},{"a":1,"b":0,"c":831},{"a":0,"b":1,"c":379},{"a":-1,"b":0,"c":-769}]}}]}\n',
)

# A tail has to cover the inset that its speaker is under.
speeches = [speech(1, 92, 42, [300, 200], id="a"), speech(2, 92, 42, [300, 280], id="b")]
page = page_of([(box(0, 0, 600, 400), speeches), (box(280, 260, 320, 300), [])])
expect(
    run("solve", page),
    0,
    '{"status":"solved","balloons":['
    '{"id":"a","ellipse":{"center":[300,126],"rx":71,"ry":36},"tail":{"base":[[293,161],[307,161]],"tip":[300,194]},'
    '"evidence":{"ellipse":[{"a":0,"b":-1,"c":-89},{"a":1,"b":0,"c":372},{"a":0,"b":1,"c":163},{"a":-1,"b":0,"c":-228}],'
    '"tail":[{"a":0,"b":-1,"c":-160},{"a":1,"b":0,"c":308},{"a":0,"b":1,"c":195},{"a":-1,"b":0,"c":-292}]}},'
    '{"id":"b","ellipse":{"center":[241,221],"rx":71,"ry":36},"tail":{"base":[[264,254],[274,244]],"tip":[296,276]},'
    '"evidence":{"ellipse":[{"a":0,"b":-1,"c":-184},{"a":1,"b":0,"c":313},{"a":0,"b":1,"c":258},{"a":-1,"b":0,"c":-169},{"a":1,"b":-1,"c":101}],'
    '"tail":[{"a":0,"b":-1,"c":-243},{"a":1,"b":0,"c":297},{"a":0,"b":1,"c":277},{"a":-1,"b":0,"c":-263}]}}]}\n',
    "covers",
)

# A thick outline leaves no room.
page = page_of([(box(0, 0, 150, 300), [speech(1, 92, 42, [75, 250], id="a")])], style={"outline_width": 8})
expect(
    run("solve", page),
    3,
    '{"status":"unsolved","problems":[{"verdict":"impossible","balloons":["a"],"proof":[{"no_room":0}]}]}\n',
    "impossible",
)

# Three tails don't fit, though a chain would.
speeches = [speech(turn, 160, 48, [150, 420]) for turn in (1, 2, 3)]
page = page_of([(box(0, 0, 300, 480), speeches)], [box(110, 360, 190, 450)])
expect(
    run("solve", page),
    4,
    '{"status":"unsolved","problems":[{"verdict":"gave_up","balloons":["s2","s3"],'
    '"faults":["the balloon of \\"s2\\" may leave its panel","the balloon of \\"s3\\" may leave its panel"]}]}\n',
    "joined",
)

# A hand-made chain with a thick outline is drawn, but not accepted from right to left.
chain = [
    speech(1, 89, 39, [300, 200], id="a", text="WAIT <HERE>\nFOR ME."),
    speech(2, 89, 39, [300, 200], id="b", joined=True),
]
page = page_of([(box(0, 0, 600, 400), chain)], [box(260, 150, 340, 230)], style={"outline_width": 3})
tail, link = [[292, 90], [308, 90], [300, 144]], [[166, 54], [166, 66], [234, 54], [234, 66]]
report = {"status": "solved", "balloons": [handmade("a", 100, 60), handmade("b", 300, 60, tail, link)]}
PICTURE = """\
<svg xmlns='http://www.w3.org/2000/svg' viewBox='-10 -10 620 420'>
<g id='guides'>
<polygon points='0,0 600,0 600,400 0,400' fill='#bcd0df' fill-opacity='0.4' stroke='black'/>
<polygon points='260,150 340,150 340,230 260,230' fill='#f5a555' fill-opacity='0.4' stroke='#b5762f'/>
<circle cx='300' cy='200' r='3' fill='#c0392b'/>
<circle cx='300' cy='200' r='3' fill='#c0392b'/>
</g>
<g id='balloons' font-family='sans-serif' text-anchor='middle'>
<clipPath id='balloon-1'><ellipse cx='100' cy='60' rx='71' ry='36'/><ellipse cx='300' cy='60' rx='71' ry='36'/><polygon points='292,90 300,144 308,90'/><polygon points='166,54 166,66 234,66 234,54'/></clipPath>
<g clip-path='url(#balloon-1)'><title>a, b</title><ellipse cx='100' cy='60' rx='71' ry='36'/><ellipse cx='300' cy='60' rx='71' ry='36'/><polygon points='292,90 300,144 308,90'/><polygon points='166,54 166,66 234,66 234,54'/>
<polygon points='291.04,60.33 295.91,95.94 300.00,123.53 304.09,95.94 308.96,60.33' fill='white'/>
<polygon points='100.00,57.25 170.75,57.00 229.25,57.00 300.00,57.25 300.00,62.75 229.25,63.00 170.75,63.00 100.00,62.75' fill='white'/>
<ellipse cx='100' cy='60' rx='68' ry='33' fill='white'/>
<ellipse cx='300' cy='60' rx='68' ry='33' fill='white'/>
<text x='100' y='54.5' font-size='12.1'>WAIT &lt;HERE&gt;</text><text x='100' y='74.0' font-size='12.1'>FOR ME.</text><text x='300' y='71.6' font-size='33.1'>b</text></g>
</g>
</svg>
"""
expect(run("draw", page, report), 0, PICTURE)
expect(run("check", page | {"direction": "right_to_left"}, report), 1, "", "read")

gave_up = {"status": "unsolved", "problems": [{"verdict": "gave_up", "balloons": ["a"], "faults": []}]}
expect(run("check", page, gave_up), 4, "", "nothing")
