# Reviews

## 2027-01-07, after `outline_width`
**No bug found.**

### What I tried
- 2,000 random pages, from 300 to 900,000 units wide, with concave and round panels, chains, mixed styles, and speakers on outlines or off the panel. None crashed, test/audit.py accepted every report, and 34 gave up.
- 2,400 more with thick outlines, in roomy and tight panels. I measured each ellipse's line at its four ends, by the colors at points, since there's no SVG viewer here. It was full but for the last case below.
- 200 pages against the build from before `outline_width`, with it set to 1. Reports, checks and drawings were byte for byte the same.
- Bad values of `outline_width`, markup and control characters in text, repeated fields, cut and deeply nested files, stale reports, and a forged proof of a million steps.
- The largest sizes, outlines of 20,000 corners, 140 faces, and overlapping or identical panels. Solved pages took 10 s at most. Failing is slower: 32 s for four crowded panels, and 20 s for one oversized balloon among 12, which otherwise take 0.5 s.

### For the owner to decide
These are gaps in the rules, and each could hurt a letterer. A box is given by two corners. Unless it says otherwise, a case has the default style, no faces and blocks of 92 by 42.

1. **A tail can be too short to see, with exit 0 and no warning.** Take a print style of `padding` 16, `spacing` 32, `tail_width` 64, `tail_gap` 48 and `outline_width` 8, a panel (0,0)–(212,357), and a block of 100 by 168 spoken at (412,72). The tail sticks out by 0.7 of a unit, so the balloon seems to have none. Of 797 very tight print panels that were solved, 85 had a tail that stuck out by under 2 units. Should there be a least length?
2. **A balloon can cover another speech's speaker, if no face protects them.** Panel (0,0)–(400,100), with speakers at (235,50) and then (450,50). The second balloon covers the first speaker, so the first tail seems to point at that balloon. Exit 0.
3. **An inset isn't protected from its host's balloons and tails.** Host (0,0)–(600,400), with an inset at (400,10)–(590,390) and the host's speaker at (700,200). The tail runs right across the inset. With the inset at (200,20)–(580,380), and a block of 160 by 60 spoken at (100,330), the balloon reaches 39 units into it. Both exit with 0, and give no warning.
4. **A tight panel on a print page can get a much thinner tail than the rest,** since the search falls back to a `tail_width` of 16 whatever the page's scale. That happened in 62 of those 797 panels, and in case 1, whose tail is solid black. Nothing warns of it.
5. **A thicker outline can make a page impossible,** as NOTES.md asks. Panel (0,0)–(150,300) with the speaker at (75,250) is solved at a width of 1, and proved impossible at 8.
6. **`check` accepts a tail that stops near any part of the border,** if its speaker is off the panel. Take the panel (0,0), (200,0), (200,190), (1000,190), (1000,400), (0,400), and the speaker at (1100,200). A hand-made tail from the center (100,200) to (196,200) is verified, though it stops 800 units before its line leaves the panel. I didn't see `solve` do this.
7. **The order of the panels is trusted.** Two panels that are listed from the bottom up are solved and verified, with the reply above the remark.
8. **The search doesn't narrow a tail below the default.** Panel (0,0)–(400,300), with faces at (0,150)–(195,230) and (201,150)–(400,230), and the speaker at (200,280). It gives up, but solves the page with a `tail_width` of 4, and that layout is allowed at 16 too.
9. **A link's opening can thin the line beside it,** if the outline is thicker than the text is tall. Take `outline_width` 100, `tail_width` 400, a panel (0,0)–(1699,1400), and a chain of blocks 4 by 18, 400 by 4 and 4 by 4, spoken at (1222,730) in a face of 280 by 360. The middle ellipse's line measures 86 at its bottom, 16 units from a link. That's short of the ticket's words, but I saw it only in 6 places on 800 such unlikely pages, so I don't count it as a bug.

## 2027-01-07, a second review
**One bug found.** As above, a box is given by two corners, and the style is the default.

### The bug: an inset that sticks out of its host gets long tails, or no layout
An inset that breaks its host's border, or lies across a gutter, is common in comics. In both cases here the first panel is a host at (0,0)–(1000,700) with no speeches, so nothing is in the inset's way.

**It gives up on an easy page.**

```json
{"panels": [
  {"outline": [[0,0],[1000,0],[1000,700],[0,700]]},
  {"outline": [[640,100],[1040,100],[1040,400],[640,400]], "speeches": [
    {"id": "s1", "turn": 1, "width": 120, "height": 42, "speaker": [840,350]},
    {"id": "s2", "turn": 2, "width": 120, "height": 42, "speaker": [840,350]}]}],
 "faces": [{"outline": [[800,290],[880,290],[880,380],[800,380]]}]}
```

- The right answer is exit 0, with centers such as (740,249) and (940,249), and tails of 32 units. `solve` finds those at once if the host is left out or widened to 1040, and `check` verifies that report against the page above.
- `solve` exits with 4: `the search gave up on "s2", though a layout may exist. In its closest attempt, the balloon of "s2" may cover face 1`. It then suggests joining the speeches.

**It exits with 0, with a tail seven times as long as it needs.** Take an inset at (500,50)–(1002,450), a face at (540,340)–(620,430), and one block of 92 by 42 spoken at (580,400).

- The right answer is a balloon beside the face, since SPEC.md says that the solver "favors short tails", and README.md calls that tested for a lone balloon. If the inset ends at 1000, or the host is left out, the center is (716,356) and the tail sticks out by 32 units. `check` verifies that report against this page.
- `solve` puts the center at (930,364), a unit from the inset's far border, with a tail of 236 and no warning. NOTES.md has balloons keep off an inset, but nothing has an inset's own balloons keep off its host.
- Across a gutter it's the same. With empty panels at (0,0)–(690,700) and (710,0)–(1000,700), an inset at (220,150)–(800,500), a face at (260,360)–(340,450) and that block spoken at (300,420), the tail is 217 long, and 32 without those two panels.

I made 150 random insets of one to three speeches, which stuck out by 5 to 60 units, and 149 were solved alone. With the empty host, the search gave up on 13 of those, and in 62 more the longest tail was over three times as long.

### What else I tried
- 400 random panels, each also mirrored and read from right to left, and scaled by 4 and by 100 with its style. Mean tail lengths agreed to 1%. Six verdicts differed, each by a "gave up", and none contradicted a proof.
- 150 insets that lie wholly in their host, with speeches in both, and neighbors that overlap by up to 20 units. All were solved.
- 400 tails on flat, tall and tiny ellipses, with outlines from 1 to 5, by the colors at points. None had a break in its outline or a line across its base.
- Two speakers who alternate for up to 10 turns, a speaker in a notch of their face or behind another, a face listed twice, and outlines that are closed or traced twice.
- Empty, blank, very long and right-to-left text, emoji and CRLF. Files through links and pipes, and swapped arguments. One, two and four cores gave the same report.

### For the owner to decide
10. **Finely traced faces make a failure slow.** A print panel that's too crowded for its seven balloons gave up in 6 s with two faces of 10 corners, 28 s with 400 corners each, and 62 s with 1,000. It prints nothing meanwhile. The panel and blocks are those of test/distant.py, with the print style of case 1.
