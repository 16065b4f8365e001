# Reviews

## 2027-01-07, after `outline_width`
**No bug found.**

### What I tried
- 2,000 random pages, from 300 to 900,000 units wide, with concave and round panels, chains, mixed styles, and speakers on outlines or off the panel. None crashed, test/audit.py accepted every report, and 34 gave up.
- 2,400 more with thick outlines, in roomy and tight panels. I measured each ellipse's line at its four ends, by the colors at points, since there's no SVG viewer here. It was full but for the last case below.
- 200 pages against the build from before `outline_width`, with it set to 1. Reports, checks and drawings were byte for byte the same.
- Bad values of `outline_width`, markup and control characters in text, repeated fields, cut and deeply nested files, stale reports, and a forged proof of a million steps.
- The largest sizes, outlines of 20,000 corners, 140 faces, and overlapping or identical panels. Solved pages took 10 s at most. Failing is slower: 32 s for four crowded panels, and 20 s for one oversized balloon among 12, which otherwise take 0.5 s.

### For the owner to decide
These are gaps in the rules, and each could hurt a letterer. A box is given by two corners. Unless it says otherwise, a case has the default style, no faces and blocks of 92 by 42.

1. **A tail can be too short to see, with exit 0 and no warning.** Take a print style of `padding` 16, `spacing` 32, `tail_width` 64, `tail_gap` 48 and `outline_width` 8, a panel (0,0)–(212,357), and a block of 100 by 168 spoken at (412,72). The tail sticks out by 0.7 of a unit, so the balloon seems to have none. Of 797 very tight print panels that were solved, 85 had a tail that stuck out by under 2 units. Should there be a least length?
2. **A balloon can cover another speech's speaker, if no face protects them.** Panel (0,0)–(400,100), with speakers at (235,50) and then (450,50). The second balloon covers the first speaker, so the first tail seems to point at that balloon. Exit 0.
3. **An inset isn't protected from its host's balloons and tails.** Host (0,0)–(600,400), with an inset at (400,10)–(590,390) and the host's speaker at (700,200). The tail runs right across the inset. With the inset at (200,20)–(580,380), and a block of 160 by 60 spoken at (100,330), the balloon reaches 39 units into it. Both exit with 0, and give no warning.
4. **A tight panel on a print page can get a much thinner tail than the rest,** since the search falls back to a `tail_width` of 16 whatever the page's scale. That happened in 62 of those 797 panels, and in case 1, whose tail is solid black. Nothing warns of it.
5. **A thicker outline can make a page impossible,** as NOTES.md asks. Panel (0,0)–(150,300) with the speaker at (75,250) is solved at a width of 1, and proved impossible at 8.
6. **`check` accepts a tail that stops near any part of the border,** if its speaker is off the panel. Take the panel (0,0), (200,0), (200,190), (1000,190), (1000,400), (0,400), and the speaker at (1100,200). A hand-made tail from the center (100,200) to (196,200) is verified, though it stops 800 units before its line leaves the panel. I didn't see `solve` do this.
7. **The order of the panels is trusted.** Two panels that are listed from the bottom up are solved and verified, with the reply above the remark.
8. **The search doesn't narrow a tail below the default.** Panel (0,0)–(400,300), with faces at (0,150)–(195,230) and (201,150)–(400,230), and the speaker at (200,280). It gives up, but solves the page with a `tail_width` of 4, and that layout is allowed at 16 too.
9. **A link's opening can thin the line beside it,** if the outline is thicker than the text is tall. Take `outline_width` 100, `tail_width` 400, a panel (0,0)–(1699,1400), and a chain of blocks 4 by 18, 400 by 4 and 4 by 4, spoken at (1222,730) in a face of 280 by 360. The middle ellipse's line measures 86 at its bottom, 16 units from a link. That's short of the ticket's words, but I saw it only in 6 places on 800 such unlikely pages, so I don't count it as a bug.
