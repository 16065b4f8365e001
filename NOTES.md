# Notes

## Open questions about the spec
- **May a tail cover its own speaker's face?** A speaker's position is usually a mouth, inside a face. We take "nothing covers a protected face" at its word, so the tail aims at the speaker and stops short of the outline.
- **May an ellipse be reshaped to fit a tight spot?** We say no. Each block of text gets one ellipse, in the block's own proportions, and "impossible" is about those ellipses. So a block of 92 by 42 is impossible in a panel of 130 by 400, where a taller ellipse would hold it.
- **May a center be between whole units?** We say no, and "impossible" is about whole centers. That block is impossible in the panel `[[97,0],[195,53],[98,106],[0,53]]`, though its ellipse fits at (97.5, 53). The alternative is a proof that covers every center, and "gave up" for such a page.
- **Who decides the order of the panels?** We say the artist, who lists them in reading order. The order of balloons is tested within each panel. So a page that lists its panels from the bottom up is still verified. The alternative is to refuse it, which needs a rule for insets and stacked panels.

## Rules that must always hold
1. Nothing covers or even grazes a protected face, neither a balloon nor a tail.
2. Tails never cross, and no balloon or tail touches another speech's.
3. Every balloon and its tail stay inside their panel.
4. A reader meets the balloons in the order that they're spoken.
5. Every speech gets a balloon that holds all its text and padding, with a tail that points at its speaker.
6. I'm never told that a page is impossible when it has a layout, or that some balloons are when they could be placed alone.
7. The check never accepts a layout that breaks these rules, whatever evidence comes with it.

## Other rules
- A page always gets the same report. The search's effort is counted in steps, and not in time.
- `spacing` is a wish. In a tight panel, balloons come closer than that, but never touch.
- If the search fails in a panel, it tries again with any `spacing`, `tail_width` or `tail_gap` that's above its default cut down to that.
- The search also prefers a tail that's at least twice as long as `tail_width`, a tip near the mouth, a balloon above its speaker, and one that keeps off an inset panel.
- A face is protected from the balloons of every panel, and balloons of overlapping panels keep clear of each other.
- If any panel fails, the report has no layout, and has a verdict for each panel that failed. One proof makes the exit code 3, even if the search gave up elsewhere.
- Messages number the faces from 1, in the file's order.
- `draw` refuses a layout that `check` would reject, and shows a speech's id if it has no text.
- `draw` fills panels and faces translucently, so that none hides another.
- `draw` clips a balloon's outline and words to its ellipse and tail, so the outline lies inside their edge.
