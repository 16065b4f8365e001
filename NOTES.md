# Notes

## Open questions about the spec
- **Should `solve` narrow a tail to avoid a blemish?** It doesn't. It narrows tails only where it finds no layout otherwise, since a tail that's all outline has to be redone too, and would get no warning.
- **What's the area of a panel whose outline crosses itself?** We use the usual formula for a polygon, so a part that the outline runs around twice counts twice, and a loop that runs the other way is taken off. Such a panel may be taken for an inset, or missed as one. Any other outline gets its true area.

## Rules that must always hold
1. Nothing covers or even grazes a protected face: no balloon, tail or link.
2. Tails never cross, and no balloon or tail touches another speech's.
3. Every balloon, tail and link stays inside its panel.
4. A reader meets the balloons in the order that they're spoken.
5. Every speech gets a balloon that holds all its text and padding.
6. From every balloon, links lead to exactly one tail, which points at that balloon's own speaker. A link never joins two speakers, or skips a turn.
7. No link touches anything but its two ellipses.
8. I'm never told that a page is impossible when it has a layout, with chains or without, or that some balloons are when they could be placed alone.
9. The check never accepts a layout that breaks these rules, whatever evidence comes with it.
10. Every ellipse has an outline as thick as `outline_width`, in a tight panel as in a roomy one. The outline is part of the balloon in the rules above, and a thicker one takes no more room from the text or its padding: the ellipse grows, and the outline never uses up the padding. So a page has to be solved again when its `outline_width` changes, and a tight panel may become impossible.
11. Old reports still verify. One for a page that leaves `outline_width` out, or sets it to 1, gets the same drawing as before there was such a style.
12. Every covered speaker, tail that's too short to see and covered inset in a valid layout gets its warning, and no warning is false.
13. A panel with no speeches never costs a page its layout.
14. Avoiding a blemish never costs a page its layout.

## Other rules
- A balloon gets a warning for each speech whose speaker it covers, its own included. Its warnings come in this order: speakers by turn, a short tail, and then the insets under its ellipse, its tail and its link, each by number.
- A tail aims at its speaker, and stops short of their face.
- Each block of text has one ellipse, in the block's own proportions but for its outline, and "impossible" is about those ellipses.
- Centers are whole, and "impossible" is about whole centers.
- Panels are read as they're listed, wherever they are on the page.
- A page always gets the same report. The search's effort is counted in steps, and not in time.
- `spacing` is a wish. In a tight panel, balloons come closer than that, but never touch.
- If the search fails in a panel, it tries again with any `spacing`, `tail_width` or `tail_gap` that's above its default cut down to that. But before it narrows the panel's tails, it tries them at full width with no `spacing` and a `tail_gap` of 4. Afterwards it widens each tail or link that has the room where it is.
- The search also prefers a tail that's at least twice as long as `tail_width`, a tip near the mouth, a balloon above its speaker, and one that keeps `spacing` from an inset.
- To avoid a blemish, the search lengthens tails, gives up `spacing`, and lets a tail stop anywhere from 2 units short to nearly all of `tail_gap`. Of layouts with blemishes, it takes one with the fewest warnings.
- The search favors short links, about as wide as a tail's base. It never joins speeches itself.
- `check` rejects a balloon that has evidence for a tail or a link that it doesn't have, even an empty list.
- A face is protected from the balloons of every panel, and balloons of overlapping panels keep clear of each other.
- If any panel fails, the report has no layout, and has a verdict for each panel that failed. One proof makes the exit code 3, even if the search gave up elsewhere.
- `solve` suggests `joined` after its verdicts, in one line for each panel that has both a balloon that it gave up on and speeches that could be joined but aren't. The report leaves that out.
- Messages number the faces from 1, in the file's order.
- `draw` refuses a layout that `check` would reject, and shows a speech's id if it has no text.
- `draw` fills panels and faces translucently, so that none hides another.
- `draw` shows a chain as one white shape, with no line across a link's ends and no link over any words. It clips the outline and words to the chain's ellipses, tail and links, so the outline lies inside their edge.
- The sides of tails and links get a line of `outline_width` too. A tail is solid black where it's too narrow for any white, and the search doesn't widen it for that. A link that's under three times `outline_width` wide gets a finer line, so that a third of it stays white.
