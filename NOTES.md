# Notes

## Rules that must always hold
1. No balloon, tail or link covers or even grazes a protected face, whichever panel the face is in.
2. Every balloon, tail and link stays inside its panel.
3. No balloon or tail touches another speech's, even where panels overlap, so tails never cross. A link touches nothing but its two ellipses.
4. A reader meets the balloons in the order that they're spoken.
5. Every speech gets a balloon that holds all its text and padding, with an outline as thick as `outline_width`, in a tight panel as in a roomy one. The outline is part of the balloon in these rules, and the ellipse grows so that a thicker one takes no more room from the text or its padding. README.md gives the limits of the drawn thickness.
6. From every balloon, links lead to exactly one tail, which points at that balloon's own speaker. A link never joins two speakers, or skips a turn.
7. The check never accepts a layout that breaks these rules, whatever evidence comes with it.
8. A page is never called impossible when it has a layout, with chains or without, and nor are balloons that could be placed alone.
9. Every covered speaker, tail that's too short to see and covered inset in a valid layout gets its warning, and no warning is false.
10. Neither a panel with no speeches nor avoiding a blemish ever costs a page its layout.
11. Old reports still verify, and draw as they did. That includes those from before there was an `outline_width`, whose pages leave it out or set it to 1.

## Other rules
### The search
- A page always gets the same report. The search's effort is counted in steps, and not in time.
- The search prefers a tail that's at least twice as long as `tail_width`, a tip near the mouth, a balloon above its speaker, and one that keeps `spacing` from an inset. It never joins speeches itself.
- If it fails in a panel, it tries again with any `spacing`, `tail_width` or `tail_gap` that's above its default cut down to that. But before it narrows the panel's tails, it tries them at full width with no `spacing` and a `tail_gap` of 4. Afterwards it widens each tail or link that has the room where it is.
- To avoid a blemish, it lets a tail stop anywhere from 2 units short to nearly all of `tail_gap`, but never narrows one. Of layouts with blemishes, it takes one with the fewest warnings.

### Reports and messages
- If any panel fails, the report has no layout, and has a verdict for each panel that failed. One proof makes the exit code 3, even if the search gave up elsewhere.
- `solve` suggests `joined` after its verdicts, in one line for each panel that has both a balloon that it gave up on and speeches that could be joined but aren't. The report leaves that out.
- A balloon gets a warning for each speech whose speaker it covers. Its warnings come in this order: speakers by turn, a short tail, and then the insets under its ellipse, its tail and its link, each by number.
- Messages number the faces from 1, in the file's order.
- `check` rejects a balloon that has evidence for a tail or a link that it doesn't have, even an empty list.

### The drawing
- `draw` shows a speech's id if it has no text.
- It fills panels and faces translucently, so that none hides another.
- It shows a chain as one white shape, with no line across a link's ends and no link over any words.
- A tail is solid black where it's too narrow for any white between its two lines, and the search doesn't widen it for that. A link that's under three times `outline_width` wide gets a finer line, so that a third of it stays white.
