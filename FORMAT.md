# File formats

Both files are JSON, and an unknown field is an error. Every number is whole, so that every test is exact. A point is `[x, y]`, with y growing downward. Coordinates run from -1,000,000 to 1,000,000, and sizes up to 1,000,000.

## The page

| Field | Meaning |
|-|-|
| `direction` | `"left_to_right"` (the default) or `"right_to_left"` |
| `panels` | In reading order, each with an `outline` and any `speeches` |
| `faces` | The areas to protect, each with an `outline`. Write `[]` for none |
| `style` | Optional sizes, listed below |

An outline is three or more points, and may be concave. Its inside is where its winding number isn't zero, as in SVG.

| A speech's field | Meaning |
|-|-|
| `id` | Its name, which is unique on the page |
| `turn` | Its place in the conversation. Turns are unique, and rise from one panel to the next |
| `width`, `height` | The size of its block of text |
| `speaker` | The point that the tail aims at. It may be in a face, or off the panel |
| `joined` | If `true`, it's joined to the speech just before it by turn. The default is `false` |
| `text` | Optional words for `draw`, with `\n` between lines |

A joined speech has to follow one in the same panel, with the same `speaker`, or the page is invalid. Speeches that are joined together form a chain, of any length, and a lone speech is a chain of one.

| Style | Default | Meaning |
|-|-|-|
| `padding` | 4 | Added to each side of a block of text |
| `spacing` | 8 | The clear space that the search would like around a balloon |
| `tail_width` | 16 | The most that a tail's base, or an end of a link, may measure. At least 4 |
| `tail_gap` | 12 | The most that a tail may stop short by. At least 4 |
| `outline_width` | 1 | How thick `draw` makes each balloon's outline, from 1 to 100. It lies inside the balloon's shapes, and the ellipses grow to make room for it |

The defaults suit a page about 1,000 units wide.

## A solved report

```json
{"status": "solved", "balloons": [
  {"id": "a",
   "ellipse": {"center": [100, 60], "rx": 71, "ry": 36},
   "tail": {"base": [[92, 90], [108, 90]], "tip": [100, 144]},
   "evidence": {"ellipse": [{"a": 1, "b": 0, "c": 172}, …], "tail": […]}},
  {"id": "b",
   "ellipse": {"center": [300, 60], "rx": 71, "ry": 36},
   "link": {"from": [[166, 54], [166, 66]], "to": [[234, 54], [234, 66]]},
   "evidence": {"ellipse": […], "link": […]}}
]}
```

A balloon's shapes are its ellipse, and any tail or link. If it has no `tail` or no `link`, it leaves that field out, in its evidence too.

There's one balloon for each speech, in speaking order. To verify it, test these for each:

1. **Size.** `rx` is ⌊(width + 2·padding) / √2⌋ + 1, or 4 if that's more, and then `outline_width` − 1 is added. `ry` is the same for the height.
2. **Clearance.** A shape's obstacles are the edges of its panel, the edges of every face, and every earlier speech's shapes. A link's also include its own balloon's tail, and leave out the ellipse that it comes from. For each obstacle, the shape's evidence has a line with ax + by < c on all of the shape, and ax + by > c on all of the obstacle. For an edge, a tail or a link, test the corners. An ellipse is all on its center's side if (ax + by − c)² > (a·rx)² + (b·ry)² at the center.
3. **Side.** The center, a tail's tip and a link's first corner are inside the panel, and outside every face. Since the shapes meet no edge, so is the rest of them.
4. **Order.** For every earlier balloon in the panel, this one's top is at or below that one's bottom, or else its top is no higher than that one's and its center is further along in the reading direction.
5. **Tail.** Exactly one balloon of each chain has one, and any of them may. Its base's corners are in the ellipse, at most `tail_width` apart, and not both to one side of the line through the center and the speaker. Its tip is outside the ellipse, not in line with the base, and within 1 of the segment from the center to the speaker. The tip is within `tail_gap` of the speaker, of the outline of a face that the speaker is in, or of the panel's outline if the speaker is outside it. A speaker who's exactly on an outline counts as in that face, or outside that panel.
6. **Link.** Each joined speech's balloon has one, and no other does. In `{"from": [p, q], "to": [r, s]}`, p and q are in the previous balloon's ellipse, and r and s are in its own. Each pair is at most `tail_width` apart. The link is the quadrilateral p, q, s, r, which is convex, either way round, with no three corners in line.

## An unsolved report

```json
{"status": "unsolved", "problems": [
  {"verdict": "impossible", "balloons": ["a", "b"], "proof": [{"overlap": [0, 1, [80, 45]]}]},
  {"verdict": "gave_up", "balloons": ["c"], "faults": ["the tail of \"c\" may cover face 1"]}
]}
```

A proof shows that the named balloons have no centers that pass the tests above, even without their tails and links. It can't have more names than the page has speeches, and its steps number those balloons from 0.

Keep a stack of regions, each of which has a box of centers for each balloon. In the first, x runs from left + rx to right − rx − 1 of the panel's bounds, and y likewise. Each step pops a region, and the stack has to end empty.

| Step | Meaning |
|-|-|
| `{"split": [i, "x", at]}` | Push the part where i's x (or y) is above `at`, and then the rest |
| `{"no_room": i}` | Its box is empty |
| `{"trespass": [i, point]}` | From anywhere in its box it covers the point, which is in a face or outside its panel |
| `{"overlap": [i, j, point]}` | From anywhere in their boxes both cover the point. i speaks first |
| `{"disorder": [i, j]}` | They share a panel and i speaks first, but no centers in their boxes are in order |
