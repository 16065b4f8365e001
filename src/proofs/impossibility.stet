part of impossibility

pub spec fn Range.has(self, layout: [Balloon]) -> Bool {
  @speech < layout.size and @box.has(layout[@speech].ellipse.center)
}

pub spec fn is_in(region: [Range], layout: [Balloon]) -> Bool {
  every range in region { range.has(layout) }
}

pub spec fn is_about(region: [Range], named: [Size]) -> Bool {
  every range in region { named.has(range.speech) }
}

pub spec fn is_hopeless(page: Page, region: [Range]) -> Bool {
  every named: List<Size> {
    every layout: List<Balloon> {
      if is_about(region, named) and is_in(region, layout) { not places(page, named, layout) }
    }
  }
}

spec fn holds_every_layout(page: Page, named: [Size], open: [List<Range>]) -> Bool {
  every layout: List<Balloon> {
    if places(page, named, layout) {
      any index in 0..open.size { is_in(open[index], layout) }
    }
  }
}

proof fn layouts_place_any_speeches(page: Page, named: [Size]) {
  require every index in named { index < page.speeches.size }
  claim every layout: List<Balloon> {
    if rules.is_valid(page, layout) { places(page, named, layout) }
  }
}

proof fn center_is_bounded(page: Page, index: Size, panel: Bounds, box: Bounds) {
  require index < page.speeches.size

  spec speech = page.speeches[index]

  require every corner in speech.panel.outline.corners { panel.has(corner) }
  require box.left == panel.left + speech.rx, box.right == panel.right - speech.rx - 1
  require box.top == panel.top + speech.ry, box.bottom == panel.bottom - speech.ry - 1

  claim every layout: List<Balloon> {
    if fits(page, index, layout) { box.has(layout[index].ellipse.center) }
  } by {
    ellipse_is_bounded(layout[index].ellipse, speech.panel.outline, panel)
  }
}

// The four ends of the ellipse's axes are inside the outline, and so within its bounds.
proof fn ellipse_is_bounded(ellipse: Ellipse, border: outline.Outline, bounds: Bounds) {
  require border.has_on_side(:inside, :ellipse(ellipse))
  require every corner in border.corners { bounds.has(corner) }
  claim bounds.left + ellipse.rx <= ellipse.center.x < bounds.right - ellipse.rx
  claim bounds.top + ellipse.ry <= ellipse.center.y < bounds.bottom - ellipse.ry

  end_is_bounded(ellipse, border, bounds, ellipse.rx, 0)
  end_is_bounded(ellipse, border, bounds, -ellipse.rx, 0)
  end_is_bounded(ellipse, border, bounds, 0, ellipse.ry)
  end_is_bounded(ellipse, border, bounds, 0, -ellipse.ry)
}

proof fn end_is_bounded(
  ellipse: Ellipse,
  border: outline.Outline,
  bounds: Bounds,
  dx: Int,
  dy: Int,
) {
  require border.has_on_side(:inside, :ellipse(ellipse))
  require every corner in border.corners { bounds.has(corner) }
  require square(dx * ellipse.ry) + square(dy * ellipse.rx) == square(ellipse.rx * ellipse.ry)
  claim bounds.left <= ellipse.center.x + dx < bounds.right
    and bounds.top <= ellipse.center.y + dy < bounds.bottom

  end = Spot { x: ellipse.center.x + dx, y: ellipse.center.y + dy, scale: 1 }
  outline.inside_is_bounded(border, bounds, end)
}

proof fn covers_nearer(ellipse: Ellipse, point: Point, dx: Int, dy: Int) {
  spec x = point.x - ellipse.center.x
  spec y = point.y - ellipse.center.y

  require -dx <= x <= dx, -dy <= y <= dy
  require square(dx * ellipse.ry) + square(dy * ellipse.rx) <= square(ellipse.rx * ellipse.ry)

  claim ellipse.covers(point.spot())

  square_grows(x, dx, ellipse.ry)
  square_grows(y, dy, ellipse.rx)
}

proof fn square_grows(n: Int, most: Int, factor: Int) {
  require -most <= n <= most
  claim square(n * factor) <= square(most * factor)
}
