part of barriers

spec fn is_within(inner: Segment, outer: Segment) -> Bool {
  outer.from.x <= inner.from.x <= inner.to.x <= outer.to.x
    and outer.from.y <= inner.from.y <= inner.to.y <= outer.to.y
}

spec fn are_those_near(area: Segment, all: [Corner], near: [Corner]) -> Bool {
  (every corner in near { all.has(corner) })
    and every corner in all { not is_near(area, corner) or near.has(corner) }
}

proof fn far_corners_dont_count(
  crossing: Crossing,
  share: Share,
  line: Segment,
  all: [Corner],
  near: [Corner],
) {
  require is_on(line, crossing.piece.segment(), share) and are_those_near(line, all, near)
  require crossing.fits(share, near)
  claim crossing.fits(share, all)

  prove every corner in all {
    if is_within_reach(corner.at, crossing.piece.segment(), share) { is_near(line, corner) }
  } by {
    reach_is_in_the_box(corner, crossing.piece.segment(), share, line)
  }
}

proof fn reach_is_in_the_box(corner: Corner, piece: Segment, share: Share, line: Segment) {
  require is_on(line, piece, share) and is_within_reach(corner.at, piece, share)
  claim is_near(line, corner)

  spec across = share.blend(piece.from.x, piece.to.x) - corner.at.x * share.whole
  spec down = share.blend(piece.from.y, piece.to.y) - corner.at.y * share.whole
  a_circle_is_in_its_square(across, down, notch_reach * share.whole)
}

proof fn a_circle_is_in_its_square(across: Int, down: Int, radius: Int) {
  require radius >= 0 and across * across + down * down <= radius * radius
  claim -radius <= across <= radius and -radius <= down <= radius
}
