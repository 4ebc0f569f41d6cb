// A proof that a lot that fronts a street stands where a householder would expect. Its lengths are
// written out, so that a change to the rule's own can't carry it along.
part of lot

pub proof fn fronting_is_facing_the_curb(lot: Lot, street: Street) {
  require lot.fronts(street)

  spec (first, second) = (lot.outline.corners[0], lot.outline.corners[1])
  spec (from, to) = (street.line.from, street.line.to)
  claim not street.is_bridge
  claim distance_squared(first, second) >= 40 * 40
  claim is_at_the_curb(first, street) and is_at_the_curb(second, street)

  // Both ends are on one side of the street, and a step in from the front leads further that way.
  spec (inward_x, inward_y) = (first.y - second.y, second.x - first.x)
  spec rightward = (to.x - from.x) * inward_y - (to.y - from.y) * inward_x
  claim (rightward > 0 and turn(from, to, first) > 0 and turn(from, to, second) > 0)
    or (rightward < 0 and turn(from, to, first) < 0 and turn(from, to, second) < 0)
}

// It's no nearer to the street's middle than the curb is, and less than a meter further.
spec fn is_at_the_curb(point: Point, street: Street) -> Bool {
  (line, half_width) = (street.line, street.half_width)
  aside = turn(line.from, line.to, point)
  aside * aside >= half_width * half_width * distance_squared(line.from, line.to)
    and line.is_within(half_width + 10, point)
}
