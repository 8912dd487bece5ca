// Why a clearance that's beyond the margin settles a line, or all the lines to a box.
part of shadows

// What a gauge would read if nothing were rounded.
spec fn Normal.at(self, light: Place, place: Place) -> Int {
  opaque

  @x * (place.x - light.x) + @y * (place.y - light.y) + @z * (place.z - light.z)
}

spec fn Faces.surround(self, light: Place, place: Place) -> Bool {
  (along, up, depth) = (@along.at(light, place), @up.at(light, place), @depth.at(light, place))
  0 <= along <= depth and 0 <= up <= depth and depth > @panel_depth
}

proof fn faces_decide(panel: Panel, light: Place, place: Place) {
  claim is_in_the_way(panel, light, place)
    == (Faces.of(panel, light) is some(faces) and faces.surround(light, place))

  unfold is_in_the_way(panel, light, place)
  unfold Panel.crosses
  if Faces.of(panel, light) is some(faces) {
    unfold faces.along.at(light, place)
    unfold faces.up.at(light, place)
    unfold faces.depth.at(light, place)
    (line, corner) = (light.to(place), light.to(panel.corner))
    (along, up) = (panel.corner.to(panel.along), panel.corner.to(panel.up))
    sight = volume(corner, along, up)
    prove faces.depth.at(light, place)
      == if sight > 0 { volume(line, along, up) } else { -volume(line, along, up) }
    prove faces.up.at(light, place)
      == if sight > 0 { volume(line, corner, along) } else { -volume(line, corner, along) }
  }
}

// Twice the area of a triangle whose corners are all in range is no more than this. It keeps each
// clearance inside an Int, where `whole` can say what it is.
const max_normal = 6 * max_millimeters * max_millimeters
const max_reading = 6 * max_normal * max_millimeters

spec fn Normal.is_within(self, limit: Int) -> Bool {
  size_of(@x) <= limit and size_of(@y) <= limit and size_of(@z) <= limit
}

spec fn Faces.are_in_range(self) -> Bool {
  @along.is_within(max_normal)
    and @up.is_within(max_normal)
    and @depth.is_within(max_normal)
    and 0 < @panel_depth <= max_reading
}

proof fn faces_are_in_range(panel: Panel, light: Place) {
  claim if Faces.of(panel, light) is some(faces) { faces.are_in_range() }
}

// The sizes of a dot product's three terms, added up.
spec fn Normal.weight(self, place: Place) -> Int {
  opaque

  size_of(@x * place.x) + size_of(@y * place.y) + size_of(@z * place.z)
}

proof fn dot_is_near(normal: Normal, place: Place, plus: F32, exact: Int) {
  spec size = normal.weight(place) + size_of(exact)
  spec total = normal.x * place.x + normal.y * place.y + normal.z * place.z + exact

  require normal.is_within(max_factor), is_near(plus, exact, size_of(exact), 1), size <= max_reading

  claim is_near(dot_plus(normal.rounded(), Triple.of(place), plus), total, 7 * size, 11)
  claim size_of(total) <= size

  first = F32(normal.z).mul_add(F32(place.z), plus)
  second = F32(normal.y).mul_add(F32(place.y), first)
  step_is_near(normal.z, place.z, plus)
  step_is_near(normal.y, place.y, first)
  step_is_near(normal.x, place.x, second)
}

spec fn Normal.size_at(self, light: Place, place: Place) -> Int {
  @weight(place) + size_of(-(@x * light.x + @y * light.y + @z * light.z))
}

proof fn weight_is_limited(normal: Normal, place: Place) {
  claim 0 <= normal.weight(place)
  claim if normal.is_within(max_normal) { 2 * normal.weight(place) <= max_reading }
  claim if normal.is_within(max_factor) { normal.weight(place) <= max_reading }
}

proof fn reading_is_near(normal: Normal, light: Place, place: Place) {
  spec size = normal.size_at(light, place)

  require normal.is_within(max_normal)

  claim is_near(Gauge(normal, light).read(Triple.of(place)), normal.at(light, place), 7 * size, 11)
  claim size_of(normal.at(light, place)) <= size <= max_reading

  weight_is_limited(normal, place)
  conversion_is_near(normal.at_origin(light))
  dot_is_near(normal, place, F32(normal.at_origin(light)), normal.at_origin(light))
}

// Says that a face's clearance is near the exact one, whose terms add up to `size`.
spec fn is_clearance(value: F32, exact: Int, size: Int) -> Bool {
  is_near(value, exact, 9 * size, 26) and size_of(exact) <= size
}

proof fn difference_is_clearance(a: F32, x: Int, a_size: Int, b: F32, y: Int, b_size: Int) {
  require is_near(a, x, 7 * a_size, 11), size_of(x) <= a_size <= max_reading
  require is_near(b, y, 7 * b_size, 11), size_of(y) <= b_size <= max_reading
  claim is_clearance(a - b, x - y, a_size + b_size)

  difference_is_near(a, b)
}

spec fn is_margin(margin: F32, total: Int) -> Bool {
  is_in_range(margin)
    and is_in_range(-margin)
    and (whole(margin) - 62) * 1_050_000 >= total
    and (-whole(-margin) - 62) * 1_050_000 >= total
}

proof fn margin_is_wide(a: Int, b: Int, c: Int, d: Int) {
  require 0 <= a <= max_reading, 0 <= b <= max_reading, 0 <= c <= max_reading, 0 <= d <= max_reading
  claim is_margin(margin_for(a, b, c, d), a + b + c + d)
}

// Says that a value which is beyond the margin has the sign of the exact one.
spec fn settles(value: F32, exact: Int, margin: F32) -> Bool {
  is_in_range(value)
    and is_in_range(margin)
    and (if value > margin { exact > 0 } else { true })
    and (if value >= -margin { true } else { exact < 0 })
}

proof fn near_value_settles(value: F32, exact: Int, margin: F32, total: Int) {
  require is_near(value, exact, 12 * total, 50), is_margin(margin, total), total >= 0
  claim settles(value, exact, margin)

  order_is_kept(value, -margin)
}

proof fn swing_is_near(normal: Normal, half: Place) {
  require normal.is_within(max_factor), half.x >= 0, half.y >= 0, half.z >= 0
  claim is_near(
    dot_plus(normal.absolute().rounded(), Triple.of(half), 0.0),
    normal.weight(half),
    7 * normal.weight(half),
    11,
  )

  dot_is_near(normal.absolute(), half, 0.0, 0)
}

proof fn swung_value_settles(
  value: F32,
  exact: Int,
  size: Int,
  normal: Normal,
  half: Place,
  margin: F32,
  total: Int,
) {
  spec slopes = normal.absolute().rounded()
  spec swing = normal.weight(half)

  require is_clearance(value, exact, size),
    is_margin(margin, total),
    size + swing <= min(total, 2 * max_reading)
  require normal.is_within(max_factor), half.x >= 0, half.y >= 0, half.z >= 0

  claim settles(swung(value, slopes, Triple.of(half), true), exact + swing, margin)
  claim settles(swung(value, slopes, Triple.of(half), false), exact - swing, margin)

  rounded = dot_plus(slopes, Triple.of(half), 0.0)
  swing_is_near(normal, half)
  sum_is_near(value, rounded)
  difference_is_near(value, rounded)
  near_value_settles(value + rounded, exact + swing, margin, total)
}

// Says that a box, which goes `half` each way from its center, is within this reach of the origin.
spec fn is_in_reach(center: Place, half: Place, reach: Place) -> Bool {
  0 <= half.x <= reach.x - size_of(center.x)
    and 0 <= half.y <= reach.y - size_of(center.y)
    and 0 <= half.z <= reach.z - size_of(center.z)
}

spec fn is_in_box(place: Place, center: Place, half: Place) -> Bool {
  size_of(place.x - center.x) <= half.x
    and size_of(place.y - center.y) <= half.y
    and size_of(place.z - center.z) <= half.z
}

proof fn term_is_limited(factor: Int, length: Int, limit: Int) {
  require size_of(length) <= limit
  claim size_of(factor * length) <= size_of(factor) * limit
}

proof fn magnitude_covers(normal: Normal, light: Place, center: Place, half: Place, reach: Place) {
  require normal.is_within(max_normal), is_in_reach(center, half, reach)
  claim normal.size_at(light, center) + normal.weight(half)
    <= normal.magnitude(light, reach)
    <= max_reading
  claim normal.weight(half) >= 0, normal.weight(center) >= 0

  weight_is_limited(normal, reach)
  term_is_limited(normal.x, center.x, reach.x - half.x)
  term_is_limited(normal.y, center.y, reach.y - half.y)
  term_is_limited(normal.z, center.z, reach.z - half.z)
}

proof fn swing_covers(normal: Normal, light: Place, place: Place, center: Place, half: Place) {
  require is_in_box(place, center, half)
  claim size_of(normal.at(light, place) - normal.at(light, center)) <= normal.weight(half)

  term_is_limited(normal.x, place.x - center.x, half.x)
  term_is_limited(normal.y, place.y - center.y, half.y)
}

// Says that the shadow's margin is wide enough for anything within this reach.
spec fn Shadow.is_of(self, faces: Faces, light: Place, reach: Place) -> Bool {
  faces.are_in_range()
    and reach.x >= 0
    and reach.y >= 0
    and reach.z >= 0
    and identical(self, Shadow(faces, light, reach))
}

spec fn Faces.total(self, light: Place, reach: Place) -> Int {
  @along.magnitude(light, reach)
    + @up.magnitude(light, reach)
    + @depth.magnitude(light, reach)
    + @panel_depth
}

// The clearance from one face, as it's worked out at a box's center, is good for the whole box.
spec fn is_bounded(value: F32, slopes: Triple, exact: Int, half: Place, margin: F32) -> Bool {
  opaque

  upper = swung(value, slopes, Triple.of(half), true)
  lower = swung(value, slopes, Triple.of(half), false)
  is_in_range(upper)
    and is_in_range(lower)
    and is_in_range(margin)
    and (upper >= -margin or exact < 0)
    and (lower <= margin or exact > 0)
}

proof fn face_is_bounded(
  value: F32,
  at_center: Int,
  size: Int,
  normal: Normal,
  exact: Int,
  half: Place,
  margin: F32,
  total: Int,
) {
  require is_clearance(value, at_center, size), is_margin(margin, total)
  require size + normal.weight(half) <= min(total, 2 * max_reading)
  require normal.is_within(max_factor), half.x >= 0, half.y >= 0, half.z >= 0
  require size_of(exact - at_center) <= normal.weight(half)
  claim is_bounded(value, normal.absolute().rounded(), exact, half, margin)

  swung_value_settles(value, at_center, size, normal, half, margin, total)
}

proof fn clearances_are_near(
  shadow: Shadow,
  faces: Faces,
  light: Place,
  reach: Place,
  place: Place,
) {
  spec found = shadow.clearances(Triple.of(place))
  spec (along, up, depth) =
    (faces.along.at(light, place), faces.up.at(light, place), faces.depth.at(light, place))
  spec along_size = faces.along.size_at(light, place)
  spec up_size = faces.up.size_at(light, place)
  spec depth_size = faces.depth.size_at(light, place)

  require shadow.is_of(faces, light, reach)

  claim is_clearance(found.near_along, along, along_size), is_clearance(found.near_up, up, up_size)
  claim is_clearance(found.far_along, depth - along, depth_size + along_size)
  claim is_clearance(found.far_up, depth - up, depth_size + up_size)
  claim is_clearance(found.beyond, depth - faces.panel_depth, depth_size + faces.panel_depth)

  read_depth = shadow.depth.read(Triple.of(place))
  reading_is_near(faces.along, light, place)
  reading_is_near(faces.up, light, place)
  reading_is_near(faces.depth, light, place)
  conversion_is_near(faces.panel_depth)
  difference_is_clearance(read_depth, depth, depth_size, found.near_along, along, along_size)
  difference_is_clearance(read_depth, depth, depth_size, found.near_up, up, up_size)
  difference_is_clearance(
    read_depth, depth, depth_size, shadow.panel_depth, faces.panel_depth, faces.panel_depth,
  )
}

proof fn margin_covers(
  shadow: Shadow,
  faces: Faces,
  light: Place,
  reach: Place,
  center: Place,
  half: Place,
) {
  require shadow.is_of(faces, light, reach), is_in_reach(center, half, reach)
  claim is_margin(shadow.margin, faces.total(light, reach))
  claim faces.along.is_covered(light, center, half, reach)
  claim faces.up.is_covered(light, center, half, reach)
  claim faces.depth.is_covered(light, center, half, reach)

  magnitude_covers(faces.along, light, center, half, reach)
  magnitude_covers(faces.up, light, center, half, reach)
  magnitude_covers(faces.depth, light, center, half, reach)
  margin_is_wide(
    faces.along.magnitude(light, reach),
    faces.up.magnitude(light, reach),
    faces.depth.magnitude(light, reach),
    faces.panel_depth,
  )
}

spec fn Normal.is_covered(self, light: Place, center: Place, half: Place, reach: Place) -> Bool {
  @weight(center) >= 0
    and @weight(half) >= 0
    and @size_at(light, center) + @weight(half) <= @magnitude(light, reach) <= max_reading
}

proof fn least_is_one_of(five: Five<F32>) {
  spec least = least_of(five)

  require is_in_range(five.near_along),
    is_in_range(five.near_up),
    is_in_range(five.far_along),
    is_in_range(five.far_up),
    is_in_range(five.beyond)

  claim least <= five.near_along
    and least <= five.near_up
    and least <= five.far_along
    and least <= five.far_up
    and least <= five.beyond
  claim least == five.near_along
    or least == five.near_up
    or least == five.far_along
    or least == five.far_up
    or least == five.beyond
}

proof fn clearance_settles(shadow: Shadow, faces: Faces, light: Place, reach: Place, place: Place) {
  spec clearance = shadow.clearance(Triple.of(place))

  require shadow.is_of(faces, light, reach), is_in_reach(place, Place { x: 0, y: 0, z: 0 }, reach)

  claim if clearance > shadow.margin { faces.surround(light, place) }
  claim if faces.surround(light, place) { clearance >= -shadow.margin }

  found = shadow.clearances(Triple.of(place))
  (along, up, depth) =
    (faces.along.at(light, place), faces.up.at(light, place), faces.depth.at(light, place))
  total = faces.total(light, reach)
  margin_covers(shadow, faces, light, reach, place, Place { x: 0, y: 0, z: 0 })
  clearances_are_near(shadow, faces, light, reach, place)
  near_value_settles(found.near_along, along, shadow.margin, total)
  near_value_settles(found.near_up, up, shadow.margin, total)
  near_value_settles(found.far_along, depth - along, shadow.margin, total)
  near_value_settles(found.far_up, depth - up, shadow.margin, total)
  near_value_settles(found.beyond, depth - faces.panel_depth, shadow.margin, total)
  least_is_one_of(found)
}

proof fn faces_are_bounded(
  shadow: Shadow,
  faces: Faces,
  light: Place,
  reach: Place,
  center: Place,
  half: Place,
  place: Place,
) {
  spec found = shadow.clearances(Triple.of(center))
  spec (along, up, depth) =
    (faces.along.at(light, place), faces.up.at(light, place), faces.depth.at(light, place))

  require shadow.is_of(faces, light, reach),
    is_in_reach(center, half, reach),
    is_in_box(place, center, half)

  claim is_bounded(found.near_along, shadow.slopes.near_along, along, half, shadow.margin)
  claim is_bounded(found.near_up, shadow.slopes.near_up, up, half, shadow.margin)
  claim is_bounded(found.far_along, shadow.slopes.far_along, depth - along, half, shadow.margin)
  claim is_bounded(found.far_up, shadow.slopes.far_up, depth - up, half, shadow.margin)
  claim is_bounded(
    found.beyond,
    shadow.slopes.beyond,
    depth - faces.panel_depth,
    half,
    shadow.margin,
  )

  (a, u, d) = (faces.along, faces.up, faces.depth)
  total = faces.total(light, reach)
  margin_covers(shadow, faces, light, reach, center, half)
  clearances_are_near(shadow, faces, light, reach, center)
  near_face_is_bounded(found.near_along, a, light, center, half, place, shadow.margin, total)
  near_face_is_bounded(found.near_up, u, light, center, half, place, shadow.margin, total)
  far_face_is_bounded(found.far_along, d, a, light, center, half, place, shadow.margin, total)
  far_face_is_bounded(found.far_up, d, u, light, center, half, place, shadow.margin, total)
  swing_covers(d, light, place, center, half)
  face_is_bounded(
    found.beyond,
    d.at(light, center) - faces.panel_depth,
    d.size_at(light, center) + faces.panel_depth,
    d,
    depth - faces.panel_depth,
    half,
    shadow.margin,
    total,
  )
}

proof fn near_face_is_bounded(
  value: F32,
  normal: Normal,
  light: Place,
  center: Place,
  half: Place,
  place: Place,
  margin: F32,
  total: Int,
) {
  spec size = normal.size_at(light, center)

  require normal.is_within(max_normal), is_in_box(place, center, half), is_margin(margin, total)
  require is_clearance(value, normal.at(light, center), size),
    size + normal.weight(half) <= min(total, max_reading)

  claim is_bounded(value, normal.absolute().rounded(), normal.at(light, place), half, margin)

  swing_covers(normal, light, place, center, half)
  face_is_bounded(
    value,
    normal.at(light, center),
    size,
    normal,
    normal.at(light, place),
    half,
    margin,
    total,
  )
}

proof fn far_face_is_bounded(
  value: F32,
  depth: Normal,
  edge: Normal,
  light: Place,
  center: Place,
  half: Place,
  place: Place,
  margin: F32,
  total: Int,
) {
  spec size = depth.size_at(light, center) + edge.size_at(light, center)
  spec at_center = depth.at(light, center) - edge.at(light, center)
  spec at_place = depth.at(light, place) - edge.at(light, place)

  require depth.is_within(max_normal), edge.is_within(max_normal), is_in_box(place, center, half)
  require is_clearance(value, at_center, size), is_margin(margin, total)
  require size + depth.weight(half) + edge.weight(half) <= min(total, 2 * max_reading)

  claim is_bounded(value, depth.minus(edge).absolute().rounded(), at_place, half, margin)

  swing_covers(depth.minus(edge), light, place, center, half)
  face_is_bounded(value, at_center, size, depth.minus(edge), at_place, half, margin, total)
}

proof fn bounds_settle(
  shadow: Shadow,
  faces: Faces,
  light: Place,
  outer: Extent,
  extent: Extent,
  place: Place,
) {
  spec box = Bounds.of(extent)

  require shadow.is_of(faces, light, outer.reach()), extent.is_within(outer), extent.has(place)

  claim if shadow.clearance_bound(box, false) > shadow.margin { faces.surround(light, place) }
  claim if faces.surround(light, place) { shadow.clearance_bound(box, true) >= -shadow.margin }

  faces_are_bounded(shadow, faces, light, outer.reach(), extent.center(), extent.half(), place)
}
