// Why Cramer's rule finds the spot where a line meets a panel, and why there's no other.
part of geometry

spec fn solution(line: Vector, corner: Vector, along: Vector, up: Vector) -> Meeting {
  Meeting {
    whole: determinant(line, along, up),
    sight: determinant(corner, along, up),
    along: determinant(line, up, corner),
    up: determinant(line, corner, along),
  }
}

spec fn with_positive_whole(m: Meeting) -> Meeting {
  if m.whole < 0 {
    Meeting { whole: -m.whole, sight: -m.sight, along: -m.along, up: -m.up }
  } else {
    m
  }
}

spec fn is_inside(m: Meeting) -> Bool {
  0 < m.sight < m.whole and 0 <= m.along <= m.whole and 0 <= m.up <= m.whole
}

spec fn same_fractions(a: Meeting, b: Meeting) -> Bool {
  a.sight * b.whole == a.whole * b.sight
    and a.along * b.whole == a.whole * b.along
    and a.up * b.whole == a.whole * b.up
}

proof fn solution_coincides(line: Vector, corner: Vector, along: Vector, up: Vector) {
  claim coincide(solution(line, corner, along, up), line, corner, along, up)
}

proof fn solution_is_unique(m: Meeting, line: Vector, corner: Vector, along: Vector, up: Vector) {
  require coincide(m, line, corner, along, up)
  claim same_fractions(m, solution(line, corner, along, up))
}

proof fn same_fractions_are_inside(a: Meeting, b: Meeting) {
  require same_fractions(a, b), is_inside(a), b.whole != 0
  claim is_inside(with_positive_whole(b))
}

spec fn solution_for(panel: Panel, eye: Place, target: Place) -> Meeting {
  solution(
    between(eye, target),
    between(eye, panel.corner),
    between(panel.corner, panel.along),
    between(panel.corner, panel.up),
  )
}

proof fn solution_decides(found: Meeting, panel: Panel, eye: Place, target: Place) {
  require found == with_positive_whole(solution_for(panel, eye, target))
  claim if is_inside(found) { meet_at(found, panel, eye, target) }
  claim if not is_inside(found) and not is_edge_on(panel, eye, target) {
    every m: Meeting { not meet_at(m, panel, eye, target) }
  }

  line = between(eye, target)
  corner = between(eye, panel.corner)
  along = between(panel.corner, panel.along)
  up = between(panel.corner, panel.up)
  solution_coincides(line, corner, along, up)
  prove every m: Meeting {
    if meet_at(m, panel, eye, target) and not is_edge_on(panel, eye, target) { is_inside(found) }
  } by {
    solution_is_unique(m, line, corner, along, up)
    same_fractions_are_inside(m, solution(line, corner, along, up))
  }
}

// How far it is from the eye to a panel, as a fraction of the way to the target.
pub spec data Share { part: Int, whole: Int }

pub spec fn crossing_share(panel: Panel, eye: Place, target: Place) -> Share {
  opaque

  found = with_positive_whole(solution_for(panel, eye, target))
  Share { part: found.sight, whole: found.whole }
}

// Says, of one axis, that this share of the way is neither below all four corners nor above them.
pub spec fn is_between_corners(
  share: Share,
  eye: Int,
  target: Int,
  corner: Int,
  along: Int,
  up: Int,
) -> Bool {
  opposite = along + up - corner
  low = min(min(corner, opposite), min(along, up))
  high = max(max(corner, opposite), max(along, up))
  share.whole * (low - eye) <= share.part * (target - eye) <= share.whole * (high - eye)
}

proof fn axis_is_between(m: Meeting, eye: Int, target: Int, corner: Int, along: Int, up: Int) {
  require is_inside(m)
  require m.sight * (target - eye)
    == m.whole * (corner - eye) + m.along * (along - corner) + m.up * (up - corner)
  claim is_between_corners(Share { part: m.sight, whole: m.whole }, eye, target, corner, along, up)
}

pub proof fn crossing_is_between_corners(panel: Panel, eye: Place, target: Place) {
  spec share = crossing_share(panel, eye, target)

  require panel.crosses(eye, target)

  claim 0 < share.part < share.whole
  claim is_between_corners(share, eye.x, target.x, panel.corner.x, panel.along.x, panel.up.x)
  claim is_between_corners(share, eye.y, target.y, panel.corner.y, panel.along.y, panel.up.y)
  claim is_between_corners(share, eye.z, target.z, panel.corner.z, panel.along.z, panel.up.z)

  unfold crossing_share(panel, eye, target)
  unfold Panel.crosses
  found = with_positive_whole(solution_for(panel, eye, target))
  solution_decides(found, panel, eye, target)
  axis_is_between(found, eye.x, target.x, panel.corner.x, panel.along.x, panel.up.x)
  axis_is_between(found, eye.y, target.y, panel.corner.y, panel.along.y, panel.up.y)
  axis_is_between(found, eye.z, target.z, panel.corner.z, panel.along.z, panel.up.z)
}
