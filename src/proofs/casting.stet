// Why going through the panels, and through the blocks for each, settles every line.
part of shadows

spec fn Shadow.is_cast_by(self, panel: Panel, light: Place, extent: Extent) -> Bool {
  opaque

  Faces.of(panel, light) is some(faces) and identical(self, Shadow(faces, light, extent.reach()))
}

spec fn Shadow.clearance_at(self, block: Block, lane: Int) -> F32 {
  opaque

  if 0 <= lane < block_size { @clearance(block.at(lane)) } else { 0.0 }
}

spec fn Shadow.bound_at(self, boxes: Boxes, lane: Int, is_upper: Bool) -> F32 {
  opaque

  if 0 <= lane < lanes { @clearance_bound(boxes.at(lane), is_upper) } else { 0.0 }
}

spec fn is_swept(shadow: Shadow, block: Block, lane: Int, sure: u64, possible: u64) -> Bool {
  (not has_bit(sure, lane) or shadow.clearance_at(block, lane) > shadow.margin)
    and (has_bit(possible, lane) or not (shadow.clearance_at(block, lane) >= -shadow.margin))
}

spec fn is_box_swept(shadow: Shadow, boxes: Boxes, lane: Int, touched: u16, covered: u16) -> Bool {
  has_bit(touched, lane)
      == (has_bit(boxes.used, lane) and shadow.bound_at(boxes, lane, true) >= -shadow.margin)
    and has_bit(covered, lane) == (shadow.bound_at(boxes, lane, false) > shadow.margin)
}

// Says that `hidden` is just those of `among` that the panel hides.
spec fn is_hidden_part(
  hidden: u64,
  among: u64,
  panel: Panel,
  light: Place,
  cloud: Cloud,
  block: Int,
) -> Bool {
  every lane in 0..block_size {
    has_bit(hidden, lane)
      == (has_bit(among, lane) and is_in_the_way(panel, light, cloud.at(block, lane)))
  }
}

spec fn hides_part(among: u64, panel: Panel, light: Place, cloud: Cloud, block: Int) -> Bool {
  opaque

  any lane in 0..block_size {
    has_bit(among, lane) and is_in_the_way(panel, light, cloud.at(block, lane))
  }
}

proof fn lane_settles(
  shadow: Shadow,
  panel: Panel,
  light: Place,
  cloud: Cloud,
  block: Int,
  lane: Int,
) {
  require shadow.is_cast_by(panel, light, cloud.extent)
  require 0 <= block < cloud.blocks.size,
    0 <= lane < block_size,
    block * block_size + lane < cloud.places.size

  spec clearance = shadow.clearance_at(cloud.blocks[block], lane)
  claim if clearance > shadow.margin { is_in_the_way(panel, light, cloud.at(block, lane)) }
  claim if is_in_the_way(panel, light, cloud.at(block, lane)) { clearance >= -shadow.margin }

  place = cloud.at(block, lane)
  unfold shadow.clearance_at(cloud.blocks[block], lane)
  prove identical(cloud.blocks[block].at(lane), Triple.of(place)) and cloud.extent.has(place)
  faces_decide(panel, light, place)
  if Faces.of(panel, light) is some(faces) {
    clearance_settles(shadow, faces, light, cloud.extent.reach(), place)
  }
}

proof fn sweep_settles(
  shadow: Shadow,
  panel: Panel,
  light: Place,
  cloud: Cloud,
  block: Int,
  sure: u64,
  possible: u64,
) {
  require shadow.is_cast_by(panel, light, cloud.extent), 0 <= block < cloud.blocks.size
  require every lane in 0..block_size {
    is_swept(shadow, cloud.blocks[block], lane, sure, possible)
  }

  spec is_settled = every lane in 0..block_size {
    if block * block_size + lane < cloud.places.size {
      if is_in_the_way(panel, light, cloud.at(block, lane)) {
        has_bit(possible, lane)
      } else {
        not has_bit(sure, lane)
      }
    }
  }

  claim is_settled

  prove every lane in 0..block_size {
    if block * block_size + lane < cloud.places.size {
      if is_in_the_way(panel, light, cloud.at(block, lane)) {
        has_bit(possible, lane)
      } else {
        not has_bit(sure, lane)
      }
    }
  } by {
    lane_settles(shadow, panel, light, cloud, block, lane)
  }
}

spec fn is_block_sorted(
  panel: Panel,
  light: Place,
  cloud: Cloud,
  block: Int,
  is_touched: Bool,
  is_covered: Bool,
) -> Bool {
  (not is_touched or block < cloud.blocks.size) and every lane in 0..block_size {
    if block * block_size + lane < cloud.places.size {
      if is_in_the_way(panel, light, cloud.at(block, lane)) { is_touched } else { not is_covered }
    }
  }
}

spec fn are_blocks_sorted(
  panel: Panel,
  light: Place,
  cloud: Cloud,
  group: Int,
  touched: u16,
  covered: u16,
) -> Bool {
  every box in 0..lanes {
    is_block_sorted(
      panel,
      light,
      cloud,
      group * lanes + box,
      has_bit(touched, box),
      has_bit(covered, box),
    )
  }
}

proof fn box_settles(
  shadow: Shadow,
  panel: Panel,
  light: Place,
  outer: Extent,
  boxes: Boxes,
  box: Int,
  extent: Extent,
  place: Place,
) {
  require shadow.is_cast_by(panel, light, outer), extent.is_within(outer), extent.has(place)
  require 0 <= box < lanes, identical(boxes.at(box), Bounds.of(extent))
  claim if shadow.bound_at(boxes, box, false) > shadow.margin { is_in_the_way(panel, light, place) }
  claim if is_in_the_way(panel, light, place) {
    shadow.bound_at(boxes, box, true) >= -shadow.margin
  }

  faces_decide(panel, light, place)
  faces_are_in_range(panel, light)
  if Faces.of(panel, light) is some(faces) {
    bounds_settle(shadow, faces, light, outer, extent, place)
  }
}

proof fn block_settles(
  shadow: Shadow,
  panel: Panel,
  light: Place,
  cloud: Cloud,
  group: Int,
  box: Int,
  touched: u16,
  covered: u16,
) {
  spec block = group * lanes + box

  require shadow.is_cast_by(panel, light, cloud.extent),
    0 <= group < cloud.boxes.size,
    0 <= box < lanes
  require is_box_swept(shadow, cloud.boxes[group], box, touched, covered)

  claim is_block_sorted(panel, light, cloud, block, has_bit(touched, box), has_bit(covered, box))

  prove is_group_of(cloud.boxes[group], cloud.extents, group)
  if block < cloud.blocks.size {
    prove every lane in 0..block_size {
      if block * block_size + lane < cloud.places.size {
        if is_in_the_way(panel, light, cloud.at(block, lane)) {
          has_bit(touched, box)
        } else {
          not has_bit(covered, box)
        }
      }
    } by {
      box_settles(
        shadow,
        panel,
        light,
        cloud.extent,
        cloud.boxes[group],
        box,
        cloud.extents[block],
        cloud.at(block, lane),
      )
    }
  }
}

proof fn boxes_settle(
  shadow: Shadow,
  panel: Panel,
  light: Place,
  cloud: Cloud,
  group: Int,
  touched: u16,
  covered: u16,
) {
  require shadow.is_cast_by(panel, light, cloud.extent), 0 <= group < cloud.boxes.size
  require every box in 0..lanes {
    is_box_swept(shadow, cloud.boxes[group], box, touched, covered)
  }

  claim are_blocks_sorted(panel, light, cloud, group, touched, covered)

  prove every box in 0..lanes {
    is_block_sorted(
      panel,
      light,
      cloud,
      group * lanes + box,
      has_bit(touched, box),
      has_bit(covered, box),
    )
  } by {
    block_settles(shadow, panel, light, cloud, group, box, touched, covered)
  }
}

// Says that none of the first `count` panels is in the way.
spec fn gets_past(panels: [Panel], count: Int, light: Place, place: Place) -> Bool {
  every at in 0..min(count, panels.size) { not is_in_the_way(panels[at], light, place) }
}

// Says that one block has been through the first `count` panels.
spec fn is_block_cast(
  start: u64,
  open: u64,
  covers: [Cover],
  panels: [Panel],
  count: Int,
  light: Place,
  cloud: Cloud,
  block: Int,
) -> Bool {
  opaque

  cloud.has_all(block, start) and every lane in 0..block_size {
    has_bit(open, lane)
        == (has_bit(start, lane) and gets_past(panels, count, light, cloud.at(block, lane)))
      and (has_bit(open, lane) or not has_bit(start, lane) or is_covered(covers, block, lane))
  }
}

// Says that the first `count` panels are done, and that the next is done for the first `blocks`.
spec fn is_partly_cast(
  start: [u64],
  open: [u64],
  covers: [Cover],
  panels: [Panel],
  count: Int,
  blocks: Int,
  light: Place,
  cloud: Cloud,
) -> Bool {
  opaque

  start.size == cloud.blocks.size
    and open.size == start.size
    and (every cover in covers { cover.is_true(start, panels, light, cloud) })
    and (every block in 0..start.size {
      is_block_cast(
        start[block],
        open[block],
        covers,
        panels,
        count + Int(block < blocks),
        light,
        cloud,
        block,
      )
    })
}

spec fn is_cast(
  start: [u64],
  open: [u64],
  covers: [Cover],
  panels: [Panel],
  count: Int,
  light: Place,
  cloud: Cloud,
) -> Bool {
  is_partly_cast(start, open, covers, panels, count, 0, light, cloud)
}

proof fn open_is_in_cloud(
  start: [u64],
  open: [u64],
  covers: [Cover],
  panels: [Panel],
  at: Int,
  block: Int,
  light: Place,
  cloud: Cloud,
) {
  require is_partly_cast(start, open, covers, panels, at, block, light, cloud),
    0 <= block < open.size
  claim cloud.has_all(block, open[block])
}

proof fn idle_blocks(
  start: [u64],
  open: [u64],
  covers: [Cover],
  panels: [Panel],
  at: Int,
  light: Place,
  cloud: Cloud,
  from: Int,
  to: Int,
) {
  require is_partly_cast(start, open, covers, panels, at, from, light, cloud),
    0 <= at < panels.size,
    from <= to
  require every block in from..to {
    is_block_sorted(panels[at], light, cloud, block, false, false)
  }

  claim is_partly_cast(start, open, covers, panels, at, to, light, cloud)

  unfold is_partly_cast(start, open, covers, panels, at, from, light, cloud)
}

proof fn untouched_blocks(
  start: [u64],
  open: [u64],
  covers: [Cover],
  panels: [Panel],
  at: Int,
  light: Place,
  cloud: Cloud,
  group: Int,
  touched: u16,
  covered: u16,
  from: Int,
  to: Int,
) {
  require is_partly_cast(start, open, covers, panels, at, group * lanes + from, light, cloud),
    0 <= at < panels.size
  require are_blocks_sorted(panels[at], light, cloud, group, touched, covered)
  require 0 <= from <= to <= lanes, every box in from..to { not has_bit(touched, box) }
  claim is_partly_cast(start, open, covers, panels, at, group * lanes + to, light, cloud)

  idle_blocks(
    start,
    open,
    covers,
    panels,
    at,
    light,
    cloud,
    group * lanes + from,
    group * lanes + to,
  )
}

proof fn all_blocks_done(
  start: [u64],
  open: [u64],
  covers: [Cover],
  panels: [Panel],
  at: Int,
  blocks: Int,
  light: Place,
  cloud: Cloud,
) {
  require is_partly_cast(start, open, covers, panels, at, blocks, light, cloud),
    blocks >= cloud.blocks.size
  claim is_cast(start, open, covers, panels, at + 1, light, cloud)
}

spec fn hides_nothing(panel: Panel, light: Place, cloud: Cloud) -> Bool {
  every place in cloud.places { not is_in_the_way(panel, light, place) }
}

proof fn idle_panel(
  start: [u64],
  open: [u64],
  covers: [Cover],
  panels: [Panel],
  at: Int,
  light: Place,
  cloud: Cloud,
) {
  require is_cast(start, open, covers, panels, at, light, cloud), 0 <= at < panels.size
  require hides_nothing(panels[at], light, cloud)
  claim is_cast(start, open, covers, panels, at + 1, light, cloud)

  idle_blocks(start, open, covers, panels, at, light, cloud, 0, cloud.blocks.size)
}

proof fn covered_block(
  start: [u64],
  open: u64,
  covers: [Cover],
  cover: Cover,
  panels: [Panel],
  light: Place,
  cloud: Cloud,
) {
  spec (at, block) = (Int(cover.panel), Int(cover.block))

  require block < start.size, at < panels.size, cover.places != 0
  require is_block_cast(start[block], open, covers, panels, at, light, cloud, block)
  require is_hidden_part(cover.places, open, panels[at], light, cloud, block)

  claim is_block_cast(
    start[block],
    open & ~cover.places,
    covers + [cover],
    panels,
    at + 1,
    light,
    cloud,
    block,
  )
  claim cover.is_true(start, panels, light, cloud)

  unfold is_block_cast(start[block], open, covers, panels, at, light, cloud, block)
}

proof fn one_more_block(
  start: [u64],
  open: [u64],
  covers: [Cover],
  panels: [Panel],
  at: Int,
  block: Int,
  light: Place,
  cloud: Cloud,
  hidden: u64,
) {
  require is_partly_cast(start, open, covers, panels, at, block, light, cloud)
  require 0 <= at < panels.size, 0 <= block < open.size
  require is_hidden_part(hidden, open[block], panels[at], light, cloud, block)
  claim if hidden == 0 {
    is_partly_cast(start, open, covers, panels, at, block + 1, light, cloud)
  }

  claim if hidden != 0 and at < 1 << 32 and block < 1 << 32 {
    is_partly_cast(
      start,
      open.with_item_at(block, open[block] & ~hidden),
      covers + [Cover { panel: u32(at), block: u32(block), places: hidden }],
      panels,
      at,
      block + 1,
      light,
      cloud,
    )
  }

  unfold is_partly_cast(start, open, covers, panels, at, block, light, cloud)
  if hidden == 0 {} else if at < 1 << 32 and block < 1 << 32 {
    cover = Cover { panel: u32(at), block: u32(block), places: hidden }
    left = open.with_item_at(block, open[block] & ~hidden)
    covered_block(start, open[block], covers, cover, panels, light, cloud)
    prove every other in 0..start.size {
      is_block_cast(
        start[other],
        left[other],
        covers + [cover],
        panels,
        at + Int(other < block + 1),
        light,
        cloud,
        other,
      )
    }
  }
}

spec fn is_idle(panels: [Panel], at: Int, light: Place, cloud: Cloud) -> Bool {
  opaque

  if panels.get(at) is some(panel) { hides_nothing(panel, light, cloud) } else { true }
}

proof fn place_is_in_extent(cloud: Cloud, slot: Int) {
  require 0 <= slot < cloud.places.size
  claim cloud.extent.has(cloud.places[slot])

  (block, lane) = (slot / block_size, slot % block_size)
  prove holds(cloud.blocks[block], cloud.extents[block], cloud.places, block)
}

proof fn outside_the_beam(scenery: Scenery, at: Int, light: Place, cloud: Cloud) {
  claim scenery.racks.may_be_in(at, Beam(light, cloud.bounds))
    or is_idle(scenery.panels, at, light, cloud)

  if scenery.panels.get(at) is some(panel)
      and not scenery.racks.may_be_in(at, Beam(light, cloud.bounds)) {
    prove every slot, place in cloud.places { not is_in_the_way(panel, light, place) } by {
      place_is_in_extent(cloud, slot)
      beam_meets(scenery.racks, at, panel, light, cloud.extent, place)
    }
  }
}

proof fn far_panels(
  start: [u64],
  open: [u64],
  covers: [Cover],
  panels: [Panel],
  light: Place,
  cloud: Cloud,
  rack: Int,
  near: u16,
  from: Int,
  to: Int,
) {
  require is_cast(start, open, covers, panels, rack * lanes + from, light, cloud), rack >= 0
  require every lane in 0..lanes {
    has_bit(near, lane) or is_idle(panels, rack * lanes + lane, light, cloud)
  }

  require 0 <= from <= to <= lanes, every lane in from..to { not has_bit(near, lane) }
  decreases to - from
  claim is_cast(start, open, covers, panels, rack * lanes + to, light, cloud)

  if from < to {
    at = rack * lanes + from
    prove not has_bit(near, from)
    if at < panels.size { idle_panel(start, open, covers, panels, at, light, cloud) }

    far_panels(start, open, covers, panels, light, cloud, rack, near, from + 1, to)
  }
}

proof fn everything_is_cast(
  start: [u64],
  open: [u64],
  covers: [Cover],
  panels: [Panel],
  count: Int,
  light: Place,
  cloud: Cloud,
) {
  require is_cast(start, open, covers, panels, count, light, cloud), count >= panels.size
  claim are_in_sight(open, start, panels, light, cloud),
    cover_the_rest(covers, start, panels, light, cloud)

  prove every block in 0..start.size {
    every lane in 0..block_size {
      has_bit(open[block], lane)
          == (has_bit(start[block], lane) and is_visible(panels, light, cloud.at(block, lane)))
        and (has_bit(open[block], lane)
          or not has_bit(start[block], lane)
          or is_covered(covers, block, lane))
    }
  }
}

// Says that one panel, if there's such a panel, hides none of the set.
spec fn hides_none(panels: [Panel], at: Int, set: [u64], light: Place, cloud: Cloud) -> Bool {
  if panels.get(at) is some(panel) {
    every block in 0..set.size { not hides_part(set[block], panel, light, cloud, block) }
  } else {
    true
  }
}

proof fn idle_panel_hides_none(panels: [Panel], at: Int, set: [u64], light: Place, cloud: Cloud) {
  require is_idle(panels, at, light, cloud), cloud.has_set(set)
  claim hides_none(panels, at, set, light, cloud)
}
