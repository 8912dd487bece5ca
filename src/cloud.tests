test "each place gets one slot, inside its block's box" (some_places: List<Place>, copies: u8) {
  places = some_places.repeat(copies % 50)
  cloud = Cloud(places)
  var indexes = List<Int>()
  each_member(cloud.full, slot => {
    index = cloud.index_by_slot[slot]
    indexes.push(index)
    expect cloud.place(slot) == places[index]

    block = slot / block_size
    at = Triple.of(places[index])
    for bounds in [cloud.bounds, cloud.boxes[block / lanes].at(block % lanes)] {
      expect (at.x - bounds.center.x).abs() <= bounds.half.x
      expect (at.y - bounds.center.y).abs() <= bounds.half.y
      expect (at.z - bounds.center.z).abs() <= bounds.half.z
    }
  })

  expect indexes.sorted() == List.filled_by(places.size, at => at)
}

test "neighbors share a block" {
  cloud = Cloud(List.filled_by(256, at => Place { x: at * 37 % 256, y: 0, z: 0 }))
  expect every slot in 0..256 { cloud.place(slot).x / block_size == slot / block_size }
}

fn each_member(set: [u64], visit: fn(Size)) {
  for block, mask in set { each_bit(mask, bit => visit(block * block_size + bit)) }
}
