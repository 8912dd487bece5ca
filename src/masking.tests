import ./lamp_lines { Bundle }
import ./scene { Stops }
import ./slides { Span, Spans }

// The lines from these seats of one block to each lamp.
fn lines_to(seats_by_lamp: List<u64>) -> Lines {
  bundles = List.filled_by(seats_by_lamp.size, lamp => Bundle { block: 0, lamp: u32(lamp) })
  Lines { bundles, all: seats_by_lamp }
}

// A curtain at the first of ten stops. Each of `hides` is a lamp, the seats that it can be hidden
// from, and the first and last of the stops that do so.
fn curtain(lines: Lines, hides: [(Size, u64, Size, Size)]) -> Masker {
  stops = Stops { room_left: 0, room_right: 9, step: 1 }
  var masker = Masker(stops, [Span { first: 0, end: 10 }], lines)
  for lamp, all in lines.all {
    var spans = Spans { first: [0.0; block_size], end: [0.0; block_size], crossed: 0 }
    for (hidden_lamp, seats, first, last) in hides {
      if hidden_lamp != lamp { continue }
      each_bit(seats & all, seat => {
        (spans.first[seat], spans.end[seat]) = (F32(first), F32(last + 1))
        spans.crossed |= u64(1) << seat
      })
    }

    masker.add(lamp, spans)
  }

  masker
}

test "one curtain takes over a lamp, so that another can leave it" {
  lines = lines_to([1, 1])
  curtains = [curtain(lines, [(0, 1, 0, 0), (1, 1, 1, 1)]), curtain(lines, [(0, 1, 1, 1)])]
  expect best_stops(curtains, lines, [1]) == [1, 1]
}

test "a seat that would be clear counts for more than two that wouldn't" {
  lines = lines_to([0b111])
  curtains = [curtain(lines, [(0, 0b110, 0, 0), (0, 0b001, 1, 1)])]
  expect best_stops(curtains, lines, [0b001]) == [1]
  expect best_stops(curtains, lines, [0b111]) == [0]
}

test "a curtain goes no farther than it has to" {
  for (seats, stop) in [(u64(1), 5), (0, 0)] {
    lines = lines_to([seats])
    expect best_stops([curtain(lines, [(0, 1, 5, 9)])], lines, [1]) == [stop]
  }
}

expect best_stops([], lines_to([1]), [1]) == []
