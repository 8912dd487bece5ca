// Seats and dancing that several topics' tests use.

// The front row's eyes are below the stage. The leg is halfway from row B to the lamp, so it hides
// the lamp from B2 once its edge is at x = 4. To hide it from A2, it would have to show it to the
// Circle.
pub const theater = """
  seat,Stalls,A1,2,-2,-0.1
  seat,Stalls,A2,-2,-2,-0.1
  seat,Stalls,B1,2,-6,1
  seat,Stalls,B2,-2,-6,1
  seat,Circle,A1,4,-6,5
  panel,stage lip,-9,0,-1,9,0,0
  lamp,boom,10,10,2
  curtain,leg,4.5,2,0,8.5,2,8,2,12
  """

pub const dancers = """
  point,pointe shoes,0,5,0.05
  point,lift,0,5,2.5
  """

pub const small_theater: List<(Str, [u8])> = [("theater", theater), ("ballet", dancers)]
pub const middle_seat = "seat,Stalls,A1,0,-8,1\n"
pub const three_seats = "seat,Stalls,A1,-4,-8,1\nseat,Stalls,A2,0,-8,1\nseat,Stalls,A3,4,-8,1\n"
pub const great_lift = "point,the great lift,0,5,2.9\n"

// A leg whose edge is at x = 8 overlaps this by a millimeter.
pub const side_wall = "panel,wall,7.999,0,0,7.999,10,9\n"
