// Why what holds for all of a ballet's things holds for each act's.
part of ballet

pub proof fn act_is_part_of_whole(ballet: Ballet, at: Int) {
  spec whole = ballet.whole

  require 0 <= at < ballet.acts.size

  claim every point in ballet.acts[at].points {
    any own in whole.points { own.place == point.place and belongs_to(own.heading, at) }
  }

  claim every lamp in ballet.acts[at].lamps {
    any own in whole.lamps { own.place == lamp.place }
  }

  claim every fixture in ballet.acts[at].fixtures {
    any own in whole.fixtures { own.panel == fixture.panel and belongs_to(own.heading, at) }
  }
}
