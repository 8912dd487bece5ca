// Everything that's worked out about a ballet in one theater, ready to be put into words.
import ./ballet { Ballet }
import ./curtains { are_safe_for, are_sights_of, suggest }
import ./evening {
  Evening, Tally, evening_is_true, one_act_is_the_evening, tally_is_true, true_tallies_are_equal,
}
import ./restrictions { Survey, grouping_is_true }
import ./scene { Curtain, Scene, Step }
import ./sights { Sights }
import ./survey as fast
import ./views { Stage, plain_survey }

// What to do with the curtains: leave them where they hang, or search at this step, and then even
// up the pairs if `is_even`.
pub type Request = keep_curtains | adjust_curtains(step: Step, is_even: Bool)

pub data Assessment {
  curtains: List<Curtain>,
  evening: Evening,       // with the curtains there
  before: Tally? = none,  // with them as they hung, unless there was no search
}

// Says that the surveys and the counts are true, each with the curtains that it's for.
pub spec fn Assessment.is_of(self, ballet: Ballet) -> Bool {
  @evening.is_of(ballet, @curtains)
    and if @before is some(tally) {
      tally.is_of(ballet, ballet.whole.curtains)
    } else {
      @curtains == ballet.whole.curtains
    }
}

// Returns one act as a ballet of its own, and its part of this, with the evening's curtains.
pub fn Assessment.only(self, ballet: Ballet, act: Size) -> (Ballet, Assessment) {
  proved require @is_of(ballet), act < ballet.acts.size
  claim result.0.whole == ballet.acts[act] and result.0.acts == [ballet.acts[act]]
  claim result.1.is_of(result.0) and result.1.curtains == @curtains

  alone = ballet.only(act)
  evening = Evening.of([@evening.acts[act]])
  proof evening_is_true(evening, alone, @curtains)
  proof one_act_is_the_evening(alone, ballet.whole.curtains)
  before = @before.map(tally => Tally { evening: tally.by_act[act], by_act: [tally.by_act[act]] })
  (alone, Assessment { curtains: @curtains, evening, before })
}

// Places the curtains as requested, and surveys the seats with them there.
pub fn assess(ballet: Ballet, request: Request) -> Assessment {
  claim result.is_of(ballet), are_safe_for(result.curtains, ballet)
  claim (result.before is none) == (request is :keep_curtains or ballet.whole.curtains.is_empty())

  // Beyond that, the two number their notes alike, and put each note's losses in the same order.
  tested claim same as plain_assess

  as_hung = ballet.whole.curtains[..]
  acts = sights_of(ballet)
  if request is :adjust_curtains(step, is_even) and not as_hung.is_empty() {
    before = tally_as_hung(ballet, acts)
    curtains = suggest(ballet, acts, step, is_even)
    return Assessment { evening: evening_of(ballet, acts, curtains), curtains, before }
  }

  Assessment { curtains: as_hung, evening: evening_of(ballet, acts, as_hung) }
}

fn sights_of(ballet: Ballet) -> List<Sights> {
  claim are_sights_of(result, ballet)

  ballet.acts.map(act => Sights(act))
}

fn tally_as_hung(ballet: Ballet, acts: [Sights]) -> Tally {
  proved require are_sights_of(acts, ballet)
  claim result.is_of(ballet, ballet.whole.curtains)

  by_act = acts.map(sights => fast.verdicts(sights, ballet.whole.curtains))
  tally = Tally.of(by_act)
  proof tally_is_true(tally, by_act, ballet, ballet.whole.curtains)
  tally
}

fn evening_of(ballet: Ballet, acts: [Sights], curtains: [Curtain]) -> Evening {
  proved require are_sights_of(acts, ballet)
  claim result.is_of(ballet, curtains)

  evening = Evening.of(acts.map(sights => fast.survey(sights, curtains)))
  proof evening_is_true(evening, ballet, curtains)
  evening
}

// Surveys the seats one line at a time. The search is the same.
pub fn plain_assess(ballet: Ballet, request: Request) -> Assessment {
  claim result.is_of(ballet), are_safe_for(result.curtains, ballet)
  claim (result.before is none) == (request is :keep_curtains or ballet.whole.curtains.is_empty())

  as_hung = plain_evening_of(ballet, ballet.whole.curtains)
  if request is :adjust_curtains(step, is_even) and not ballet.whole.curtains.is_empty() {
    curtains = suggest(ballet, sights_of(ballet), step, is_even)
    return Assessment {
      evening: plain_evening_of(ballet, curtains),
      curtains,
      before: as_hung.tally,
    }
  }

  Assessment { curtains: ballet.whole.curtains, evening: as_hung }
}

fn plain_evening_of(ballet: Ballet, curtains: [Curtain]) -> Evening {
  claim result.is_of(ballet, curtains)

  surveys = ballet.acts.map(act => plain_survey_of(Scene { ..act, curtains: copy curtains }))
  evening = Evening.of(surveys)
  proof evening_is_true(evening, ballet, curtains)
  evening
}

fn plain_survey_of(scene: Scene) -> Survey {
  claim result.is_of(scene.seats, Stage.of(scene, scene.curtains))

  views = plain_survey(scene)
  survey = Survey.of(views)
  proof grouping_is_true(survey, views, scene.seats, Stage.of(scene, scene.curtains))
  survey
}

// Rule 5 of NOTES.md: both versions give the same counts, before and after the curtains are moved.
pub proof fn counts_equal_the_plain_ones(ballet: Ballet, request: Request) {
  claim if assess(ballet, request) returns found and plain_assess(ballet, request) returns plain {
    found.curtains == plain.curtains
      and found.before == plain.before
      and found.evening.tally == plain.evening.tally
  }

  if assess(ballet, request) returns found and plain_assess(ballet, request) returns plain {
    unfold assess
    unfold plain_assess
    true_tallies_are_equal(found.evening.tally, plain.evening.tally, ballet, found.curtains)
    if found.before is some(tally) and plain.before is some(plain_tally) {
      true_tallies_are_equal(tally, plain_tally, ballet, ballet.whole.curtains)
    }
  }
}
