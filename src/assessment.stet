// Everything that's worked out about a theater, ready to be put into words.
import ./ballet { Ballet }
import ./curtains { suggest }
import ./obstacles { is_way_clear }
import ./restrictions { Counts, Survey, grouping_is_true, true_counts_are_equal, verdicts_are_true }
import ./scene { Curtain, Scene, Step, is_slid }
import ./sights { Sights }
import ./survey as fast
import ./views { Stage, keeps_dancing, plain_survey }

pub data Assessment {
  curtains: List<Curtain>,
  survey: Survey,          // with the curtains there
  before: Counts? = none,  // with them as they hung, unless there was no search
}

// Says that the survey and the counts are true, each with the curtains that it's for.
pub spec fn Assessment.is_of(self, scene: Scene) -> Bool {
  @survey.is_of(scene.seats, Stage.of(scene, @curtains))
    and if @before is some(counts) {
      counts.are_of(scene.seats, Stage.of(scene, scene.curtains))
    } else {
      @curtains == scene.curtains
    }
}

// Says that each curtain has only slid along its track, with nothing in its way, and that no seat
// has lost a point by it.
pub spec fn Assessment.is_safe_for(self, scene: Scene) -> Bool {
  @curtains.size == scene.curtains.size
    and (every at, curtain in @curtains {
      track = scene.curtains[at].track
      is_slid(curtain, scene.curtains[at])
        and track.left <= curtain.corner.x <= track.right
        and track.left <= curtain.opposite.x <= track.right
        and is_way_clear(scene, scene.curtains[at], curtain.corner.x - scene.curtains[at].corner.x)
    })
    and keeps_dancing(scene.seats, Stage.of(scene, scene.curtains), Stage.of(scene, @curtains))
}

// Adjusts the curtains by this step, or leaves them where they hang if it's none.
pub fn assess(scene: Scene, step: Step?) -> Assessment {
  claim result.is_of(scene), result.is_safe_for(scene)
  claim (result.before is none) == (step is none or scene.curtains.is_empty())

  // Beyond that, the two number their notes alike, and put each note's losses in the same order.
  tested claim same as plain_assess

  sights = Sights(scene)
  if step is some(gap) and not scene.curtains.is_empty() {
    before = fast.counts(sights, scene.curtains)
    curtains = suggest(Ballet(scene), [Sights(scene)], gap)
    return Assessment { survey: fast.survey(sights, curtains), curtains, before }
  }

  Assessment { curtains: scene.curtains, survey: fast.survey(sights, scene.curtains) }
}

// Surveys the seats one line at a time. The search is the same.
pub fn plain_assess(scene: Scene, step: Step?) -> Assessment {
  claim result.is_of(scene), result.is_safe_for(scene)
  claim (result.before is none) == (step is none or scene.curtains.is_empty())

  as_hung = plain_survey_of(scene)
  if step is some(gap) and not scene.curtains.is_empty() {
    curtains = suggest(Ballet(scene), [Sights(scene)], gap)
    survey = plain_survey_of(Scene { ..scene, curtains })
    proof verdicts_are_true(as_hung, scene.seats, Stage.of(scene, scene.curtains))
    return Assessment { curtains, survey, before: as_hung.counts() }
  }

  Assessment { curtains: scene.curtains, survey: as_hung }
}

fn plain_survey_of(scene: Scene) -> Survey {
  claim result.is_of(scene.seats, Stage.of(scene, scene.curtains))

  views = plain_survey(scene)
  survey = Survey.of(views)
  proof grouping_is_true(survey, views, scene.seats, Stage.of(scene, scene.curtains))
  survey
}

// Rule 5 of NOTES.md: both versions give the same counts, before and after the curtains are moved.
pub proof fn counts_equal_the_plain_ones(scene: Scene, step: Step?) {
  claim if assess(scene, step) returns found and plain_assess(scene, step) returns plain {
    found.curtains == plain.curtains
      and found.before == plain.before
      and found.survey.counts() == plain.survey.counts()
  }

  if assess(scene, step) returns found and plain_assess(scene, step) returns plain {
    unfold assess
    unfold plain_assess
    stage = Stage.of(scene, found.curtains)
    verdicts_are_true(found.survey, scene.seats, stage)
    verdicts_are_true(plain.survey, scene.seats, stage)
    true_counts_are_equal(found.survey.counts(), plain.survey.counts(), scene.seats, stage)
    if found.before is some(counts) and plain.before is some(plain_counts) {
      true_counts_are_equal(counts, plain_counts, scene.seats, Stage.of(scene, scene.curtains))
    }
  }
}
