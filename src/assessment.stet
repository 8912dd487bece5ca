// Everything that's worked out about a theater, ready to be put into words.
import ./curtains { suggest }
import ./restrictions { Counts, Survey }
import ./scene { Curtain, Scene, Step }
import ./sights { Sights }
import ./survey as fast
import ./views { plain_survey }

pub data Assessment {
  curtains: List<Curtain>,
  survey: Survey,          // with the curtains there
  before: Counts? = none,  // with them as they hung, unless there was no search
}

// Adjusts the curtains by this step, or leaves them where they hang if it's none.
pub fn assess(scene: Scene, step: Step?) -> Assessment {
  tested claim same as plain_assess

  sights = Sights(scene)
  if step is some(gap) and not scene.curtains.is_empty() {
    before = fast.counts(sights, scene.curtains)
    curtains = suggest(sights, gap)
    return Assessment { survey: fast.survey(sights, curtains), curtains, before }
  }

  Assessment { curtains: scene.curtains, survey: fast.survey(sights, scene.curtains) }
}

// Surveys the seats one line at a time. The search is the same.
pub fn plain_assess(scene: Scene, step: Step?) -> Assessment {
  as_hung = Survey.of(plain_survey(scene))
  if step is some(gap) and not scene.curtains.is_empty() {
    curtains = suggest(Sights(scene), gap)
    survey = Survey.of(plain_survey(Scene { ..scene, curtains }))
    return Assessment { curtains, survey, before: as_hung.counts() }
  }

  Assessment { curtains: scene.curtains, survey: as_hung }
}
