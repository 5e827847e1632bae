// Assesses every setting, and picks the one to recommend.
import parallel
import ./safety { does_no_harm, has_right_peaks, is_highest_safe }
import ./search { Assessment, Rating, assess }
import ./study { Study }
import ./tide_trials { energy_at, is_downtime_tide }

// The setting, by its position in the study, and the rating that it was chosen for.
pub data Recommendation { setting: Int, rating: Rating }

pub data Comparison { assessments: List<Assessment>, recommended: Recommendation? }

// With no clock, file or random numbers to use, it always gives the same answer for a study.
pub fn compare(study: Study) -> Comparison uses nothing {
  claim is_best(result.assessments, result.recommended)
  claim every at, assessment in result.assessments {
    if assessment.rating is some(rating) { does_no_harm(study, study.settings[at], rating.cut_out) }
  }

  claim result.assessments.size == study.settings.size
  claim every at, assessment in result.assessments {
    is_highest_safe(study, study.settings[at], assessment.rating)
  }

  claim every at, assessment in result.assessments {
    if assessment.rating is some(rating) {
      rating.energy_kwh == energy_at(study, study.settings[at], rating.cut_out)
        and has_right_peaks(study, study.settings[at], rating)
        and is_downtime_tide(study, study.settings[at], rating.cut_out, rating.downtime_tide)
    }
  }

  assessments = parallel.map(study.settings, setting => assess(study, setting))
  Comparison { recommended: recommend(assessments), assessments }
}

// The rated setting with the most energy. A tie goes to the one that's listed first.
pub fn recommend(assessments: [Assessment]) -> Recommendation? {
  // A NaN that came first would never be beaten.
  proved require every assessment in assessments {
    if assessment.rating is some(rating) { not rating.energy_kwh.is_nan() }
  }

  claim is_best(assessments, result)

  var best: Recommendation? = none
  for at, assessment in assessments {
    rating = assessment.rating else continue
    if best is some(leader) and rating.energy_kwh <= leader.rating.energy_kwh { continue }
    best = Recommendation { setting: at, rating }
  }

  best
}

// The choice has its own setting's rating. No rated setting has more energy, and none that's listed
// earlier has as much.
spec fn is_best(assessments: [Assessment], choice: Recommendation?) -> Bool {
  chosen = choice else return every other in assessments { other.rating is none }
  0 <= chosen.setting < assessments.size
    and identical(assessments[chosen.setting].rating, some(chosen.rating))
    and every place, other in assessments {
      if other.rating is some(rival) {
        rival.energy_kwh <= chosen.rating.energy_kwh
          and if place < chosen.setting { rival.energy_kwh < chosen.rating.energy_kwh }
      }
    }
}
