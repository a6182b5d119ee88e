// What a finished path is worth.
import ./cement/survey { Survey }

// `mean` is that of the gauges that count, and the other two are deducted from it.
pub data Score { mean: Int = 0, for_cracks: Int = 0, for_puddles: Int = 0, total: Int = 0 }

// `tenths` is the rain that's shown, in tenths of a liter.
pub fn Score.of(survey: Survey, cracks: Size, tenths: Size) -> Score {
  spec gauges = survey.level + survey.smooth + survey.grip
  claim if gauges >= 0 { 3 * result.mean <= gauges < 3 * result.mean + 3 }
  claim result.for_cracks == 10 * cracks and result.for_puddles == tenths
  claim result.total == max(result.mean - result.for_cracks - result.for_puddles, 0)

  // A path that nobody swept is never built to last, however long it was troweled.
  claim if survey.grip == 0 and survey.level <= 100 and survey.smooth <= 100 { result.total < 85 }

  mean = (survey.level + survey.smooth + survey.grip) / 3
  for_cracks = 10 * cracks
  Score { mean, for_cracks, for_puddles: tenths, total: max(mean - for_cracks - tenths, 0) }
}

pub table remark(total: Int) -> Str {
  85..=100 => "Built to last"
  65..=84  => "A path to be proud of"
  45..=64  => "It has character"
  25..=44  => "Mind your step"
  else     => "The dogs have won"
}
