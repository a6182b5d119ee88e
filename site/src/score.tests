expect Score.of(Survey { level: 81, smooth: 60, grip: 70, set: 100 }, 1, 17)
  == Score { mean: 70, for_cracks: 10, for_puddles: 17, total: 43 }

test remark {
  100 => "Built to last"
  85  => "Built to last"
  84  => "A path to be proud of"
  65  => "A path to be proud of"
  64  => "It has character"
  45  => "It has character"
  44  => "Mind your step"
  25  => "Mind your step"
  24  => "The dogs have won"
  0   => "The dogs have won"
}
