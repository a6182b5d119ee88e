// The panels that say how the job is going, and how it turned out.
import icons { Icon }
import ./report { Report }
import ./score { remark }

pub view Progress(report: Report) {
  <div class="panel progress">
    <h1>"Paws in Wet Cement"</h1>
    <p class="clock">{report.clock}</p>
    <ul>
      <Gauge label="Level" percent={report.survey.level}/>
      <Gauge label="Smooth" percent={report.survey.smooth}/>
      <Gauge label="Grip" percent={report.survey.grip}/>
      <Gauge label="Set" percent={report.survey.set}/>
    </ul>
  </div>
}

view Gauge(label: Str, percent: Int) {
  <li>
    "{label} " <b>"{percent}%"</b>
    <div class="gauge"><div style.width="{percent}%"></div></div>
  </li>
}

pub view Verdict(report: Report, on.again) {
  <div class="panel verdict">
    <div role="status">
      <hgroup>
        <h2>{remark(report.score.total)}</h2>
        <p>"Score " <b>{report.score.total}</b></p>
      </hgroup>
      <dl>
        <dt>"The mean of Level, Smooth and Grip."</dt>
        <dd>{report.score.mean}</dd>
        <Deduction reason={report.cracks} points={report.score.for_cracks}/>
        <Deduction reason={report.puddles} points={report.score.for_puddles}/>
      </dl>
    </div>
    <button class="primary" on.click={on.again()}>
      <Icon name={icons.rotate_ccw}/>"Pour another"
    </button>
  </div>
}

view Deduction(reason: Str, points: Int) {
  <dt>{reason}</dt>
  <dd>
    if points == 0 { "0" } else { "−{points}" }
  </dd>
}
