// The panels that say how the job is going, and how it turned out.
import icons { Icon }
import ./report { Report }

pub view Progress(report: Report) {
  <div class="panel progress">
    <h1>"Paws in Wet Cement"</h1>
    <p class="clock">{report.clock}</p>
    <ul>
      <Gauge label="Level" percent={report.survey.level}/>
      <Gauge label="Smooth" percent={report.survey.smooth}/>
      <Gauge label="Set" percent={report.survey.set}/>
    </ul>
  </div>
}

view Gauge(label: Str, percent: Int) {
  <li>
    "{label} " <b>"{percent}%"</b>
    <div class="gauge"><div style.width="{percent}%"></div></div>
  </li>
}

pub view Verdict(report: Report, on.again) {
  <div class="panel verdict">
    <div role="status">
      <h2>{report.survey.verdict()}</h2>
      <p>{report.puddles}</p>
    </div>
    <button class="primary" on.click={on.again()}>
      <Icon name={icons.rotate_ccw}/>"Pour another"
    </button>
  </div>
}
