// The pipework, with a handle on each valve and the verdict on each branch.
import icons { Icon }
import ../rules/diagnosis { Verdict }
import ../rules/pipework { service_line }
import ../rules/survey { Survey }

pub view PipeMap(survey: Survey, on.turn: Int) {
  <div class="map">
    <BranchPipes branch={service_line} survey={survey} on.turn={on.turn(value)}/>
  </div>
}

pub view VerdictBadge(verdict: Verdict) {
  <span
    class="badge"
    class.danger={verdict == :leaking}
    class.warning={verdict == :suspect}
    class.success={verdict == :cleared}
  >
    {verdict.label}
  </span>
}

// Draws a branch, and all that's downstream of it.
view BranchPipes(branch: Size, survey: Survey, on.turn: Int) {
  pipe = survey.pipes.branches.get(branch) else return
  ruling = survey.diagnosis.rulings[branch]
  is_shut = pipe.is_shut(survey.log.current.closed)

  <div class="branch" class.dry={not survey.wet[branch]}>
    <div class="run">
      if pipe.valve is some(id) {
        <button
          class="plain fitting"
          role="switch"
          aria-label="{pipe.name} valve"
          aria-checked={not is_shut}
          disabled={pipe.is_seized}
          on.click={on.turn(id)}
        >
          <span class="handle"></span>
        </button>
      } else {
        <span class="fitting"><Icon name={icons.gauge}/></span>
      }
      <div class="words">
        <strong>{pipe.name}</strong>
        if pipe.is_seized { <span class="seized">"won't close"</span> }
        if not survey.wet[branch] {
          <em>
            if is_shut { "closed" } else { "no water" }
          </em>
        }
        <span class="ruling">
          if ruling.loss.most is not none {
            <small class="loss">{survey.meter.describe_loss(ruling.loss)}</small>
          }
          <VerdictBadge verdict={ruling.verdict}/>
        </span>
      </div>
      <div class="pipe">
        if ruling.verdict == :leaking and survey.wet[branch] { <span class="drip"></span> }
      </div>
    </div>
    <ul>
      for fed in survey.pipes.fed_by(branch) {
        <li><BranchPipes branch={fed} survey={survey} on.turn={on.turn(value)}/></li>
      }
    </ul>
  </div>
}
