// A bar for each place that's losing water.
import ../rules/shares { shares }
import ../rules/survey { Survey }
import ./pipe_map { VerdictBadge }

pub view LossChart(survey: Survey) {
  parts = shares(survey)

  if parts.is_empty() { return }

  total = survey.diagnosis.total
  whole = max(total.most else total.least, 1)

  <ul class="shares">
    for i, share in parts key i {
      <li class.leaking={share.verdict == :leaking}>
        <VerdictBadge verdict={share.verdict}/>
        <strong>{share.names}</strong>
        <span class="amount">{survey.meter.describe_loss(share.loss)}</span>
        <div class="track">
          <div class="possible" style.width="{percent(share.loss.most else whole, whole)}%"></div>
          <div class="certain" style.width="{percent(share.loss.least, whole)}%"></div>
        </div>
      </li>
    }
  </ul>
  <small class="muted">
    "A bar is solid as far as the readings demand, and hatched as far as they allow."
  </small>
}

fn percent(part: Int, whole: Int) -> Int { part * 100 / whole }
