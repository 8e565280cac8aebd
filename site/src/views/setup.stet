// Where the plumber describes the property: its valves and its meter.
import notices { Notices }
import ../jobs
import ../rules/job { Job }
import ../rules/meter { Meter, Unit }
import ./valve_list { ValveList }

const size_label = "One turn of the dial"
const price_label = "Price of 1,000"

pub view Setup(job: Job, on.ready) {
  <div class="columns">
    <section class="card stack">
      <h2>"Shutoff valves"</h2>
      <ValveList valves={job.valves} closed={job.log.current.closed}/>
    </section>
    <section class="card stack">
      <h2>"Property and meter"</h2>
      <label>
        "Address"
        <input
          value={job.details.address}
          on.input={jobs.change(it => it.details.address = copy value)}
        />
      </label>
      <MeterFields meter={job.meter}/>
      <button class="primary" disabled={job.valves.is_empty()} on.click={on.ready()}>
        "Go to the meter"
      </button>
    </section>
  </div>
}

view MeterFields(meter: Meter) {
  <div class="pair">
    <label>
      {size_label}
      <input
        inputmode="decimal"
        value={meter.per_turn}
        on.change={jobs.change(it => it.meter.per_turn = value)}
      />
    </label>
    <label>
      "Unit"
      <select value={meter.unit} on.change={jobs.change(it => it.meter.unit = value)}>
        for unit in Unit.all { <option value={unit.name}>{unit.label}</option> }
      </select>
    </label>
  </div>
  <WhatsAllowed label={size_label}>
    "{size_label} has to be 0.01 or more, with at most two decimals."
  </WhatsAllowed>
  <small class="muted">
    "Read it off the meter's face. Every amount in the report depends on it. If there are several dials, use the fastest that has a scale."
  </small>
  <div class="pair">
    <label>
      "{price_label} {meter.unit.shown_as}"
      <input
        inputmode="decimal"
        placeholder="Optional"
        value={meter.price}
        on.change={jobs.change(it => it.meter.price = value)}
      />
    </label>
    <label>
      "Currency sign"
      <input value={meter.currency} on.input={jobs.change(it => it.meter.currency = copy value)}/>
    </label>
  </div>
  <WhatsAllowed label={price_label}>
    "The price has to be 0 or more, with at most two decimals and no currency sign, or else blank."
  </WhatsAllowed>
}

// Shows its words when the field with this label is refused, where Stet would only say "This isn't
// valid." A notice that isn't drawn here goes where it always does.
view WhatsAllowed(label: Str, children: view()) {
  <Notices>
    view show(notice) {
      if notice.kind == :invalid and notice.text.starts_with(label) {
        <span class="danger">children()</span>
      }
    }
  </Notices>
}
