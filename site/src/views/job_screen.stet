// An open job, with a tab for each stage of it.
import icons { Icon }
import widgets/tabs
import ../jobs
import ../rules/job { Job }
import ../rules/pipework { Pipework }
import ../rules/survey { Survey }
import ./hunt { Hunt }
import ./report_screen { ReportScreen }
import ./setup { Setup }

table Stage | label: Str {
  setup     | "Pipework"
  hunt      | "Hunt"
  report    | "Report"
}

pub view JobScreen(job: Job) {
  var stage = if job.valves.is_empty() { Stage.setup } else { Stage.hunt }
  live survey = Survey(Pipework(job.valves), job.meter, job.log)

  // A practice job's leaks are hidden in its pipework, so that can't be changed.
  live stages = Stage.all.filter(it => it != :setup or not job.is_practice())

  fn go_to(next: Stage) {
    @stage = next
    Window.scroll("html", 0, 0)
  }

  <header class="bar">
    <button class="back" on.click={jobs.open(none)}><Icon name={icons.chevron_left}/>"Jobs"</button>
    <h1>{job.title()}</h1>
    <tabs.Tabs
      id="stages"
      aria-label="Stages"
      items={@stages}
      selected={@stage}
      on.select={@stage = value}
    >
      view label(tab) { {tab.label} }
    </tabs.Tabs>
  </header>
  <main class="flow">
    <tabs.Panel id="stages">
      match @stage {
        :setup => <Setup job={job} on.ready={go_to(:hunt)}/>
        // After another tab has saved, there's nothing here that it would be safe to undo.
        :hunt => <Hunt
          key={jobs.outside_changes}
          job={job}
          survey={@survey}
          on.finish={go_to(:report)}
        />
        :report => <ReportScreen job={job} survey={@survey}/>
      }
    </tabs.Panel>
  </main>
}
