// An open job, with a tab for each stage of it.
import icons { Icon }
import widgets/tabs
import ../jobs
import ../rules/job { Job }
import ./setup { Setup }

table Stage | label: Str {
  setup     | "Pipework"
}

pub view JobScreen(job: Job) {
  var stage = Stage.setup

  <header class="bar">
    <button class="back" on.click={jobs.open(none)}><Icon name={icons.chevron_left}/>"Jobs"</button>
    <h1>{job.title()}</h1>
    <tabs.Tabs
      id="stages"
      aria-label="Stages"
      items={Stage.all}
      selected={@stage}
      on.select={@stage = value}
    >
      view label(tab) { {tab.label} }
    </tabs.Tabs>
  </header>
  <main class="flow">
    <tabs.Panel id="stages">
      match @stage {
        :setup => <Setup job={job}/>
      }
    </tabs.Panel>
  </main>
}
