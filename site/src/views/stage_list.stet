// The editor for a build's stages.
import icons { Icon }
import text_search
import widgets/combobox { MultiSelect, Option }
import widgets/toasts
import ../editor
import ../plan { JobCount, Plan, Stage, StageChange, max_stages }
import ../quantity { Quantity }
import ../wording { memory_for_jobs }
import ./number_field { NumberField }

pub view StageList(plan: Plan) {
  live jobs = plan.stages.sum(stage => Int(stage.jobs))

  <section class="panel stages" tabindex="-1">
    <header>
      <h2>"Stages"</h2>
      <p class="muted">"{@jobs.with_commas()} {if @jobs == 1 { "job" } else { "jobs" }} in all"</p>
    </header>
    for stage in plan.stages { <StageCard plan={plan} stage={stage}/> }
    <p class="more" aria-hidden="true"><Icon name={icons.chevrons_down}/>"Scroll for more"</p>
    <footer>
      <button disabled={plan.stages.size >= max_stages} on.click={add_stage()}>
        if plan.stages.size < max_stages {
          <Icon name={icons.plus}/>"Add a stage"
        } else {
          "A plan can have {max_stages} stages"
        }
      </button>
    </footer>
  </section>
}

fn add_stage() {
  editor.change(:add_stage)
  if editor.plan.stages.last() is some(added) { Window.focus("stage-name-{added.id}") }
}

view StageCard(plan: Plan, stage: Stage) {
  live is_too_large = stage.memory > plan.ram().for_jobs()

  fn change(part: StageChange) { editor.change(:stage(stage.id, part)) }

  fn rename(typed: Str) {
    name = plan.read_name(stage.id, typed) catch refusal {
      return toasts.show(wording.refused_name(refusal), kind: :error)
    }

    change(:name(name))
  }

  <div class="stage" role="group" aria-label={stage.name} data-stage={stage.id}>
    <div class="title">
      <i class="swatch" data-stage={stage.id}></i>
      <input
        id="stage-name-{stage.id}"
        aria-label="Name of {stage.name}"
        autocomplete="off"
        value={Text(stage.name)}
        on.change={rename(value)}
      />
      // On a line of its own, this would move the controls below it in the middle of a press.
      if @is_too_large {
        <span
          class="badge danger"
          data-tip="One job needs more memory than {memory_for_jobs(plan.ram(), :what_the_machine_has)}."
        >
          "Too large"
        </span>
      }
      <button
        class="icon ghost small"
        aria-label="Remove {stage.name}"
        on.click={editor.change(:remove_stage(stage.id))}
      >
        <Icon name={icons.trash_2}/>
      </button>
    </div>
    <div class="figures">
      <Figure
        caption="Jobs"
        stage={stage}
        quantity={:jobs}
        number={stage.jobs}
        on.change={change(:jobs(value))}
      />
      <Figure
        caption="Minutes each"
        stage={stage}
        quantity={:time}
        number={stage.time}
        on.change={change(:time(value))}
      />
      <Figure
        caption="GB each"
        stage={stage}
        quantity={:memory}
        number={stage.memory}
        is_wrong={@is_too_large}
        on.change={change(:memory(value))}
      />
      <label>
        "Cap"
        <NumberField
          label="Cap for {stage.name}"
          quantity={:cap}
          number={stage.cap.map(cap => Int(cap))}
          placeholder="None"
          data-tip="The most of its jobs that run at once"
          on.change={change(:cap(JobCount(value)))}
          on.empty={change(:cap(none))}
        />
      </label>
    </div>
    if plan.stages.size > 1 or not stage.waits_for.is_empty() {
      <WaitsField stages={plan.stages} stage={stage} on.change={change(:waits(value))}/>
    }
  </div>
}

view Figure(
  caption: Str,
  stage: Stage,
  quantity: Quantity,
  number: Int,
  is_wrong: Bool = false,
  on.change: Int,
) {
  <label>
    {caption}
    <NumberField
      label="{caption} for {stage.name}"
      quantity={quantity}
      number={number}
      aria-invalid={is_wrong}
      on.change={on.change(value)}
    />
  </label>
}

view WaitsField(stages: [Stage], stage: Stage, on.change: List<Int>) {
  var search = ""
  live others = stages.filter(it => it.id != stage.id and text_search.contains(it.name, @search))

  <div class="waits">
    <span>"Waits for"</span>
    <MultiSelect
      aria-label="What {stage.name} waits for"
      placeholder={if stage.waits_for.is_empty() { "Nothing" } else { "" }}
      chosen={stage.distinct_waits().map(at => option_for(stages[at]))}
      options={@others.map(option_for)}
      no_options="There's no other stage to pick."
      on.search={@search = value}
      on.change={on.change(value.filter_map(option => option.value.to_int()))}
    />
  </div>
}

fn option_for(stage: Stage) -> Option { Option { value: "{stage.id}", label: stage.name } }
