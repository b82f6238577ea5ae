// The answer at the top of the page, or the reason why there is none.
import icons { Icon }
import ../build { Obstacle }
import ../document
import ../forecast { Forecast }
import ../plan { Memory, Plan }
import ../units { keep_figures_whole, memory_text }
import ../wording { Finding }
import ./safe_settings { SafeSettings }

pub view Verdict(forecast: Forecast) {
  live advice = wording.recommendation(forecast)
  live chosen = forecast.recommended()
  live standing: Literal = match @chosen {
    some(trial) if trial.cores <= forecast.cores => "met"
    some(_) => "short"
    none if forecast.is_safely_in_time() => "short"
    none => "missed"
  }

  <section class="panel verdict" data-standing={@standing} aria-label="Recommendation">
    <div class="answer" role="status">
      <h2>{@advice.answer}</h2>
      <p>{keep_figures_whole(@advice.reason)}</p>
      if @chosen is some(trial) { <HowToRun forecast={forecast} count={trial.cores}/> }
    </div>
    <SafeSettings forecast={forecast}/>
    <dl class="findings">
      <Fact icon={icons.cpu} question="Cores stop helping" finding={wording.knee(forecast)}/>
      <Fact
        icon={icons.octagon_pause}
        question="The limit is then"
        finding={wording.limit(forecast)}
      />
      <Fact
        icon={icons.trending_up}
        question="The better upgrade"
        finding={wording.better_buy(forecast)}
      />
    </dl>
  </section>
}

// A count alone doesn't keep a real build within memory, so the page says when it wouldn't.
view HowToRun(forecast: Forecast, count: Int) {
  live needed = forecast.unchecked_memory(count)
  live ignoring = if forecast.has_caps() { " ignores caps, and" } else { "" }

  <p class="how-to-run">
    if @needed <= forecast.build.memory {
      "Memory holds no job back, and " <code>"make -j{count}"</code>
      " needs {memory_text(@needed)} at most."
    } else {
      "A plain "
      <code>"make -j{count}"</code>
      "{@ignoring} could need up to {memory_text(@needed)}"
      if forecast.ram.set_aside > 0 {
        ", more than {keep_figures_whole(wording.memory_for_jobs(forecast.ram))}"
      }
      "."
    }
  </p>
}

view Fact(icon: icons.Drawing, question: Str, finding: Finding) {
  <div>
    <dt><Icon name={icon}/>{question}</dt>
    <dd><strong>{finding.answer}</strong></dd>
    <dd class="muted">{keep_figures_whole(finding.reason)}</dd>
  </div>
}

pub view Impossible(plan: Plan, obstacle: Obstacle) {
  <section class="panel verdict" data-standing="missed" role="alert">
    <div class="answer">
      match obstacle {
        :too_large(positions) => {
          largest = positions.map(at => plan.stages[at].memory).max() else plan.memory
          <h2>"Too large to run at all"</h2>
          <ul>
            for at in positions { <li>{wording.too_large(plan.stages[at], plan.ram())}</li> }
          </ul>
          if Memory.of(largest + plan.set_aside) is some(needed) {
            <button class="primary" on.click={document.change(:memory(needed))}>
              "Give the machine {memory_text(needed)}"
            </button>
          }
        }
        :circle(positions) => {
          <h2>"Stages wait in a circle"</h2>
          <p>"{wording.circle(plan.stages, positions)} Remove one of those waits."</p>
        }
      }
    </div>
  </section>
}
