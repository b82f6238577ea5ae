// The answer at the top of the page, or the reason why there is none.
import icons { Icon }
import ../build { Obstacle }
import ../forecast { Forecast }
import ../offer { enough_memory }
import ../plan { Plan }
import ../units { keep_figures_whole, memory_text }
import ../wording { Finding }
import ./offer_button { OfferButton }
import ./safe_settings { SafeSettings }

pub view Verdict(forecast: Forecast) {
  live advice = wording.recommendation(forecast)
  live chosen = forecast.recommended()
  live standing: Literal = match @chosen {
    some(trial) if trial.cores <= forecast.cores => "met"
    some(_) => "short"
    none if forecast.is_safely_in_time() => "short"
    none => "missed"
  }

  <section class="panel verdict" data-standing={@standing} aria-label="Recommendation">
    <div class="answer" role="status">
      <h2>{@advice.answer}</h2>
      <p>{keep_figures_whole(@advice.reason)}</p>
      if @chosen is some(trial) { <HowToRun forecast={forecast} count={trial.cores}/> }
    </div>
    <SafeSettings forecast={forecast}/>
    <dl class="findings">
      <Question icon={icons.cpu} text="Cores stop helping">
        <Fact finding={wording.knee(forecast)}/>
      </Question>
      <Question icon={icons.octagon_pause} text="The limit is then">
        <Fact finding={wording.limit(forecast)}/>
      </Question>
      <Question icon={icons.trending_up} text="The better upgrade">
        <BetterBuy forecast={forecast}/>
      </Question>
    </dl>
  </section>
}

// A count alone doesn't keep a real build within memory, so the page says when it wouldn't.
view HowToRun(forecast: Forecast, count: Int) {
  live needed = forecast.unchecked_memory(count)
  live ignoring = if forecast.has_caps() { " ignores caps, and" } else { "" }

  <p class="how-to-run">
    if @needed <= forecast.sweep.build.memory {
      "Memory holds no job back, and " <code>"make -j{count}"</code>
      " needs {memory_text(@needed)} at most."
    } else {
      "A plain "
      <code>"make -j{count}"</code>
      "{@ignoring} could need up to {memory_text(@needed)}"
      if forecast.sweep.ram.has_set_aside() {
        ", more than {keep_figures_whole(wording.memory_for_jobs(forecast.sweep.ram, :the_amount))}"
      }
      "."
    }
  </p>
}

// Caps that were only taken for want of memory would hide what more of it saves.
view BetterBuy(forecast: Forecast) {
  live kept = wording.better_buy(forecast)
  live emptied = wording.better_buy(forecast, capping: :emptied)

  <Fact proviso={if forecast.has_caps() { "With your caps kept" } else { none }} finding={@kept}/>
  if @emptied != @kept { <Fact proviso="With no caps" finding={@emptied}/> }
}

view Question(icon: icons.Drawing, text: Str, children: view()) {
  <div>
    <dt><Icon name={icon}/>{text}</dt>
    children()
  </div>
}

view Fact(proviso: Str? = none, finding: Finding) {
  <dd>
    if proviso is some(words) { <span class="proviso">"{words}: "</span> }
    <strong>{finding.answer}</strong>
  </dd>
  <dd class="muted">{keep_figures_whole(finding.reason)}</dd>
}

pub view Impossible(plan: Plan, obstacle: Obstacle) {
  <section class="panel verdict" data-standing="missed" role="alert">
    <div class="answer">
      match obstacle {
        :too_large(positions) => {
          <h2>"Too large to run at all"</h2>
          <ul>
            for at in positions { <li>{wording.too_large(plan.stages[at], plan.ram())}</li> }
          </ul>
          if enough_memory(plan) is some(needed) {
            <OfferButton offer={:enough_memory} class="primary">
              "Give the machine {memory_text(needed)}"
            </OfferButton>
          }
        }
        :circle(positions) => {
          <h2>"Stages wait in a circle"</h2>
          <p>"{wording.circle(plan.stages, positions)} Remove one of those waits."</p>
        }
      }
    </div>
  </section>
}
