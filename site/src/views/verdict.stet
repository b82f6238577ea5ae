// The answer at the top of the page, or the reason why there is none.
import icons { Icon }
import ../build { Obstacle }
import ../forecast { Forecast }
import ../offer { enough_memory }
import ../plan { Plan }
import ../units { keep_figures_whole, memory_text }
import ../wording { AboutACommand, Finding }
import ./offer_button { OfferButton }
import ./safe_settings { SafeSettings }

pub view Verdict(forecast: Forecast) {
  live advice = wording.recommendation(forecast)

  <section class="panel verdict" data-standing={forecast.standing()} aria-label="Recommendation">
    <div class="answer" role="status">
      <h2>{@advice.answer}</h2>
      <p>{keep_figures_whole(@advice.reason)}</p>
      if forecast.recommended() is some(chosen) {
        <HowToRun sentence={wording.plain_make(forecast, chosen.cores)}/>
      }
    </div>
    <SafeSettings forecast={forecast}/>
    <dl class="findings">
      <Question icon={icons.cpu} text="Cores stop helping">
        <Fact finding={wording.knee(forecast)}/>
      </Question>
      <Question icon={icons.octagon_pause} text="The limit is then">
        <Fact finding={wording.limit(forecast)}/>
      </Question>
      <Question icon={icons.trending_up} text="The better upgrade">
        for at, upgrade in wording.upgrade_advice(forecast) key at {
          <Fact heading={upgrade.heading} finding={upgrade.finding}/>
        }
      </Question>
    </dl>
  </section>
}

view HowToRun(sentence: AboutACommand) {
  <p class="how-to-run">"{sentence.before} " <code>{sentence.command}</code> " {sentence.after}"</p>
}

view Question(icon: icons.Drawing, text: Str, children: view()) {
  <div>
    <dt><Icon name={icon}/>{text}</dt>
    children()
  </div>
}

view Fact(heading: Text? = none, finding: Finding) {
  <dd>
    if heading is some(words) { <span class="proviso">"{words}: "</span> }
    <strong>{finding.answer}</strong>
  </dd>
  <dd class="muted">{keep_figures_whole(finding.reason)}</dd>
}

pub view Impossible(plan: Plan, obstacle: Obstacle) {
  <section class="panel verdict" data-standing="missed" role="alert">
    <div class="answer">
      match obstacle {
        :too_large(positions) => {
          <h2>"Too large to run at all"</h2>
          <ul>
            for at in positions { <li>{wording.too_large(plan.stages[at], plan.ram())}</li> }
          </ul>
          if enough_memory(plan) is some(needed) {
            <OfferButton offer={:enough_memory} class="primary">
              "Give the machine {memory_text(needed)}"
            </OfferButton>
          }
        }
        :circle(positions) => {
          <h2>"Stages wait in a circle"</h2>
          <p>"{wording.circle(plan.stages, positions)} Remove one of those waits."</p>
        }
      }
    </div>
  </section>
}
