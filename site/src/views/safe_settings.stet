// The count and the caps for a build tool that doesn't hold jobs back for memory.
import icons { Icon }
import ../forecast { Forecast }
import ../units { keep_figures_whole }
import ../wording { jobs_at_once }
import ./offer_button { OfferButton }

pub view SafeSettings(forecast: Forecast) {
  live clash = forecast.clash()
  live new_caps = forecast.suggestions()

  <section class="safe" role="status" aria-label="Safe settings">
    <h3><Icon name={icons.shield_check}/>"Safe settings"</h3>
    <p class="count">
      <strong>{jobs_at_once(forecast.safe_settings().count)}</strong>
      if not forecast.is_safely_in_time() { " " <span class="badge danger">"Late"</span> }
    </p>
    <ul>
      for at, line in wording.suggested_caps(forecast) key at { <li>{line}</li> }
    </ul>
    <p class="muted">{keep_figures_whole(wording.safe_outcome(forecast))}</p>
    if not @clash.is_empty() { <p class="clash">{wording.clash(@clash)}</p> }
    if not @new_caps.is_empty() {
      <OfferButton offer={:suggested_caps} class="primary small">
        if @new_caps.size == 1 { "Put this cap in the plan" } else { "Put these caps in the plan" }
      </OfferButton>
    }
  </section>
}
