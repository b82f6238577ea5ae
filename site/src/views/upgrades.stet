// The machine beside three larger ones.
import ../axis { percent }
import ../forecast { Forecast, Upgrade }
import ../offer { change_to }
import ../units { memory_text, time_text }
import ../wording
import ./offer_button { OfferButton }

pub view Upgrades(forecast: Forecast) {
  live slowest = Upgrade.all.map(upgrade => forecast.finish_with(upgrade)).max() else 1

  <section class="panel" id="upgrades">
    <header>
      <hgroup>
        <h2>"More cores or more memory?"</h2>
        <p>
          "Each machine's best time if jobs are held back for memory, and its quickest with safe settings. "
          "Both are for this page's own order of jobs."
        </p>
        if forecast.sweep.ram.has_set_aside() {
          <p>
            "On each of them, {memory_text(forecast.sweep.ram.set_aside)} of the memory is set aside."
          </p>
        }
        if forecast.has_caps() {
          <p class="kept">"Your caps are kept on all four machines."</p>
        }
      </hgroup>
    </header>
    <ul>
      for upgrade in Upgrade.all {
        <MachineRow forecast={forecast} upgrade={upgrade} slowest={@slowest}/>
      }
    </ul>
  </section>
}

view MachineRow(forecast: Forecast, upgrade: Upgrade, slowest: Int) {
  live machine = forecast.machine(upgrade)
  live finish = forecast.finish_with(upgrade)
  live safe_finish = forecast.quickest_safe(upgrade).finish
  live size = "{@machine.cores.with_noun("core", "cores")}, {memory_text(@machine.ram.whole)}"

  <li data-upgrade={upgrade}>
    <div class="name"><b>{upgrade.label}</b><small class="muted">{@size}</small></div>
    <div class="track"><div class="bar" style.width="{percent(@finish, slowest)}%"></div></div>
    <div class="time">
      <b>{time_text(@finish)}</b>
      if upgrade != :as_it_is {
        <small class="muted">{wording.effect(forecast, upgrade)}</small>
      }
      if @finish > forecast.deadline {
        <small class="danger">
          "misses the deadline{wording.unless_capped(forecast, :misses_the_deadline(upgrade))}"
        </small>
      }
    </div>
    <div class="safe-time">
      <b>{time_text(@safe_finish)}</b>
      <small class="muted">"with safe settings"</small>
      if @safe_finish > forecast.deadline { <small class="danger">"misses the deadline"</small> }
    </div>
    if upgrade != :as_it_is and change_to(@machine) is not none {
      <OfferButton offer={:machine(upgrade)} class="small" aria-label="Try it: {@size}">
        "Try it"
      </OfferButton>
    }
  </li>
}
