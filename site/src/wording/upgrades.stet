// The words for the better upgrade, and for what each one saves.
part of wording

// The better upgrade, and which caps it's for if the plan has any.
pub data Advice { heading: Text?, finding: Finding }

// Caps that were only taken for want of memory would hide what more of it saves. So the advice with
// no caps is given too, unless it reads the same.
pub fn upgrade_advice(forecast: Forecast) -> List<Advice> {
  kept = better_buy(forecast)
  if not forecast.has_caps() { return [Advice { heading: none, finding: kept }] }
  var advice: List<Advice> = [Advice { heading: "With your caps kept", finding: kept }]
  emptied = better_buy(forecast, capping: :emptied)
  if emptied != kept {
    advice.push(Advice { heading: "With no caps", finding: emptied })
  }

  advice
}

fn better_buy(forecast: Forecast, capping: Capping = :kept) -> Finding {
  (cores, memory) =
    (effect(forecast, :cores, capping: capping), effect(forecast, :memory, capping: capping))
  compared = "Twice the cores {cores}, and twice the memory {memory}."
  is_slight =
    forecast.is_slight(:cores, capping: capping) and forecast.is_slight(:memory, capping: capping)
  barely = if is_slight { ", but barely" } else { "" }
  match forecast.better_buy(capping: capping) {
    :cores => Finding { answer: "More cores{barely}", reason: compared }
    :memory => Finding { answer: "More memory{barely}", reason: compared }
    :either => Finding { answer: "Either one{barely}", reason: "Doubling cores or memory {cores}." }
    :neither => Finding {
      answer: "Neither",
      reason: "Doubling cores, memory or both saves nothing.",
    }
    :only_both => Finding {
      answer: "Only both together",
      reason: "Neither helps alone, but doubling both {effect(forecast, :both, capping: capping)}.",
    }
  }
}

// More memory can cost time, by letting a job start that then gets in a more urgent one's way.
pub fn effect(forecast: Forecast, upgrade: Upgrade, capping: Capping = :kept) -> Text {
  saving = forecast.saving(upgrade, capping: capping)
  if saving == 0 { return "saves nothing" }
  if saving > 0 { "saves {time_text(saving)}" } else { "costs {time_text(-saving)}" }
}
