import ../samples { Sketch, Small, forecast_of, sketched_with_caps }

test "a safe time that another order would miss is only given for the page's own" (
  sketches: List<Sketch>,
  cores: Small,
  spare: Small,
) {
  forecast = forecast_of(sketched_with_caps(sketches), cores, 4 + spare, 0)
  settings = forecast.safe_settings()
  stages = forecast.sweep.build.with_caps(settings.caps.of_stages).stages
  if times_in_other_orders(stages, settings.count, 1000).all(it => it <= settings.finish) { return }
  for sentence in safe_outcome(forecast).split_text(". ") {
    if sentence.contains(time_text(settings.finish)) {
      expect sentence.contains("this page's own order") and not sentence.contains("whatever order")
    }
  }
}
