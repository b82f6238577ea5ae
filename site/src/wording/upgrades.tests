import ../samples { Row, forecast_for }

test "the better buy is named with what each would save" {
  expect better_buy(two_stages(cores: 3, gb: 64, deadline: 60)) == Finding {
    answer: "More cores",
    reason: "Twice the cores saves 20 min, and twice the memory saves nothing.",
  }

  expect better_buy(two_stages(cores: 4, gb: 6, deadline: 60)) == Finding {
    answer: "More memory",
    reason: "Twice the cores saves nothing, and twice the memory saves 10 min.",
  }

  expect better_buy(two_stages(cores: 3, gb: 6, deadline: 60)) == Finding {
    answer: "Only both together",
    reason: "Neither helps alone, but doubling both saves 20 min.",
  }

  expect better_buy(two_stages(cores: 12, gb: 24, deadline: 60)).answer == "Neither"
  long_link = [
    Row { name: "A", jobs: 2, minutes: 1, gb: 0 },
    Row { name: "B", jobs: 1, minutes: 19, gb: 0, waits_for: ["A"] },
  ]
  expect better_buy(forecast_for(long_link, cores: 1, gb: 1, deadline: 1)).answer
    == "More cores, but barely"
}

test "two upgrades that save the same are both offered" {
  rows = [
    Row { name: "A", jobs: 4, minutes: 10, gb: 0 },
    Row { name: "B", jobs: 2, minutes: 10, gb: 4, waits_for: ["A"] },
  ]
  expect better_buy(forecast_for(rows, cores: 2, gb: 4, deadline: 1))
    == Finding { answer: "Either one", reason: "Doubling cores or memory saves 10 min." }
}

test "memory that makes a build slower is said to cost time" {
  // With room for both of A's jobs, they take both cores, and B and C are left to the end.
  rows = [
    Row { name: "A", jobs: 2, minutes: 2, gb: 2 },
    Row { name: "B", jobs: 3, minutes: 1, gb: 1 },
    Row { name: "C", jobs: 1, minutes: 1, gb: 1, waits_for: ["B"] },
  ]
  forecast = forecast_for(rows, cores: 2, gb: 3, deadline: 1)
  expect effect(forecast, :memory) == "costs 1 min"
  expect better_buy(forecast).answer == "Only both together"
}
