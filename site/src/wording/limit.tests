import ../samples { Row, forecast_for }

test "the limit is named with its figures" {
  expect limit(two_stages(cores: 4, gb: 64, deadline: 60)) == Finding {
    answer: "A chain of stages",
    reason: "A → B takes at least 15 min on any machine.",
  }

  expect limit(two_stages(cores: 4, gb: 12, deadline: 60)) == Finding {
    answer: "Memory and a chain",
    reason: "With cores to spare, 12 GB holds the rebuild to 25 min. A → B takes 15 min.",
  }

  expect limit(two_stages(cores: 4, gb: 8, deadline: 60)) == Finding {
    answer: "Memory",
    reason: "With cores to spare, 8 GB holds the rebuild to 35 min. Its longest chain takes only "
      + "15 min.",
  }
}

test "one stage by itself isn't called a chain" {
  rows = [Row { name: "A", jobs: 3, minutes: 10, gb: 0 }]
  expect limit(forecast_for(rows, cores: 4, gb: 1, deadline: 1)) == Finding {
    answer: "The length of a job",
    reason: "One job of “A” takes 10 min on any machine.",
  }
}

test "a cap is named as the limit, by itself or with memory" {
  expect limit(capped_links(cap: 2, gb: 64, deadline: 30)) == Finding {
    answer: "The cap on “A”",
    reason: "A takes at least 30 min, with the cap on “A”. Without caps the longest chain takes 10 min.",
  }

  expect limit(capped_links(cap: 3, gb: 20, deadline: 30)) == Finding {
    answer: "Memory and the cap on “A”",
    reason: "With cores to spare, 20 GB holds the rebuild to 30 min. A takes 20 min, with the cap on “A”.",
  }

  expect limit(capped_links(cap: 3, gb: 10, deadline: 30)).answer == "Memory"
  expect limit(capped_links(cap: 3, gb: 10, deadline: 30)).reason
    .ends_with("takes only 20 min, with the cap on “A”.")
}

test "only the caps that lengthen the longest chain are named" {
  rows = [
    Row { name: "A", jobs: 4, minutes: 1, gb: 0, cap: 2 },
    Row { name: "B", jobs: 2, minutes: 1, gb: 0, waits_for: ["A"], cap: 2 },
    Row { name: "C", jobs: 5, minutes: 1, gb: 0, waits_for: ["B"], cap: 2 },
    Row { name: "D", jobs: 3, minutes: 1, gb: 0, cap: 2 },
  ]
  expect limit(forecast_for(rows, cores: 8, gb: 1, deadline: 1)).answer == "The caps on “A” and “C”"
  tied = [
    Row { name: "A", jobs: 3, minutes: 1, gb: 0, cap: 1 },
    Row { name: "B", jobs: 1, minutes: 3, gb: 0 },
  ]
  expect limit(forecast_for(tied, cores: 8, gb: 1, deadline: 1)).reason
    == "One job of “B” takes 3 min on any machine."
  slight = [
    Row { name: "A", jobs: 2, minutes: 1, gb: 0, cap: 1 },
    Row { name: "B", jobs: 1, minutes: 19, gb: 0, waits_for: ["A"] },
  ]
  expect limit(forecast_for(slight, cores: 8, gb: 1, deadline: 1)) == Finding {
    answer: "A chain of stages",
    reason: "A → B takes at least 21 min on any machine, with the cap on “A”.",
  }
}
