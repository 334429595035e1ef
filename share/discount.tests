import ./days { march }

fn tenth_to_twelfth(status: Status) -> Discount {
  terms = Terms { price: 0.99, stores: ["river"], first_day: march(10), last_day: march(12) }
  Discount { id: "1", book_id: "duke", terms, status, revision: 1 }
}

fn stages(status: Status) -> List<Stage> {
  [9, 10, 11, 12, 13].map(day => tenth_to_twelfth(status).stage(march(day)))
}

test "an approved discount runs on its first and last days, and on none outside them" {
  expect stages(:approved) == [:scheduled, :running, :running, :running, :finished]
  expect stages(:cut_short(march(11))) == [:scheduled, :running, :running, :finished, :finished]
}

test "a proposal waits through its first day, and is then missed" {
  expect stages(:waiting) == [:waiting, :waiting, :missed, :missed, :missed]
}

fn allowed_at(action: Action) -> List<Stage> {
  Stage.all.filter(stage => refusal(action, stage) is none)
}

test "each action is allowed at just these stages" {
  expect allowed_at(:approve) == [:waiting]
  expect allowed_at(:decline) == [:waiting, :scheduled, :missed]
  expect allowed_at(:revise) == [:waiting, :scheduled, :missed, :declined, :withdrawn]
  expect allowed_at(:withdraw) == [:waiting, :scheduled, :missed, :declined]
  expect allowed_at(:end_early) == [:running]
}
