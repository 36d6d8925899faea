// How long to keep trying an order. A small one depends most on luck, and is the cheapest to try
// again. An order's `fullness` is its trunks' squared spacings over the open ground.
import ./allotment { easy_fullness }

// README.md promises that an order is planted if it's a third full, with the default patch size.
// This is a little over a third, since the open ground is only estimated.
const promised_fullness = 0.35

// Only narrow ground holds this much.
const hopeless_fullness = 0.7

// However large an order is, it gets this many tries.
const tries_if_promised = 16
const tries_if_easy = 3
const tries_if_hard = 1

// Work is counted in trunks placed. These allow some 60 tries for a small order, in about a second.
const work_per_try = 2000
const work_per_short_species = 400
const last_pass_work = 150_000
const early_pass_work = last_pass_work / 4

// What a pass has left. It goes on until it has had both the tries and the work.
pub type Effort { tries: Int, work: Int }

// Another pass follows, so this one is kept short, and a large order skips it if it's hopeless.
pub fn for_early_pass(fullness: F64, total: Int) -> Effort {
  Effort {
    tries: if fullness < hopeless_fullness { usual_tries(fullness) } else { 0 },
    work: early_pass_work - total,
  }
}

pub fn for_last_pass(fullness: F64, has_default_patches: Bool) -> Effort {
  is_promised = fullness <= promised_fullness and has_default_patches
  Effort {
    tries: if is_promised { tries_if_promised } else { usual_tries(fullness) },
    work: last_pass_work,
  }
}

fn usual_tries(fullness: F64) -> Int {
  if fullness <= easy_fullness { tries_if_easy } else { tries_if_hard }
}

pub fn Effort.is_spent(self) -> Bool { @tries <= 0 and @work <= 0 }

// Counts a try that fell short.
pub fn Effort.spend(edit self, wanted: [Int], placed: [Int]) {
  @tries -= 1
  @work -= work_per_try + placed.sum()
  for row, number in wanted {
    if placed[row] < number { @work -= work_per_short_species }
  }
}
