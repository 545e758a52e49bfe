// The state of the interface, and what the lead can do to it. It knows nothing about keys or files.
import ./plan { Plan }
import ./review { Review }

// The state is copied for every key, so its large parts are Frozen.
pub type App {
  pub readonly plan: Frozen<Plan>,
  pub readonly reviews: Frozen<List<Review>>,
  // A row of the plan, or 0 if it's empty.
  pub selected: Size = 0,
}

pub fn App.new(take plan: Plan) -> App {
  App { reviews: Frozen.of(review.all(plan)), plan: Frozen.of(plan) }
}

pub fn App.has_items(self) -> Bool { not @plan.rows.is_empty() }

// Returns the review of the generator that powers this row.
pub fn App.review_at(self, at: Size) -> read Review? {
  generator = try @plan.generator_of(at)
  @reviews.value.first_where(reviewed => reviewed.generator() == generator)
}
