// Every discount in one list. For a manager, the top of it is the queue of proposals to decide on.
import icons { Icon }
import ../../src/planner { Overview }
import ./all_discounts { AllDiscounts }
import ./layout { Shell }

view DiscountsScreen() at "/discounts" in Shell {
  live overview = await Server.planner.overview()

  <title>"Discounts"</title>
  <header>
    <hgroup><h1>"Discounts"</h1><p>{waiting_sentence(@overview)}</p></hgroup>
    if not @overview.is_manager {
      <a class="button primary" href="/discounts/new">
        <Icon name={icons.tag}/>"Propose a discount"
      </a>
    }
  </header>
  <AllDiscounts overview={@overview}/>
}

pub fn waiting_count(overview: Overview) -> Int {
  overview.discounts.count(discount => discount.stage(overview.today) is :waiting)
}

fn waiting_sentence(overview: Overview) -> Text {
  decider = if overview.is_manager { "a decision" } else { "your manager" }
  match waiting_count(overview) {
    0 => "Nothing is waiting for {decider}."
    1 => "One proposal is waiting for {decider}."
    else => "{waiting_count(overview)} proposals are waiting for {decider}."
  }
}
