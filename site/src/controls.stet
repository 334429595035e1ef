// The controls that the calendar and the chart share.
import icons { Icon }

// `unit` names what the arrows move by, such as "month".
pub view Stepper(unit: Str, on.step: Int, on.today) {
  <div class="row stepper">
    <button class="ghost icon" aria-label="Previous {unit}" on.click={on.step(-1)}>
      <Icon name={icons.chevron_left}/>
    </button>
    <button class="ghost" on.click={on.today()}>"Today"</button>
    <button class="ghost icon" aria-label="Next {unit}" on.click={on.step(1)}>
      <Icon name={icons.chevron_right}/>
    </button>
  </div>
}

pub view WaitingSwitch(edit is_on: Bool) {
  <label>
    <input type="checkbox" role="switch" checked={edit @is_on}/>"Count waiting discounts"
  </label>
}

pub view PastDayNote() {
  <p class="muted">
    "This day has passed. It's figured with today's regular prices and store terms."
  </p>
}
