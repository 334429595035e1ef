// An author and two managers act on one discount at the same time.
import sim
import tasks
import server/scenarios
import ./helpers/accounts { invited }
import ./helpers/shop { open_shop, Shop }
import ./main { play }
import ./model { begin, is_saved, Model, Request, send, Step }

with scenarios

// Whether the requests, taken one at a time in some order, give these answers and what's now saved.
fn has_an_order(shop: Shop, model: Model, answered: [(Request, Bool)]) -> Bool {
  if answered.is_empty() { return is_saved(shop, model) }
  for at, (request, was_allowed) in answered {
    var next = copy model
    if next.apply(request) != was_allowed { continue }
    if has_an_order(shop, next, answered[..at] + answered[at + 1..]) { return true }
  }

  false
}

// Each of the three waits up to 3 ms before sending, so that their calls overlap in every way.
type Delay = Int where 0 <= it <= 3
data Race { is_approved: Bool, steps: [(Step, Delay); 3] }

test "whatever is sent at once is answered and saved as if it came in turn" (races: [Race; 8]) {
  play(() => {
    var shop = open_shop()
    managers = [copy shop.manager, invited("max", :manager).0]
    for race in races {
      var saw = begin(edit shop, 1)
      if race.is_approved {
        approval = Request { step: :approve, saw }
        expect send(shop, shop.manager, approval) and saw.apply(approval)
      }

      answered = tasks.map_index(3, who => {
        (step, delay) = race.steps[who]
        sim.sleep(1ms * delay)
        request = Request { step, saw }
        (request, send(shop, managers[who % 2], request))
      })

      expect has_an_order(shop, saw, answered)
    }
  })
}
