// Shares out one day's capacity, a truckload at a time.
import ./accounts { Account, Loads, Priority }

// The most truckloads that the mill, and each harvesting group, can handle in the day.
pub data Capacity { mill: Loads, groups: List<Loads> }

// One grower's call on the day's capacity, for the first `ready` loads of their queue.
pub data Request { group: Size, account: Account, ready: Loads } where ready <= account.left()

// A load's place in the day's order. The fields are compared in turn, and the lowest goes first.
data Turn { is_standing: Bool, priority: Int, progress: Int, grower: Size }

Turn is Ordered

// Two different fractions of crops differ by at least one part in this many, so rounding to it
// never makes them equal.
const progress_scale = 1_000_000_000_000_000_000

// Returns each request's loads. Every load goes to whoever's turn is next, among the growers whose
// group still has room.
pub fn allot(requests: [Request], capacity: Capacity) -> List<Loads> {
  require every request in requests { request.group < capacity.groups.size }

  var allotted = List<Loads>.filled(requests.size, 0)
  var mill_room = capacity.mill, group_room = copy capacity.groups
  var waiting = Heap<Turn>()
  for grower, request in requests {
    if request.ready > 0 { waiting.push(turn(request.account, grower, 0), is_earlier) }
  }

  while mill_room > 0 {
    next = waiting.pop(is_earlier) else break
    grower = next.grower
    request = requests[grower]
    if group_room[request.group] == 0 { continue }

    mill_room -= 1
    group_room[request.group] -= 1
    allotted[grower] += 1
    if allotted[grower] < request.ready {
      waiting.push(turn(request.account, grower, allotted[grower]), is_earlier)
    }
  }

  allotted
}

fn is_earlier(a: Turn, b: Turn) -> Bool { a < b }

// The turn of the load that has `ahead` others before it in the grower's queue.
fn turn(account: Account, grower: Size, ahead: Loads) -> Turn {
  require ahead < account.left()

  Turn {
    is_standing: ahead >= account.cut,
    priority: Int(account.priority(ahead)),
    progress: progress(account, ahead),
    grower,
  }
}

// How far through the crop the middle of that load is. Measuring at the middle favors neither large
// growers nor small ones (it's the Sainte-Laguë method).
//
// Loads that were missed by choice count as progress until they come up again. Otherwise skipping a
// poor week would put a grower behind, and so earn extra turns in a sweet one.
fn progress(account: Account, ahead: Loads) -> Int {
  require ahead < account.left()

  skipped = if account.priority(ahead) is :choice { 0 } else { account.owed.choice }
  half_loads = 2 * (account.delivered + skipped + ahead) + 1
  half_loads.mul_div(progress_scale, account.estimate, :floor)
    else panic("a load is within its crop")
}
