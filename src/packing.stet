// The last resort for required characters that didn't all find a place when they chose in turn.
//
// Chains of three or more symbols can share their first two, so one pair may hold many characters.
// But each symbol in them needs a stroke, which could have held something else. This searches for
// the strokes and pairs that are worth spending on such chains.
import ./draft { Draft }
import ./keymap { Chain, Symbol }
import ./places
import ./priority

// The search can take exponential time, so it gives up after looking at this many chains.
const max_steps = 2_000_000

pub data GaveUp {}

type Cost = stroke(Symbol) | pair(Symbol, Symbol)

// One of the source's long chains, and the free places that it would take to bring it back.
data Route { character: Char, chain: Chain, costs: Set<Cost> }

type Search {
  routes: List<Route>,
  needy: Set<Char>,  // The required characters that have no sequence that fits.
  free_strokes: Int,
  missing_dead_keys: Int,
  pairs_per_dead_key: Int,  // It's the number of symbols, once every stroke has one.
  free_pairs: Int,          // Those that the dead keys that fit will have by then.
  steps_left: Int,
  paid: Set<Cost> = Set(),
  declined: Set<Cost> = Set(),
}

fn count_dead_keys(symbols: [Symbol]) -> Int { symbols.count(symbol => symbol is :dead(_)) }

fn costs_of(draft: Draft, chain: Chain) -> Set<Cost> {
  var costs = Set<Cost>()
  for symbol in chain {
    if not draft.reduced.has_symbol(symbol) { costs.add(:stroke(symbol)) }
  }

  // The pair costs nothing if a chain that fits already begins with it.
  if draft.can_add_chain(chain[..2]) { costs.add(:pair(chain[0], chain[1])) }
  costs
}

fn Search.new(draft: Draft, required: [Char], steps_left: Int) -> Search {
  var routes = List<Route>(), needy = Set<Char>()
  for homeless in priority.queue(draft, required) {
    if homeless.tier != :listed { continue }
    needy.add(homeless.character)
    for chain in homeless.chains {
      if chain.size == 2 or not draft.can_add_chain(chain) { continue }
      routes.push(Route { character: homeless.character, chain, costs: costs_of(draft, chain) })
    }
  }

  symbols = draft.reduced.symbols()
  dead_keys = count_dead_keys(symbols)
  usable_dead_keys = if draft.target.has_dead_keys() {
    count_dead_keys(draft.source.symbols())
  } else {
    0
  }

  free_strokes = draft.free_strokes.size
  Search {
    routes,
    needy,
    free_strokes,
    missing_dead_keys: usable_dead_keys - dead_keys,
    pairs_per_dead_key: symbols.size + free_strokes,
    free_pairs: places.count_free(draft) - free_strokes + dead_keys * free_strokes,
    steps_left,
  }
}

fn count_strokes(costs: Set<Cost>) -> Int { costs.count(cost => cost is :stroke(_)) }

// Counts the places that are left for single characters, if dead keys get the other strokes first.
fn Search.room(self) -> Int {
  paid_strokes = count_strokes(@paid)
  paid_dead_keys = @paid.count(cost => cost is :stroke(:dead(_)))
  strokes = @free_strokes - paid_strokes
  more_dead_keys = min(strokes, @missing_dead_keys - paid_dead_keys)
  pairs = @free_pairs + (paid_dead_keys + more_dead_keys) * @pairs_per_dead_key
  (strokes - more_dead_keys) + pairs - (@paid.size - paid_strokes)
}

fn Search.has_stroke(self, character: Char) -> Bool { @paid.has(:stroke(:character(character))) }

// Picks a chain that's paid for, for each character that has one and wasn't given a stroke.
fn Search.open_chains(self) -> Map<Char, Chain> {
  var chains = Map<Char, Chain>()
  for route in @routes {
    if chains.has(route.character) or @has_stroke(route.character) { continue }
    if @paid.has_all(route.costs) { chains[route.character] = route.chain }
  }

  chains
}

// Picks a cost to decide on next, or none if the undecided ones can't save `shortfall` places.
fn Search.next_cost(self, waiting: Set<Char>, shortfall: Int) -> Cost? {
  strokes_left = @free_strokes - count_strokes(@paid)
  var route_count = 0, characters = Set<Char>(), unpaid = Set<Cost>()
  for route in @routes {
    if not waiting.has(route.character) or @declined.has_any(route.costs) { continue }
    costs = route.costs.difference(@paid)
    if count_strokes(costs) > strokes_left { continue }
    route_count += 1
    characters.add(route.character)
    unpaid.add_all(costs)
  }

  // A chain saves at most one place, and the first to use a pair saves none.
  unpaid_pairs = unpaid.size - count_strokes(unpaid)
  if min(characters.size, route_count - unpaid_pairs) < shortfall { return none }
  unpaid.keys()[0]
}

// Tries paying and then declining each undecided cost. If nothing works, it undoes its decisions.
fn Search.complete(edit self) -> Map<Char, Chain>? {
  chains = @open_chains()
  var waiting = copy @needy
  waiting.retain(character => not chains.has(character) and not @has_stroke(character))
  shortfall = waiting.size - @room()
  if shortfall <= 0 { return chains }

  var tried = List<Cost>()
  while @next_cost(waiting, shortfall) is some(cost) {
    @steps_left -= @routes.size + @needy.size
    if @steps_left < 0 { fail GaveUp {} }

    @paid.add(cost)
    if @complete() is some(found) { return found }
    @paid.swap_remove(cost)
    @declined.add(cost)
    tried.push(cost)
  }

  for cost in tried { @declined.swap_remove(cost) }
  none
}

// Finds chains of the source's that leave room for all the other required characters, if they're
// brought back first. Returns none if no choice of them does.
pub fn find_chains(draft: Draft, required: [Char], steps: Int = max_steps) -> Map<Char, Chain>? {
  var search = Search(draft, required, steps)
  if search.routes.is_empty() { return none }
  search.complete()
}

// Says whether there are places for all the required characters, without choosing them.
pub fn counts_enough_places(draft: Draft, required: [Char]) -> Bool {
  var search = Search(draft, required, max_steps)
  search.complete() is not none
}
