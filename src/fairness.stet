// Decides whether a school is fair to play, and finds its time to beat.
import ./escape { Escape }
import ./fault { Fault }
import ./grid { Spot }
import ./school { School }
import ./search { Search }
import ./timetable { Timetable }
import ./world { stroke_ticks }

// Work is counted and not timed, so that the same marks get the same verdict on any machine. A unit
// is trying every key for one pupil, and this many take about ten seconds.
pub const most_work = 14_000_000

// Spreading a ring over this many cells, by a tick, takes about as long as a unit of work.
const cells_per_unit = 100

type Budget { left: Int }

fn Budget.spend(edit self, work: Int) {
  @left -= work
  if @left < 0 { fail Fault { problem: :too_intricate } }
}

// Returns the quickest escape that the search finds, or fails if the school isn't fair.
pub fn check(school: Frozen<School>, work: Int = most_work) -> Escape {
  claim if succeeds { result.is_real(school) }

  var budget = Budget { left: work }
  timetable = Timetable.new(school)
  budget.spend(spreading_work(school, timetable.settled))

  var search = Search.new(timetable, school.start, 0)
  while search.breadth() > 0 {
    budget.spend(search.breadth())
    search.advance()
  }

  escape = search.escape else fail Fault { problem: :no_way_out(school.has_door()) }

  // The last places to be found tend to be nearest the gate, which keeps these searches short.
  var safe = Set<Spot>()
  for place in reverse search.places.keys() {
    if not leads_out(timetable, place, safe, edit budget) {
      fail Fault { problem: :dead_end(school.has_door()), at: place }
    }

    safe.add(place)
  }

  // A real run spreads every ring that hasn't faded, at each of its ticks.
  for now in 0..escape.ticks by stroke_ticks {
    budget.spend(spreading_work(school, min(now, timetable.settled) + stroke_ticks))
  }

  if not escape.is_real(school) { panic("the search's escape doesn't work in a real run") }
  escape
}

fn spreading_work(school: School, ticks: Int) -> Int {
  ticks * school.tiles.width() * school.tiles.height() / cells_per_unit
}

// Whether someone who stands at a place can get to the gate, or to a place that's known to lead
// there. They may have stood for any length of time, so it starts once the rings have settled.
fn leads_out(timetable: Timetable, place: Spot, safe: Set<Spot>, edit budget: Budget) -> Bool {
  var search = Search.new(timetable, place, timetable.settled)
  while search.breadth() > 0 {
    budget.spend(search.breadth())
    search.advance()
    if search.escape is not none or search.places.any(stood => safe.has(stood)) { return true }
  }

  false
}
