// How much the search in routing.stet may do. The quickest way to a site needn't be the best way
// through it, since its free times may not match the next link's. But a mesh has too many routes to
// try them all while other writers wait. So the more the search has done, the fewer it goes on from
// at each site. Even one is enough to find some route whenever there is one.
//
// These limits were set by timing/planning_time.stet, so that a request that's planned three times
// takes half of the store's second. Changing one changes which routes are found on large networks.

// In a hurry, the search just takes the link that would be quickest by itself, and only times the
// routes that reach the destination.
pub table Pace | routes_per_site: Int {
  full         | Int.max_value()
  narrow       | 16
  single       | 1
  hurried      | 1
}

// What it costs to try a route, besides reading its spans.
const work_per_route = 200

// This is about 24,000 routes over quiet links, which is all of them in a lab of an ordinary size.
const max_work_at_full_pace = 5_000_000

// On a long chain, even a narrow pace multiplies the routes, and the memory that they take.
const max_work_at_narrow_pace = 20_000_000

// Large footage is weighed against every span of a busy link, for each route that's timed. The
// first of these limits leaves time to finish at the single pace. The second is for networks where
// even that has too many routes to time.
const max_reads_at_narrow_pace = 8_000_000
const max_reads_at_single_pace = 12_000_000

// `work` counts every span of every route that's tried, and alone decides whether a network is
// searched in full. `reads` counts the spans that have really been read, and can only cut short a
// search that has already left a route out.
pub data Effort { work: Size = 0, reads: Size = 0, has_left_out: Bool = false }

pub fn Effort.pace(self) -> Pace {
  if @has_left_out and @reads > max_reads_at_single_pace { return :hurried }
  if @has_left_out and @reads > max_reads_at_narrow_pace { return :single }
  if @work > max_work_at_narrow_pace { return :single }
  if @work > max_work_at_full_pace { :narrow } else { :full }
}

pub fn Effort.count_route(edit self, spans: Int) { @work += work_per_route + spans }

// Whether more work could still slow the pace.
pub fn Effort.does_work_matter(self) -> Bool { @pace() is :full | :narrow }
