// Runs random days on the real server, beside a model that predicts each answer. The model is
// written from SPEC.md, README.md and NOTES.md, works a second at a time, and calls none of the
// server's code.
import json { Json }
import random { Rng }
import server/scenarios { Reply, TestClient, move_clock }
import ./scene {
  add_member, ask_for, at, member_id, moment_at, put_disk, put_link, second_of, set_clock,
  signed_in, with_server,
}

data Link { from: Text, to: Text, speed: Int }
data Disk { capacity: Int, backup_speed: Int }
data Step { from: Int, until: Int, speed: Int }
data Miss { second: Int, reason: Text }
data Postponement { second: Int, first_due: Int }

// Times are in seconds, as scene.tests counts them.
data Booking {
  id: Text,
  owner: Text,
  size: Int,
  source: Text,
  destination: Text,
  route: List<Text>,
  steps: List<Step>,
  start: Int,
  completion: Int,
  due: Int,
  deadline: Int,
  flexible: Bool,
  moved_for: List<Text> = [],  // for each time that it was moved
  copies: Set<Text> = Set(),
  canceled_by: Text? = none,
  miss: Miss? = none,
  postponed: Postponement? = none,
}

// The server's clock is kept halfway through the second `now`.
data Lab {
  member_ids: Map<Text, Text>,  // by name
  now: Int = 0,
  links: Map<Text, Link> = Map(),
  disks: Map<Text, Disk> = Map(),
  bookings: List<Booking> = [],
}

fn Booking.is_canceled(self) -> Bool { @canceled_by is not none }

fn Booking.is_missed(self) -> Bool { @miss is not none }

fn Booking.is_open(self) -> Bool { not @is_canceled() and not @is_missed() and @copies.size < 2 }

fn Booking.is_overdue(self, now: Int) -> Bool { @is_open() and now >= @due }

fn Booking.status(self, now: Int) -> Str {
  if @is_canceled() { return "canceled" }
  if @is_missed() { return "missed" }
  if @copies.size == 2 { return "backed_up" }
  if now < @start { return "scheduled" }
  if now < @completion { return "transferring" }
  if now < @due { "backing_up" } else { "overdue" }
}

fn Lab.speed_used(self, link: Str, second: Int) -> Int {
  @bookings.sum(booking => if booking.is_canceled() or not booking.route.has(link) {
    0
  } else {
    speed_in(booking.steps, second)
  })
}

fn Lab.speed_left(self, route: [Text], second: Int) -> Int {
  route.map(link => @links[link].speed - @speed_used(link, second)).min() else panic("no links")
}

fn Lab.space_used(self, site: Str, second: Int) -> Int {
  @bookings.sum(booking => {
    is_there = booking.start <= second and (second < booking.due or booking.is_overdue(@now))
    if booking.is_open() and booking.destination == site and is_there { booking.size } else { 0 }
  })
}

fn Lab.space_left(self, site: Str, second: Int) -> Int {
  @disks[site].capacity - @space_used(site, second)
}

// From this second on, nothing starts or ends.
fn Lab.all_clear(self) -> Int {
  max(@bookings.map(booking => booking.due).max() else 0, @now)
}

fn Lab.routes(self, visited: [Text], destination: Str) -> List<List<Text>> {
  site = visited[visited.size - 1]
  if site == destination { return [[]] }
  var routes = List<List<Text>>()
  for name, link in @links {
    if link.from != site or visited.has(link.to) { continue }
    for rest in @routes(visited + [link.to], destination) { routes.push([name] + rest) }
  }

  routes
}

data Wanted {
  size: Int,
  source: Text,
  destination: Text,
  ready: Int,
  deadline: Int,
  flexible: Bool,
}

fn Lab.backup_seconds(self, wanted: Wanted) -> Int {
  (2 * wanted.size).ceil_div(@disks[wanted.destination].backup_speed)
}

// Adds one second to the steps.
fn add_second(edit steps: List<Step>, second: Int, speed: Int) {
  if speed == 0 { return }
  if steps.last() is some(last) and last.until == second and last.speed == speed {
    steps[steps.size - 1].until += 1
  } else {
    steps.push(Step { from: second, until: second + 1, speed })
  }
}

fn speed_in(steps: [Step], second: Int) -> Int {
  steps.sum(step => if step.from <= second < step.until { step.speed } else { 0 })
}

fn bytes_in(steps: [Step]) -> Int { steps.sum(step => step.speed * (step.until - step.from)) }

// Sends the rest of the footage after the steps in `past`. Tries each second to go on from, in
// turn.
fn Lab.earliest_steps(
  self,
  wanted: Wanted,
  route: [Text],
  backup_seconds: Int,
  past: [Step] = [],
) -> List<Step>? {
  first = max(wanted.ready, @now + 1)
  for from in first..=max(first, @all_clear()) {
    if @space_left(wanted.destination, from) < wanted.size { continue }
    var steps = copy past, end = from
    while bytes_in(steps) < wanted.size {
      add_second(edit steps, end, @speed_left(route, end))
      end += 1
    }

    has_space = every second in steps[0].from..end + backup_seconds {
      @space_left(wanted.destination, second) >= wanted.size
    }

    if has_space { return steps }
  }

  none
}

fn Booking.set_steps(edit self, take steps: List<Step>, backup_seconds: Int) {
  (@start, @completion) = (steps[0].from, steps[steps.size - 1].until)
  @due = @completion + backup_seconds
  @steps = steps
}

// The booking that would finish first, whatever its deadline. Which route wins a tie can decide
// whether room is made, so this breaks it as the server does.
fn Lab.usual_plan(self, wanted: Wanted) -> Booking? {
  Wanted { size, source, destination, deadline, flexible, .. } = wanted
  if not @disks.has(destination) { return none }
  plans = @routes([source], destination).filter_map(route => {
    steps = try @earliest_steps(wanted, route, @backup_seconds(wanted))
    var booking = Booking {
      id: "",
      owner: "",
      size,
      source,
      destination,
      route,
      steps: [],
      start: 0,
      completion: 0,
      due: 0,
      deadline,
      flexible,
    }

    booking.set_steps(steps, @backup_seconds(wanted))
    some(booking)
  })

  plans.sorted_by(plan => (plan.completion, plan.route.size, plan.route[..])).first()
}

// Their positions, in order of deadline and then of booking.
fn Lab.movable(self, deadline: Int) -> List<Size> {
  var positions = List<Size>()
  for i, booking in @bookings {
    is_movable = booking.is_open()
      and booking.flexible
      and @short_seconds(booking).is_empty()
      and booking.completion > @now + 1
      and booking.deadline > deadline
    if is_movable { positions.push(i) }
  }

  positions.sorted_by(i => @bookings[i].deadline)
}

// The lab as if the movable bookings had no speed reserved from now on.
fn Lab.cleared_for(self, wanted: Wanted) -> Lab {
  var lab = copy self
  for i in @movable(wanted.deadline) {
    var past = List<Step>()
    for second in @bookings[i].start..=@now {
      add_second(edit past, second, speed_in(@bookings[i].steps, second))
    }

    lab.bookings[i].steps = past
  }

  lab
}

// The bookings as they'd be, with the new one last, and the positions of those that were moved.
data Outcome { bookings: List<Booking>, moved: List<Size> }

fn Lab.outcome(self, wanted: Wanted) -> Outcome? {
  usual = try @usual_plan(wanted)
  if usual.completion <= wanted.deadline {
    return Outcome { bookings: @bookings + [usual], moved: [] }
  }

  var lab = @cleared_for(wanted), moved = List<Size>()
  urgent = try lab.usual_plan(wanted)
  if urgent.completion > wanted.deadline { return none }
  lab.bookings.push(urgent)
  for i in @movable(wanted.deadline) {
    was = @bookings[i]
    still_fits = every second in @now + 1..was.completion {
      speed_in(was.steps, second) <= lab.speed_left(was.route, second)
    }

    if still_fits {
      lab.bookings[i].steps = was.steps
      continue
    }

    Booking { size, source, destination, deadline, .. } = was
    rest = Wanted { size, source, destination, ready: was.start, deadline, flexible: true }
    lab.bookings[i].size = 0  // Its old space isn't in its own way.
    steps = try lab.earliest_steps(rest, was.route, was.due - was.completion, lab.bookings[i].steps)
    lab.bookings[i].size = size
    lab.bookings[i].set_steps(steps, was.due - was.completion)
    if lab.bookings[i].completion > deadline { return none }
    moved.push(i)
  }

  if moved.size > 20 { none } else { Outcome { bookings: lab.bookings, moved } }
}

fn Lab.earliest_completion(self, wanted: Wanted) -> Int? {
  usual = try @usual_plan(wanted)
  cleared = try @cleared_for(wanted).usual_plan(wanted)
  would_be_booked = @outcome(Wanted { ..wanted, deadline: cleared.completion }) is not none
  if cleared.completion > wanted.deadline and would_be_booked {
    cleared.completion
  } else {
    usual.completion
  }
}

// Why a request is refused, given the completion that it's offered.
fn Lab.refusal(self, wanted: Wanted, earliest: Int?) -> Str {
  disk = @disks.get(wanted.destination) else return "no_disk"
  if wanted.size > disk.capacity { return "too_large" }
  if @routes([wanted.source], wanted.destination).is_empty() { return "no_route" }
  if earliest is none { "no_room" } else { "too_late" }
}

data SeenStep { from: Moment, until: Moment, bytes_per_second: Int }
data SeenPlan is Json { route: List<Text>, steps: List<SeenStep> }

fn plan_in(reply: Reply) -> (List<Text>, List<Step>) {
  plan = json.decode<SeenPlan>(reply.body)
  steps = plan.steps.map(step => Step {
    from: second_of(step.from),
    until: second_of(step.until),
    speed: step.bytes_per_second,
  })

  (plan.route, steps)
}

fn Lab.book(edit self, client: TestClient, owner: Str, wanted: Wanted) {
  Wanted { size, source, destination, ready, deadline, flexible } = wanted
  reply = ask_for(client, size, source, destination, at(ready), at(deadline), flexible)
  outcome = @outcome(wanted) else {
    earliest = @earliest_completion(wanted)
    expect reply.status() == 409 and reply.text_at("error") == @refusal(wanted, earliest)
    expect reply.json_at("earliest_completion") == match earliest {
      some(second) => "\"{at(second)}\""
      none => "null"
    }

    return
  }

  expect reply.status() == 201 and reply.json_at("flagged") == "false"
  expect reply.text_at("ready") == at(ready) and reply.text_at("deadline") == at(deadline)
  expect reply.json_at("moved") == json.encode(outcome.moved.map(i => @bookings[i].id))

  // A new plan may be split into more steps than the model's, so their speeds are compared.
  (id, (route, steps)) = (reply.text_at("id"), plan_in(reply))
  planned = outcome.bookings[@bookings.size]
  (start, completion) = (steps[0].from, steps[steps.size - 1].until)
  expect route == planned.route
    and start >= ready
    and start > @now
    and completion == planned.completion
  expect bytes_in(steps) >= size
  for second in min(start, planned.start)..completion {
    expect speed_in(steps, second) == speed_in(planned.steps, second)
  }

  unflagged = ids_of(@bookings.filter(booking => @short_seconds(booking).is_empty()))
  @bookings = outcome.bookings[..@bookings.size] + [Booking { ..planned, id, owner, steps }]
  for i in outcome.moved { @bookings[i].moved_for.push(id) }
  for booking in outcome.moved.map(i => @bookings[i]) + [planned] {
    for second in max(booking.start, @now + 1)..booking.due {
      expect @speed_left(booking.route, second) >= 0
        and @space_left(booking.destination, second) >= 0
    }
  }

  for booking in @bookings {
    if unflagged.has(booking.id) { expect @short_seconds(booking).is_empty() }
  }
}

// The status that a change to a link or a disk should get.
table status_of_change(existed: Bool, is_removal: Bool, is_needed: Bool) -> Int {
  false | true  | _     => 404
  _     | _     | true  => 409
  true  | true  | false => 204
  _     | false | false => 200
}

// None removes the link.
fn Lab.change_link(edit self, engineer: TestClient, name: Str, changed: Link?) {
  was = @links.get(name)
  is_in_place = changed?.from == was?.from and changed?.to == was?.to
  speed = if is_in_place { changed?.speed else 0 } else { 0 }
  is_needed = any second in @now..@all_clear() { @speed_used(name, second) > speed }
  reply = match changed {
    some(link) => put_link(engineer, name, link.from, link.to, link.speed)
    none => engineer.delete("/links/{name}")
  }

  expect reply.status() == status_of_change(was is not none, changed is none, is_needed)
  if is_needed { return }
  if changed is some(link) { @links[name] = link } else { _ = @links.swap_remove(name) }
}

// None removes the disk.
fn Lab.change_disk(edit self, engineer: TestClient, site: Str, changed: Disk?) {
  capacity = changed?.capacity else 0
  is_needed = capacity < (@disks.get(site)?.capacity else 0)
    and any second in @now..=@all_clear() { @space_used(site, second) > capacity }
  reply = match changed {
    some(disk) => put_disk(engineer, site, disk.capacity, disk.backup_speed)
    none => engineer.delete("/disks/{site}")
  }

  expect reply.status() == status_of_change(@disks.has(site), changed is none, is_needed)
  if is_needed { return }
  if changed is some(disk) { @disks[site] = disk } else { _ = @disks.swap_remove(site) }
}

fn Lab.confirm(edit self, client: TestClient, position: Int, which: Str) {
  edit booking = @bookings[position]
  is_there = not booking.is_canceled() and not booking.is_missed() and @now >= booking.completion
  reply = client.put("/transfers/{booking.id}/copies/{which}", "")
  expect reply.status() == if is_there { 200 } else { 409 }
  if is_there { booking.copies.add(which) }
}

fn Lab.withdraw(edit self, client: TestClient, name: Str, position: Int, which: Str) {
  edit booking = @bookings[position]
  reply = client.delete("/transfers/{booking.id}/copies/{which}")
  if name != "ada" {
    expect reply.status() == 403
  } else if booking.is_open() {
    expect reply.status() == 200
    _ = booking.copies.swap_remove(which)
  } else {
    expect reply.status() == 409 and reply.text_at("error") == "closed"
  }
}

// Ada is the only engineer.
fn Lab.cancel(edit self, client: TestClient, name: Str, position: Int) {
  edit booking = @bookings[position]
  reply = client.post("/transfers/{booking.id}/cancel", "")
  status = reply.status()
  if name != "ada" and name != booking.owner {
    expect status == 403
  } else if booking.is_canceled() or @now < booking.completion {
    expect status == 200
    if not booking.is_canceled() { booking.canceled_by = name }
  } else {
    expect status == 409
    expect reply.text_at("error") == if booking.is_missed() { "missed" } else { "arrived" }
  }
}

fn Booking.miss_refusal(self, now: Int) -> Str? {
  if @is_canceled() { return "canceled" }
  if @copies.size > 0 { return "arrived" }
  if now < @completion { "too_early" } else { none }
}

fn Lab.mark_missed(edit self, client: TestClient, name: Str, position: Int, reason: Str) {
  edit booking = @bookings[position]
  form = json.object().put("reason", reason).finish()
  reply = client.post("/transfers/{booking.id}/missed", form)
  if name != "ada" {
    expect reply.status() == 403
  } else if booking.miss_refusal(@now) is some(error) {
    expect reply.status() == 409 and reply.text_at("error") == error
  } else {
    expect reply.status() == 200
    if not booking.is_missed() { booking.miss = Miss { second: @now, reason } }
  }
}

// Whether the open bookings ever reserve more than the disk holds, each until its own due time.
fn Lab.is_overbooked(self, site: Str) -> Bool {
  open = @bookings.filter(booking => booking.is_open() and booking.destination == site)
  any second in 0..@all_clear() {
    open.sum(booking => if booking.start <= second < booking.due { booking.size } else { 0 })
      > @disks[site].capacity
  }
}

fn Lab.postponement_refusal(self, position: Int, due: Int) -> Str? {
  booking = @bookings[position]
  if not booking.is_open() { return "closed" }
  if @now < booking.completion { return "too_early" }
  if due <= max(@now, booking.due) { return "not_later" }

  var lab = copy self
  lab.bookings[position].due = due
  if lab.is_overbooked(booking.destination) { "no_room" } else { none }
}

// Asks for a time that rounds up to `due`.
fn Lab.postpone(edit self, client: TestClient, name: Str, position: Int, due: Int) {
  form = json.object().put("backups_due", moment_at(due) - 800ms).finish()
  reply = client.post("/transfers/{@bookings[position].id}/postpone", form)
  if name != "ada" {
    expect reply.status() == 403
  } else if @postponement_refusal(position, due) is some(error) {
    expect reply.status() == 409 and reply.text_at("error") == error
  } else {
    expect reply.status() == 200
    edit booking = @bookings[position]
    first_due = booking.postponed?.first_due else booking.due
    (booking.due, booking.postponed) = (due, Postponement { second: @now, first_due })
  }
}

// The seconds of its transfer at which a booking's disk is over capacity.
fn Lab.short_seconds(self, booking: Booking) -> List<Int> {
  var seconds = List<Int>()
  for second in booking.start..booking.completion {
    if booking.is_open() and @space_left(booking.destination, second) < 0 { seconds.push(second) }
  }

  seconds
}

// The backups that are still on the disk, past their time, at one of those seconds.
fn Lab.blocked_by(self, booking: Booking) -> List<Text> {
  short = @short_seconds(booking)
  ids_of(@bookings.filter(other => {
    other.destination == booking.destination
      and other.is_overdue(@now)
      and short.any(second => second >= other.due)
  }))
}

fn ids_of(bookings: [Booking]) -> List<Text> { bookings.map(booking => booking.id) }

data SeenAct { member: Text }
data SeenMiss { member: Text, at: Moment, reason: Text }
data SeenPostponement { member: Text, at: Moment, first_due: Moment }

data Seen is Json {
  id: Text,
  status: Text,
  flagged: Bool,
  booked_by: Text,
  size_bytes: Int,
  source: Text,
  destination: Text,
  start: Moment,
  completion: Moment,
  backups_due: Moment,
  flexible: Bool,
  times_moved: Int,
  moved_for: Text?,
  first_copy: SeenAct?,
  second_copy: SeenAct?,
  canceled: SeenAct?,
  missed: SeenMiss?,
  postponed: SeenPostponement?,
}

data SeenList is Json { transfers: List<Seen> }

fn listed(client: TestClient, show: Str) -> List<Seen> {
  json.decode<SeenList>(client.get("/transfers?show={show}").body).transfers
}

fn Lab.check_summary(self, seen: Seen, booking: Booking) {
  expect seen.id == booking.id and seen.size_bytes == booking.size
  expect seen.source == booking.source and seen.destination == booking.destination
  expect seen.booked_by == @member_ids[booking.owner]
  expect seen.canceled?.member == booking.canceled_by.map(name => @member_ids[name])
  expect seen.missed.map(miss => (miss.member, second_of(miss.at), miss.reason))
    == booking.miss.map(miss => (@member_ids["ada"], miss.second, miss.reason))
  expect seen.postponed.map(it => (it.member, second_of(it.at), second_of(it.first_due)))
    == booking.postponed.map(it => (@member_ids["ada"], it.second, it.first_due))
  expect seen.flexible == booking.flexible
  expect seen.times_moved == booking.moved_for.size and seen.moved_for == booking.moved_for.last()
  expect seen.status == booking.status(@now)
  expect seen.flagged == not @short_seconds(booking).is_empty()
  expect [seen.start, seen.completion, seen.backups_due].map(second_of)
    == [booking.start, booking.completion, booking.due]
  expect (seen.first_copy is not none) == booking.copies.has("first")
  expect (seen.second_copy is not none) == booking.copies.has("second")
}

// Compares all that a member can see of the bookings, singly and in each list.
fn Lab.check_bookings(self, client: TestClient) {
  history = listed(client, "history").reversed()
  expect history.size == @bookings.size
  for i, booking in @bookings {
    reply = client.get("/transfers/{booking.id}")
    @check_summary(history[i], booking)
    @check_summary(json.decode<Seen>(reply.body), booking)
    expect plan_in(reply) == (booking.route, booking.steps)
    expect reply.json_at("blocked_by") == json.encode(@blocked_by(booking))
  }

  open = @bookings.filter(booking => booking.is_open()).sorted_by(booking => booking.start)
  for (show, bookings) in [
    ("open", open),
    ("overdue", open.filter(booking => booking.is_overdue(@now))),
    ("flagged", open.filter(booking => not @short_seconds(booking).is_empty())),
  ] {
    expect listed(client, show).map(seen => seen.id) == ids_of(bookings)
  }
}

// The vault's footage can pass through the lab, and there's a choice of route to each.
const network: List<(Text, Text, Text)> = [
  ("fiber", "set", "lab"),
  ("radio", "set", "truck"),
  ("van", "truck", "lab"),
  ("cable", "truck", "vault"),
  ("tunnel", "lab", "vault"),
]

fn pick(edit rng: Rng, names: [Str]) -> Text { names[rng.below(names.size)] }

fn random_disk(edit rng: Rng) -> Disk {
  Disk { capacity: 25 + rng.below(40), backup_speed: 5 + rng.below(20) }
}

fn Lab.take_random_step(edit self, edit rng: Rng, ada: TestClient, bo: TestClient) {
  (name, client) = if rng.below(2) == 0 { ("ada", ada) } else { ("bo", bo) }
  if not @bookings.is_empty() and rng.below(2) == 0 {
    @postpone(client, name, rng.below(@bookings.size), @now - 2 + rng.below(25))
  }

  if not @bookings.is_empty() and rng.below(3) == 0 {
    @withdraw(client, name, rng.below(@bookings.size), pick(edit rng, ["first", "second"]))
  }

  site = pick(edit rng, ["lab", "vault"])
  match rng.below(24) {
    0..=3 if not @bookings.is_empty() => {
      position = rng.below(@bookings.size)
      for _ in 0..2 {
        @confirm(client, position, pick(edit rng, ["first", "second"]))
      }
    }
    4..=5 if not @bookings.is_empty() => @cancel(client, name, rng.below(@bookings.size))
    6..=8 => {
      (link, from, to) = network[rng.below(network.size)]
      speed = 1 + rng.below(8)
      @change_link(ada, link, match rng.below(6) {
        0 => none
        1 => Link { from: to, to: from, speed }
        else => Link { from, to, speed }
      })
    }
    9..=10 => @change_disk(ada, site, if rng.below(5) == 0 { none } else { random_disk(edit rng) })
    11..=14 if not @bookings.is_empty() => {
      @mark_missed(client, name, rng.below(@bookings.size), "reason {rng.below(1000)}")
    }
    else => {
      (source, ready) = (pick(edit rng, ["set", "set", "truck"]), @now - 3 + rng.below(25))
      (size, deadline) = (1 + rng.below(35), ready + 1 + rng.below(60))
      flexible = rng.below(2) == 0
      @book(client, name, Wanted { size, source, destination: site, ready, deadline, flexible })
    }
  }
}

fn Lab.set_time(edit self, second: Int) {
  @now = second
  set_clock(second)
  move_clock(500ms)
}

// Whatever has been confirmed, an engineer can clear the disks without vouching for any copy.
fn Lab.close_everything(edit self, ada: TestClient) {
  for position in 0..@bookings.size {
    for which in ["first", "second"] { @withdraw(ada, "ada", position, which) }
    @cancel(ada, "ada", position)
    @mark_missed(ada, "ada", position, "it never came")
  }

  expect listed(ada, "open").is_empty()
  @check_bookings(ada)
}

test "through a random day, the server gives every answer that the model does" (seed: u32)
    with scenarios {
  set_time_limit(2m)
  with_server(() => {
    (ada, bo) = (signed_in("ada"), add_member("bo"))
    member_ids: Map<Text, Text> = Map.of_pairs([("ada", member_id("ada")), ("bo", member_id("bo"))])
    var rng = random.new(seed), lab = Lab { member_ids }
    for (name, from, to) in network {
      lab.change_link(ada, name, Link { from, to, speed: 1 + rng.below(8) })
    }

    for site in ["lab", "vault"] { lab.change_disk(ada, site, random_disk(edit rng)) }
    for _ in 0..6 {
      for _ in 0..9 {
        lab.set_time(lab.now + rng.below(4))
        lab.take_random_step(edit rng, ada, bo)
      }

      lab.set_time(lab.now + rng.below(4))
      lab.check_bookings(bo)
    }

    lab.set_time(lab.now + 1)
    lab.close_everything(ada)
  })
}

// Long transfers that can wait, and short ones that can't.
fn random_request(edit rng: Rng, now: Int) -> Wanted {
  (source, destination) =
    (pick(edit rng, ["set", "set", "truck"]), pick(edit rng, ["lab", "vault"]))
  ready = now - 2 + rng.below(16)
  if rng.below(2) == 0 {
    Wanted {
      size: 10 + rng.below(40),
      source,
      destination,
      ready,
      deadline: ready + 15 + 5 * rng.below(20),
      flexible: rng.below(8) > 0,
    }
  } else {
    Wanted {
      size: 1 + rng.below(20),
      source,
      destination,
      ready,
      deadline: ready + 1 + rng.below(12),
      flexible: rng.below(2) == 0,
    }
  }
}

test "through a busy night, the server makes room just as the model does" (seed: u32)
    with scenarios {
  set_time_limit(2m)
  with_server(() => {
    (ada, bo) = (signed_in("ada"), add_member("bo"))
    member_ids: Map<Text, Text> = Map.of_pairs([("ada", member_id("ada")), ("bo", member_id("bo"))])
    var rng = random.new(seed), lab = Lab { member_ids }
    for (name, from, to) in network {
      lab.change_link(ada, name, Link { from, to, speed: 1 + rng.below(5) })
    }

    for site in ["lab", "vault"] {
      lab.change_disk(ada, site, Disk {
        capacity: 60 + rng.below(150),
        backup_speed: 5 + rng.below(20),
      })
    }

    for _ in 0..4 {
      for _ in 0..8 {
        lab.set_time(lab.now + rng.below(3))
        lab.book(bo, "bo", random_request(edit rng, lab.now))
        if rng.below(3) == 0 { lab.take_random_step(edit rng, ada, bo) }
      }

      lab.set_time(lab.now)
      lab.check_bookings(bo)
    }
  })
}
