// Decides when a season ends: once it has had its shortest time and everyone who's connected is
// ready, or once its time has run out. Its clock runs only while someone is connected. None of this
// is saved, so after a restart the season has its whole time again.
import shared_state { SharedState }
import tasks
import ./calendar { Date }
import ./changes
import ./names { capitalized, Surname }
import ./state { database }

const tick = 1s

pub shared port Green = SharedState<Gathering>

data Attendance { connections: Int = 0, ready_for_end_of: Date? = none }

pub type Gathering {
  shortest: Duration,
  longest: Duration,  // This wins if it's less than `shortest`.
  present: Map<Surname, Attendance> = Map(),
  timed_season: Date = calendar.long_ago,
  time_spent: Duration = 0s,  // in timed_season
}

pub fn new(shortest: Duration, longest: Duration) -> SharedState<Gathering> {
  shared_state.new(Gathering { shortest, longest })
}

fn Gathering.clock(self, today: Date) -> Duration {
  if @timed_season == today { @time_spent } else { 0s }
}

fn Gathering.unready(self, today: Date) -> List<Surname> {
  @present.keys().filter(name => @present.get(name)?.ready_for_end_of != today)
}

fn Gathering.is_due(self, today: Date) -> Bool {
  // Whoever is there or ready, and however long an earlier season ran.
  claim if result and @shortest > 0s and @longest > 0s {
    @timed_season == today and @time_spent >= min(@shortest, @longest)
  }

  if @present.is_empty() { return false }
  @clock(today) >= @longest or (@clock(today) >= @shortest and @unready(today).is_empty())
}

fn Gathering.count_tick(edit self, today: Date) {
  if @present.is_empty() { return }
  @time_spent = if @timed_season == today { @time_spent + tick } else { tick }
  @timed_season = today
}

// A household is present for as long as one of its connections holds a Visit.
pub unique type Visit { pub readonly name: Surname } cleanup leave(name)

pub fn arrive(name: Surname) -> Visit {
  shared_state.change(Green, (green, _) => {
    green.present.get_or_insert(name, Attendance {}).connections += 1
  })

  Visit { name }
}

fn leave(name: Surname) {
  shared_state.change(Green, (green, _) => {
    edit attendance = green.present.get(name) else panic("a Visit was counted when it began")
    attendance.connections -= 1
    if attendance.connections == 0 { _ = green.present.swap_remove(name) }
  })
}

pub fn who_is_present() -> Set<Surname> {
  shared_state.read(Green, green => Set.of(green.present.keys()))
}

// Returns the reply.
pub fn mark_ready(visit: Visit) -> Text {
  today = database.state().today
  name = visit.name

  // Once this is saved, the household lives through the season even if it leaves.
  if database.state().household(name).last_active != today {
    _ = changes.save(:command(name, :ready(today)))
  }

  shared_state.change(Green, (green, _) => {
    edit attendance = green.present.get(name) else panic("a Visit was counted when it began")
    attendance.ready_for_end_of = today
  })

  reply = "You're ready. {forecast(today)}"
  ring_if_due()
  reply
}

// The season may have run out while a `ready` was being saved.
pub fn forecast(today: Date) -> Text {
  has_ended = database.state().today != today
  season = calendar.season(today).name
  shared_state.read(Green, green => {
    if has_ended or green.is_due(today) { return "The {season} is ending." }
    awaited = green.unready(today).map(name => capitalized(name)).join(", ")
    if awaited.is_empty() {
      seconds = rounded_up(min(green.shortest, green.longest) - green.clock(today), 1s)
      return "The {season} ends in {seconds.with_noun("second", "seconds")}."
    }

    minutes = rounded_up(green.longest - green.clock(today), 1m).with_noun("minute", "minutes")
    "The {season} ends within {minutes}, or when these households are ready: {awaited}."
  })
}

fn rounded_up(time: Duration, unit: Duration) -> Int { time.round_up(unit) / unit }

// If the change can't be saved, the season stays due, and the next tick tries again.
fn ring_if_due() {
  today = database.state().today
  (is_due, present) = shared_state.read(Green, green => (green.is_due(today), green.present.keys()))
  if not is_due { return }
  _ = changes.save(:season_end(today, present)) catch e { Log.line("can't end the season: {e}") }
}

pub fn keep_time() {
  while tasks.sleep(tick) is :woke {
    today = database.state().today
    shared_state.change(Green, (green, _) => green.count_tick(today))
    ring_if_due()
  }
}
