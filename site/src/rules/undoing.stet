// Undoing a change to the sidings, which is free until the trains move.
//
// Each change of a pause leaves a snapshot in the dispatcher's `history`. `set_track` takes the
// four steps below in turn, and `confirm_changes` ends the pause. The score needs no history, since
// the scorecard only compares the sidings with those that par was set for.
part of dispatcher

// How things stood just before a change.
pub data Snapshot {
  rooms: List<Size>,
  // The course, leaving aside any choices that were waiting in the signal box.
  course: Course,
  choices: Pass = [],
  // The course that began with those choices, if a person had left the planner's own.
  detour: Course? = none,
} where rooms.size == siding_count

spec fn is_resumable(snapshot: Snapshot, yard: Yard) -> Bool {
  covers_lead(snapshot.course.to_hump, yard) and snapshot.choices.size <= yard.lead.size
}

// ## 1. Recognizing an undo

// Whether a change takes a siding's room back toward one that it had earlier. A drag may overshoot.
fn goes_back(history: [Snapshot], siding: SidingId, from: Length, to: Length) -> Bool {
  history.any(snapshot => {
    room = snapshot.rooms[siding]
    (to > from and room > from) or (to < from and room < from)
  })
}

// ## 2. Taking a snapshot

// The waiting choices go into the snapshot, so that it's the planner's course that's adapted.
fn Dispatcher.set_choices_aside(edit self) -> Snapshot {
  claim (old self).spares_par(self) and if @box is some(box) { is_vacant(box, @yard) }
  claim is_resumable(result, @yard)
  claim result.course == @course and result.choices == (old self).choices()
  claim if old @box is none {
    identical(self, old self) and result == Snapshot { rooms: rooms_of(@wanted), course: @course }
  }

  proof switch_list_fits(@course, @yard, @wanted)
  choices = @choices()
  detour: Course? = if @box?.forsaken is none { none } else { copy @course }
  if edit @box is some(box) { box.clear_choices(edit @course, @yard, @wanted) }
  Snapshot { rooms: rooms_of(@wanted), course: @course, choices, detour }
}

// ## 3. Resuming a course, after an undo

fn course_for(history: [Snapshot], rooms: [Size]) -> Course? {
  history.last_where(snapshot => snapshot.rooms == rooms)?.course
}

// The course from when the sidings last had just these rooms. If they never did, other changes
// still stand, so it's those from before any change, and from when this siding last had its room.
fn worth_resuming(history: [Snapshot], siding: SidingId, rooms: [Size]) -> List<Course> {
  require rooms.size == siding_count and history.size > 0
  claim every course in result { history.any(snapshot => snapshot.course == course) }
  claim if course_for(history, rooms) is some(same) { result == [same] }

  if course_for(history, rooms) is some(same) { return [same] }
  alike = history.last_where(snapshot => snapshot.rooms[siding] == rooms[siding])
    else return [history[0].course]
  [history[0].course, alike.course]
}

// Gives way to each of these courses that's as good, once it's been adapted to the sidings.
fn Course.resume_best(edit self, courses: [Course], is_manned: Bool, yard: Yard, wanted: [Track]) {
  require wanted.size == siding_count
  proved require is_workable(self, yard, wanted)
  proved require every course in courses { covers_lead(course.to_hump, yard) }
  claim is_workable(self, yard, wanted) and @is_as_good_as(old self, is_manned)
  claim if old @to_hump.is_empty() and courses.all(course => course.to_hump.is_empty()) {
    @to_hump.is_empty()
  }

  claim if not is_manned and courses.size > 0 and is_workable(courses[0], yard, wanted) {
    @passes_to_come() <= courses[0].passes_to_come()
  }

  for at, course in courses {
    invariant if not is_manned and at > 0 and is_workable(courses[0], yard, wanted) {
      @passes_to_come() <= courses[0].passes_to_come()
    }

    resumed = course.adapted(yard, wanted)
    if resumed.is_as_good_as(self, is_manned) { self = resumed }
  }
}

fn Course.is_as_good_as(self, other: Course, is_manned: Bool) -> Bool {
  (goes_on, other_goes_on) = (not @to_hump.is_empty(), not other.to_hump.is_empty())

  // A person in the box gets their pass back, even if cutting it short would have saved one.
  if is_manned and goes_on != other_goes_on { return goes_on }

  // Otherwise fewer passes are better, and a pass is only left cut short if that saves one.
  if @passes_to_come() != other.passes_to_come() {
    return @passes_to_come() < other.passes_to_come()
  }

  goes_on or not other_goes_on
}

// A train that has no plan would wait for ever.
fn Course.passes_to_come(self) -> Int { @plan?.size else Int.max_value() }

// ## 4. Restoring a person's choices

// Puts back the choices that still fit. Those are the ones from just before this change, or after
// an undo, from before any of the recent ones.
fn SignalBox.restore_choices(
  edit self,
  history: [Snapshot],
  is_undo: Bool,
  edit course: Course,
  yard: Yard,
  wanted: [Track],
) {
  require wanted.size == siding_count and @recent_changes < history.size
  proved require is_workable(course, yard, wanted) and is_vacant(self, yard)
  proved require every snapshot in history { is_resumable(snapshot, yard) }
  claim is_alternative(course, old course, yard, wanted) and is_in_step(self, course, yard, wanted)
  claim @recent_changes <= history.size and @has_strayed == old @has_strayed
  claim if not is_undo and not course.switch_list(yard).is_empty() {
    @choices == fitting(history[history.size - 1].choices, rooms_left(wanted, yard))
  }

  @recent_changes += 1
  if course.switch_list(yard).is_empty() { return }
  recent = history[history.size - @recent_changes..]
  wished = recent[if is_undo { 0 } else { recent.size - 1 }]
  @choices = fitting(wished.choices, rooms_left(wanted, yard))

  if not @choices.is_empty() { course.keep_followed_plan(recent, @choices, yard, wanted) }
  @steer(edit course, yard, wanted)
  if @has_strayed or not @choices.is_empty() {
    @keep_shorter_hints(recent, edit course, yard, wanted)
  }
}

// A plan that the choices were following isn't given up for one that's no shorter. Of two that are
// equally short, the earlier is kept.
fn Course.keep_followed_plan(
  edit self,
  recent: [Snapshot],
  choices: [SidingId],
  yard: Yard,
  wanted: [Track],
) {
  require wanted.size == siding_count
  proved require is_workable(self, yard, wanted) and not @switch_list(yard).is_empty()
  claim is_alternative(self, old self, yard, wanted)

  for snapshot in reverse recent {
    if snapshot.detour is none
        and snapshot.course.passes_to_come() <= @passes_to_come()
        and snapshot.course.can_replace(self, choices, yard, wanted) {
      self = copy snapshot.course
    }
  }
}

// Even a shorter plan may suit the choices worse, so the old hints stay if new ones would cost a
// pass.
fn SignalBox.keep_shorter_hints(
  edit self,
  recent: [Snapshot],
  edit course: Course,
  yard: Yard,
  wanted: [Track],
) {
  require wanted.size == siding_count
  proved require is_workable(course, yard, wanted) and not course.switch_list(yard).is_empty()
  proved require is_in_step(self, course, yard, wanted) and (@has_strayed or @choices.size > 0)
  claim is_alternative(course, old course, yard, wanted) and is_in_step(self, course, yard, wanted)
  claim identical(self, SignalBox { ..old self, forsaken: @forsaken })

  for snapshot in recent {
    hinted = snapshot.detour else snapshot.course
    if hinted.passes_to_come() < course.passes_to_come()
        and hinted.can_replace(course, @choices, yard, wanted) {
      @forsaken = @forsaken else course
      course = copy hinted
    }
  }
}

// Whether a course from before a change still works just as it is, and begins with these choices.
// Nothing replaces one that has no plan, since the sidings can't then sort the train.
fn Course.can_replace(
  self,
  present: Course,
  choices: [SidingId],
  yard: Yard,
  wanted: [Track],
) -> Bool {
  require wanted.size == siding_count
  proved require is_workable(present, yard, wanted) and not present.switch_list(yard).is_empty()
  claim if result {
    is_alternative(self, present, yard, wanted) and choices.is_prefix_of(@switch_list(yard))
  }

  plan = @plan else return false
  pass = @switch_list(yard)
  if present.plan is none or @to_hump.size != present.to_hump.size { return false }
  if pass.size != yard.lead.size or not pass.starts_with(choices) { return false }
  train = forecast_for(yard, @to_hump)
  fits(@to_hump, rooms_left(wanted, yard))
    and shortage(train, wanted) is none
    and sorts(plan, train, wanted)
}

// ## The end of a pause

// The trains are moving, so the changes that have been made to the sidings can't be undone for
// free.
pub fn Dispatcher.confirm_changes(edit self) {
  claim identical(self, Dispatcher { ..old self, history: [], box: @box, scorecard: @scorecard })
  claim @box == (old @box).map(box => SignalBox { ..box, recent_changes: 0 })
  claim @scorecard.round == (old @scorecard).round_on(@wanted)

  @history.clear()
  if edit @box is some(box) { box.recent_changes = 0 }
  @scorecard.confirm(@wanted)
}
