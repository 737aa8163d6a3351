// Decides which of one crew's tasks are kept, if it can't do them all. A task here is just the
// windows that its crew is free in, earliest first, so no price or other crew can have a say.
import ./hours { Span, tightest }

// `places` shows that the kept tasks fit. `is_sure` says that each of the rest could only be kept
// by leaving out a more urgent one.
pub data Fit { places: List<Span?> = [], is_sure: Bool = true }

// A search may use the steps that other tasks didn't need, up to this many times its own. That
// bounds its memory.
const most_shares = 10

// Putting a task into an order looks at each of the others up to three times: once for how late it
// can start, and then for whether the new one fits before it, and for when it ends.
const steps_to_squeeze_past = 3

// The tasks have the most urgent first. A step is one look at a task.
pub fn fit(tasks: [List<Span>], steps_per_task: Int) -> Fit {
  // Packing nearly always keeps more, but a search that's cut short can't promise that.
  (packed, plain) = (pack(tasks, steps_per_task), place_in_turn(tasks))
  if kept(plain) > kept(packed.places) { Fit { ..packed, places: plain } } else { packed }
}

fn kept(places: [Span?]) -> List<Bool> { places.map(place => place is not none) }

// Gives each task its earliest free window, and never moves one.
fn place_in_turn(tasks: [List<Span>]) -> List<Span?> {
  var places = List<Span?>()
  for windows in tasks { places.push(first_free(windows, places)) }

  places
}

// Gives each task the earliest of its tightest windows that's free. If it has none, this searches
// for another order of the crew's tasks that has room for it.
fn pack(tasks: [List<Span>], steps_per_task: Int) -> Fit {
  var packer = Packer(tasks), found = Fit {}
  for task in 0..tasks.size {
    found.places.push(first_free(packer.tasks[task].windows, found.places))
    if found.places[task] is not none or not packer.might_fit(task, found.places) { continue }

    share = (steps_per_task * tasks.size - packer.steps) / (tasks.size - task)
    match packer.make_room(task, found.places, min(share, most_shares * steps_per_task)) {
      some(order) => found.places = packer.lay_out(order, task + 1)
      none => if packer.is_cut_short() { found.is_sure = false }
    }
  }

  found
}

fn first_free(windows: [Span], places: [Span?]) -> Span? {
  taken = places.filter_map(place => place).sorted_by(span => span.start)
  windows.first_where(window => {
    next = taken.get(taken.partition_point(span => span.end <= window.start)) else return true
    not next.overlaps(window)
  })
}

// Tasks that have the same windows have the same `shape`, and it's no use swapping them.
data TightTask { windows: List<Span>, shape: Int, fewest_hours: Int, deadline: Int }

fn TightTask.windows_from(self, hour: Int) -> [Span] {
  @windows[@windows.partition_point(window => window.start < hour)..]
}

// Looks for an order in which tasks all fit, if each takes its first window after the one before.
type Packer {
  tasks: List<TightTask>,
  usable_before: List<Int>,  // For each hour, how many earlier ones are in any window.
  dead_ends: Map<List<Size>, Int> = Map(),  // Groups that don't fit from some hour on.
  steps: Int = 0,
  last_step: Int = 0,
}

fn Packer.new(given: [List<Span>]) -> Packer {
  var shapes = Map<List<Span>, Int>(), tasks = List<TightTask>(), is_usable = List<Bool>()
  for windows in given.map(it => tightest(it)) {
    var marked = 0
    for window in windows {
      is_usable.grow_to(window.end, false)
      for hour in max(marked, window.start)..window.end { is_usable[hour] = true }

      marked = window.end
    }

    tasks.push(TightTask {
      windows,
      shape: shapes.get_or_insert(windows, shapes.size),
      fewest_hours: windows.map(window => window.end - window.start).min() else 0,
      deadline: windows.last()?.end else 0,
    })
  }

  var usable_before: List<Int> = [0]
  for hour, usable in is_usable {
    usable_before.push(usable_before[hour] + if usable { 1 } else { 0 })
  }

  Packer { tasks, usable_before }
}

fn Packer.is_cut_short(self) -> Bool { @steps > @last_step }

// The tasks that have a place, earliest first.
fn in_order(places: [Span?]) -> List<Size> {
  List
    .filled_by(places.size, task => Size(task))
    .filter(task => places[task] is not none)
    .sorted_by(task => places[task]?.start else panic("it has a place"))
}

fn Packer.by_deadline(self, group: [Size]) -> List<Size> {
  group.sorted_by(task => (@tasks[task].deadline, @tasks[task].shape))
}

// Returns false if it's plain that the task doesn't fit along with those that have a place.
fn Packer.might_fit(self, task: Size, places: [Span?]) -> Bool {
  not @next_choices(@by_deadline(in_order(places) + [task]), 0).is_empty()
}

fn Packer.lay_out(self, order: [Size], task_count: Size) -> List<Span?> {
  var places = List<Span?>.filled(task_count, none), ready = 0
  for task in order {
    window = @tasks[task].windows_from(ready)[0]
    places[task] = window
    ready = window.end
  }

  places
}

// Finds an order for this task and those that have a place. It tries small changes to the order
// that they're in, and then every order.
fn Packer.make_room(edit self, task: Size, places: [Span?], max_steps: Int) -> List<Size>? {
  @last_step = @steps + max_steps
  order = in_order(places)
  if @squeeze_in(task, order) is some(longer) { return longer }
  for at, other in order {
    if @is_cut_short() { return none }
    swapped = @squeeze_in(task, order[..at] + order[at + 1..]) else continue
    if @squeeze_in(other, swapped) is some(longer) { return longer }
  }

  @dead_ends.clear()
  @find_order(@by_deadline(order + [task]), 0)
}

// Puts a task into an order that fits, at the first point where the rest can wait for it.
fn Packer.squeeze_in(edit self, task: Size, order: [Size]) -> List<Size>? {
  @steps += steps_to_squeeze_past * order.size
  var latest = List.filled(order.size + 1, Int.max_value())
  for at, other in reverse order {
    windows = @tasks[other].windows
    latest[at] = windows[windows.partition_point(window => window.end <= latest[at + 1]) - 1].start
  }

  var ready = 0
  for at in 0..=order.size {
    window = try @tasks[task].windows_from(ready).first()
    if window.end <= latest[at] { return order[..at] + [task] + order[at..] }
    ready = @tasks[order[at]].windows_from(ready)[0].end
  }

  none
}

// Finds an order in which the tasks that are left, which are sorted by deadline, fit from this
// hour.
// allow(may-not-terminate): each level takes one from `left`, which has at most 500 tasks.
fn Packer.find_order(edit self, left: [Size], from: Int) -> List<Size>? {
  if left.is_empty() { return [] }
  @steps += left.size
  if @dead_ends.get(left) is some(hour) and hour <= from { return none }

  for (task, window) in @next_choices(left, from) {
    if @is_cut_short() { return none }
    if @find_order(left.filter(other => other != task), window.end) is some(rest) {
      return [task] + rest
    }
  }

  @dead_ends[copy left] = from
  none
}

// The tasks that could go next, with their first windows. Those that have the fewest windows come
// first. There are none if a task has no window, or if the work due by a deadline is too much.
fn Packer.next_choices(self, left: [Size], from: Int) -> List<(Size, Span)> {
  var choices = List<(Size, Span, Int)>(), needed = 0, soonest_end = Int.max_value()
  for at, number in left {
    task = @tasks[number]
    later = task.windows_from(from)
    first = later.first() else return []
    needed += task.fewest_hours
    if needed > @usable_before[task.deadline] - @usable_before[from] { return [] }
    soonest_end = min(soonest_end, first.end)
    if at == 0 or @tasks[left[at - 1]].shape != task.shape {
      choices.push((number, first, later.size))
    }
  }

  // A crew never waits for one task for so long that it could have done another.
  choices
    .filter(((_, first, _)) => first.start < soonest_end)
    .sorted_by(((_, _, window_count)) => window_count)
    .map(((task, first, _)) => (task, first))
}
