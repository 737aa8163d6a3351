import random

// Whether the tasks can all be done from this hour on, in any order and in any of their windows.
fn all_fit(tasks: [List<Span>], from: Int) -> Bool {
  tasks.is_empty() or any at in 0..tasks.size {
    soonest = tasks[at].filter(window => window.start >= from).map(window => window.end).min()
    soonest is some(end) and all_fit(tasks[..at] + tasks[at + 1..], end)
  }
}

// Each task is kept if that's possible along with the more urgent ones that are.
fn should_be_kept(tasks: [List<Span>]) -> List<Bool> {
  var so_far = List<List<Span>>(), answers = List<Bool>()
  for task in tasks {
    has_room = all_fit(so_far + [copy task], 0)
    answers.push(has_room)
    if has_room { so_far.push(task) }
  }

  answers
}

// Nine tasks that have about as much work as there are hours. Some are alike, and some have none.
fn busy_crew(edit rng: random.Rng) -> List<List<Span>> {
  var tasks = List<List<Span>>()
  for _ in 0..9 {
    length = 1 + rng.below(3)
    var windows = List<Span>()
    for start in rng.below(4)..12 + rng.below(6) {
      if rng.below(3) == 0 {
        windows.push(Span { start, end: start + length + rng.below(4) / 3 })
      }
    }

    tasks.push(tasks.get(rng.below(30)) else windows)
  }

  tasks
}

test "a crew keeps the most urgent tasks that fit, and is only sure of that if it does" {
  var rng = random.new(1), missed = 0
  for _ in 0..1000 {
    tasks = busy_crew(edit rng)
    wanted = should_be_kept(tasks)
    for steps in [0, 10, 30, 100, 100_000] {
      found = fit(tasks, steps)
      for task, place in found.places {
        window = place else continue
        expect tasks[task].has(window)
        expect not found.places[..task].any(other => other is some(span) and span.overlaps(window))
      }

      expect found.is_sure or steps < 100_000
      if kept(found.places) != wanted {
        expect not found.is_sure
        missed += 1
      }
    }
  }

  expect missed >= 50
}
