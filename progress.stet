// What a search holds between calls, and what's always true of that.
part of spoilers

pub type Search {
  names: List<Text>,
  options: Options,
  history: History,
  kind: SearchKind,
  tries: Tries,
  // What the caller is to run next. It's none once the search has finished.
  proposal: Proposal?,
}
  claim @names.all_distinct(name => name) and @kind.findings().size == @names.size
  claim if @proposal is some(next) { is_order(next.order, @names.size) }
  claim every run in @history.runs { is_order(run.order, @names.size) }
  claim @tries.fits(@names.size, @options.try_limit)
    and @tries.are_borne_out(@history.runs, @names.size)
  // The search doesn't finish while a test has a try left.
  claim @proposal is not none or @tries.are_done(@history.runs, @names.size, @options.try_limit)
  claim if @kind is :full(investigation, reordering) {
    investigation.is_sound(@history.runs)
      and investigation.is_settled(@history.runs, @options.repeats)
      and investigation.names_each_once()
      and investigation.has_kept_up(@history)
      and if reordering is some(current) {
        current.fits(@names.size) and current.is_borne_out(@history)
      }
  }
  // A full one doesn't finish while a run has a result left to explain, or a reordering could help.
  claim if @kind is :full(investigation, reordering) and @proposal is none {
    investigation.is_done(@history) and is_reordered(reordering, @history, @names.size)
  }
  // One for a red run doesn't finish while a test that's asked about has more to be found.
  claim if @kind is :red_run(explanation) {
    not @history.runs.is_empty()
      and explanation.is_sound(@history.runs, @options.repeats)
      and (@proposal is not none or explanation.is_done(@history))
  }
  // It passes on no polluter unless it's told to, and ends with just those that are still named.
  claim if @kind is :red_run(explanation) {
    (@options.name_other_victims or explanation.victims.polluters.is_empty())
      and (@proposal is not none or explanation.passes_on_what_is_named(@history))
  }
  // If it's told to, it doesn't finish until it has judged each of those for each other victim.
  claim if @kind is :red_run(explanation) {
    explanation.has_kept_up(@history)
      and if @options.name_other_victims and @proposal is none {
        explanation.passes_on_all_that_is_named(@history) and explanation.has_judged_victims()
      }
  }
  // Its usual order is run second, unless the red run was that.
  claim if @kind is :red_run(_) and not has_usual_run(@history.runs, @names.size) {
    @history.runs.size == 1 and @proposal is some(next) and next.order == range_list(0, @names.size)
  }
  claim every test in 0..@names.size { @tries.exempt.has(test) != @kind.asks_about(test) }
  // Nothing is proposed ahead of the opening orders.
  claim if @history.runs.size < opening_count(@kind, @options, @names.size) {
    @proposal is some(next)
      and not next.is_check
      and pairs.is_opening_order(next.order, @options.pairing, @names.size, @history.runs.size)
  }
  claim if @kind is :full(_, _) {
    pairs.are_opening(@history.runs, @options.pairing, @names.size)
  }
  // After those, an order that has been run `repeats` times is only proposed as a check.
  claim if @proposal is some(next)
      and @history.runs.size >= opening_count(@kind, @options, @names.size) {
        next.is_called_for(@history.runs, @options.repeats)
      }
  claim ending.repeat_little(
    @history.runs,
    opening_count(@kind, @options, @names.size),
    @options.repeats,
  )

// What a search is for, and how far it has come.
type SearchKind =
  | full(Investigation, Reordering?)  // The reordering is none until the search first needs one.
  | red_run(Explanation)

fn SearchKind.findings(self) -> [List<Finding>] {
  match self {
    :full(investigation, _) => investigation.findings
    :red_run(explanation) => explanation.findings
  }
}

// The rest of this file is only for proofs.

// A full search asks about every test.
spec fn SearchKind.asks_about(self, test: Int) -> Bool {
  if self is :red_run(explanation) { explanation.asked.has(test) } else { true }
}

// Whether this is a full search that has finished.
spec fn Search.has_explained_all(self) -> Bool { @kind is :full(_, _) and @proposal is none }

spec fn Search.has_explained_red_run(self) -> Bool { @kind is :red_run(_) and @proposal is none }

spec fn opening_count(kind: SearchKind, options: Options, test_count: Size) -> Int {
  if kind is :full(_, _) { pairs.order_count(options.pairing, test_count) } else { 0 }
}

spec fn has_usual_run(runs: [history.Run], test_count: Int) -> Bool {
  any run in runs { run.order == range_list(0, test_count) }
}

// Whether the last reordering has ended, or else the usual order leaves nothing to gain.
spec fn is_reordered(reordering: Reordering?, past: History, test_count: Int) -> Bool {
  if reordering is some(last) { return last.is_done() }
  usual = past.runs.first() else return test_count == 0
  past.is_safe(usual) and every test in 0..test_count { was_seen(past.runs, test, :passed) }
}

// What the runs bear out, they still do when there's one more.
proof fn SearchKind.stays_sound(self, runs: [history.Run], run: history.Run, repeats: Int) {
  require match self {
    :full(investigation, _) => investigation.is_settled(runs, repeats)
    :red_run(explanation) => explanation.is_sound(runs, repeats) and not runs.is_empty()
  }

  claim if self is :full(investigation, _) { investigation.is_settled(runs + [run], repeats) }
  claim if self is :red_run(explanation) { explanation.is_sound(runs + [run], repeats) }

  match self {
    :full(investigation, _) => investigation.stays_settled(runs, run, repeats)
    :red_run(explanation) => explanation.stays_sound(runs, run, repeats)
  }
}

proof fn SearchKind.stays_kept_up(self, earlier: History, later: History) {
  require if self is :red_run(explanation) {
    explanation.has_kept_up(earlier) and not earlier.runs.is_empty()
  }

  require later.runs.last() is some(run) and later.runs == earlier.runs + [run]
  require every test, _ in earlier.flakes { later.flakes.has(test) }
  claim if self is :red_run(explanation) { explanation.has_kept_up(later) }

  if self is :red_run(explanation) { explanation.stays_kept_up(earlier, later) }
}
