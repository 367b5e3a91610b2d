// Decides which order each kind of search proposes next.
part of spoilers

// The opening orders come first, then those that explain a difference, then those that may let a
// test pass for the first time, and then the planned order. If any of them shows a new difference,
// that's explained too, and there's another plan.
fn propose(
  options: Options,
  past: History,
  edit investigation: Investigation,
  edit reordering: Reordering?,
  edit tries: Tries,
) -> Proposal? {
  proved require investigation.is_sound(past.runs)
  proved require every run in past.runs { is_order(run.order, investigation.findings.size) }
  proved require investigation.has_kept_up(past)
  proved require investigation.is_settled(past.runs, options.repeats)
  proved require investigation.names_each_once()
  proved require pairs.are_opening(past.runs, options.pairing, investigation.findings.size)
  proved require if reordering is some(current) {
    current.fits(investigation.findings.size) and current.is_borne_out(past)
  }

  proved require tries.fits(investigation.findings.size, options.try_limit)
    and tries.are_borne_out(past.runs, investigation.findings.size)
  claim never panics
  claim if reordering is some(current) {
    current.fits(investigation.findings.size) and current.is_borne_out(past)
  }

  claim result is not none or is_reordered(reordering, past, investigation.findings.size)
  claim tries.fits(investigation.findings.size, options.try_limit)
    and tries.are_borne_out(past.runs, investigation.findings.size)
  claim result is not none
    or tries.are_done(past.runs, investigation.findings.size, options.try_limit)
  claim identical(tries.exempt, old tries.exempt)
  claim investigation.names_each_once()
  claim investigation.is_sound(past.runs) and investigation.is_settled(past.runs, options.repeats)
  claim investigation.has_kept_up(past) and (result is not none or investigation.is_done(past))
  claim investigation.findings.size == old investigation.findings.size
  claim if result is some(next) { is_order(next.order, investigation.findings.size) }
  claim if past.runs.size < pairs.order_count(options.pairing, investigation.findings.size) {
    result is some(next)
      and not next.is_check
      and pairs.is_opening_order(
        next.order, options.pairing, investigation.findings.size, past.runs.size,
      )
  }

  claim if result is some(next)
      and past.runs.size >= pairs.order_count(options.pairing, investigation.findings.size) {
    next.is_called_for(past.runs, options.repeats)
  }

  test_count = investigation.findings.size
  if past.runs.size < pairs.order_count(options.pairing, test_count) {
    return Proposal { order: pairs.order(options.pairing, test_count, past.runs.size) }
  }

  proof pairs.each_test_has_led(past.runs, options.pairing, test_count)

  // A reordering isn't interrupted, since the investigation goes over every run again each time
  // that it has found something.
  if edit reordering is some(current) and current.advance(past) is some(order) {
    return Proposal { order }
  }

  if investigation.advance(past, options.repeats) is some(next) { return next }
  usual = try past.runs.first()
  if reordering is none and not past.never_passed(test_count).is_empty() {
    if reorder(usual.order, past, edit reordering) is some(order) { return Proposal { order } }
  }

  // These come second, so that a test which only needs a reordering doesn't count toward the limit.
  if tries.advance(past, test_count, options.try_limit) is some(order) { return Proposal { order } }

  // There's no need for a plan if the usual order is safe.
  if past.avoidable_failures(usual).is_empty() { return none }
  planned = planner.plan(steady_findings(investigation.findings, past))

  // The plan itself comes after its reordering, because a tie goes to the later run.
  if reorder(planned, past, edit reordering) is some(order) { return Proposal { order } }
  if past.find(planned) is none { Proposal { order: planned } } else { none }
}

// Starts a new reordering from this order, and returns the first order that it needs.
fn reorder(start: [Int], past: History, edit reordering: Reordering?) -> List<Int>? {
  proved require is_order(start, start.size)
    and every test in 0..start.size { has_led(past.runs, test) }
  claim terminates
  claim never panics
  claim reordering is some(current)
    and current.fits(start.size)
    and current.is_borne_out(past)
    and (result is not none or current.is_done())
  claim if result is some(order) {
    is_order(order, start.size) and counted_in(past.runs, order) == 0
  }

  var started = Reordering.new(start, past)
  order = started.advance(past)
  reordering = started
  order
}

// The usual order comes second, unless the red run was that. Then come the orders that explain it,
// then those that may let a test pass for the first time, and then the planned order. If a test
// first passes in that, it's explained too, and there's another plan. Last come the orders that
// judge a polluter's other victims, and a plan that has those.
fn propose_for_red_run(
  options: Options,
  past: History,
  edit explanation: Explanation,
  edit tries: Tries,
) -> Proposal? {
  proved require explanation.is_sound(past.runs, options.repeats) and explanation.has_kept_up(past)
  proved require every run in past.runs { is_order(run.order, explanation.findings.size) }
  proved require options.name_other_victims or explanation.victims.polluters.is_empty()
  proved require past.runs.size == 1 or has_usual_run(past.runs, explanation.findings.size)
  proved require tries.fits(explanation.findings.size, options.try_limit)
    and tries.are_borne_out(past.runs, explanation.findings.size)
  claim terminates
  claim never panics
  claim explanation.findings.size == old explanation.findings.size
    and explanation.asked == old explanation.asked
  claim explanation.is_sound(past.runs, options.repeats) and explanation.has_kept_up(past)
  claim options.name_other_victims or explanation.victims.polluters.is_empty()
  claim tries.fits(explanation.findings.size, options.try_limit)
    and tries.are_borne_out(past.runs, explanation.findings.size)
  claim identical(tries.exempt, old tries.exempt)
  claim if result is none {
    explanation.is_done(past)
      and explanation.passes_on_what_is_named(past)
      and tries.are_done(past.runs, explanation.findings.size, options.try_limit)
  }

  claim if result is none and options.name_other_victims {
    explanation.passes_on_all_that_is_named(past) and explanation.has_judged_victims()
  }

  claim if result is some(next) {
    is_order(next.order, explanation.findings.size)
      and next.is_called_for(past.runs, options.repeats)
  }

  claim has_usual_run(past.runs, explanation.findings.size)
    or (result is some(next) and next.order == range_list(0, explanation.findings.size))

  test_count = explanation.findings.size
  if past.runs.size == 1 and past.find(usual_order(test_count)) is none {
    return Proposal { order: usual_order(test_count) }
  }

  if explanation.advance(past, options.repeats) is some(next) { return next }
  if explanation.judge_victims(past, options.repeats) is some(next) { return next }
  if tries.advance(past, test_count, options.try_limit) is some(order) { return Proposal { order } }
  if untried_plan(explanation, past) is some(next) { return next }

  // This waits until all else is done, even the plan. A test's setup comes from the first run in
  // which it passes, so other runs or another plan before then could lose that.
  if not options.name_other_victims or not explanation.pass_on_polluters(past) { return none }
  explanation.judge_victims(past, options.repeats) else untried_plan(explanation, past)
}

// Returns none if the usual order works, or the planned one has been run.
fn untried_plan(explanation: Explanation, past: History) -> Proposal? {
  proved require has_usual_run(past.runs, explanation.findings.size)
  proved require are_runnable(explanation.findings)
  claim terminates
  claim never panics
  claim if result is some(next) {
    is_order(next.order, explanation.findings.size)
      and not next.is_check
      and counted_in(past.runs, next.order) == 0
  }

  usual =
    past.find(usual_order(explanation.findings.size)) else panic("the usual order has been run")
  if past.avoidable_failures(past.runs[usual]).is_empty() { return none }
  planned = planner.plan(steady_findings(explanation.findings, past))
  if past.find(planned) is none { Proposal { order: planned } } else { none }
}
