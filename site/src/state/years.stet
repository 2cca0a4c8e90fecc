// Works out how mixes do over the year. That's done in workers, so the figures come a moment late.
import worker
import ../rules/mix { Mix }
import ../rules/year { Lead, Year, rank_by_year, year_of }
import ./judging
import ./saved
import ./till

// The mixes that a drag only passes through aren't worked out.
const time_to_settle = 100ms
const time_to_retry = 3s

// A year is only ever looked up by its mix, so one that comes late can't be shown for another.
var known: List<Year> = []

// Whether the last worker couldn't be started, as when the connection is down.
pub var is_stuck = false

pub live of_drawer = of(till.mix)
pub live standings = rank_by_year(saved.mixes, @known)

pub fn of(mix: Mix) -> Year? { year_of(mix, @known) }

// How a mix's weeks compare with the drawer's.
pub fn lead_of(mix: Mix) -> Lead? { (try of(mix)).lead_over(try @of_drawer) }

task work_out_the_drawer {
  restart on till.mix

  await work_out([till.mix])
}

// They come all at once, so that the ranking's rows move only once.
task work_out_the_shelf {
  run while judging.is_by_year
  restart on saved.mixes

  await work_out(saved.mixes.map(it => it.mix))
}

fn work_out(mixes: List<Mix>) {
  missing = mixes.filter(mix => of(mix) is none)
  if missing.is_empty() { return }

  await sleep(time_to_settle)
  loop {
    found = await worker.run(() => missing.map(mix => Year.of(mix)))
    @is_stuck = found is none
    if found is some(years) { return remember(years) }
    await sleep(time_to_retry)
  }
}

fn remember(take years: List<Year>) {
  @known.append(years)
  @known.retain(year => year.mix == till.mix or saved.mixes.any(it => it.mix == year.mix))
}
