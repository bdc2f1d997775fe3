import test_tabs { BrowserTab, css, open_tab, wait }
import ./rules/helpers { contest_of }
import ./rules/samples { apprentice_game, seesaw_game }
import ./steps { load_game, prompt, settled_news, step_to, tiles_placed }

with test_tabs

// Its workers stall from this one on. The page hears of a timeout only once the time is up.
type Stalling { stalls_at: Int, asked: Int = 0 }

Stalling is WorkerSupply {
  fn start(edit self) -> WorkerSupply.start {
    @asked += 1
    if @asked < @stalls_at { :started } else { :timed_out }
  }
}

// All that the page gives to a worker.
type Job = answer | hint | settled_score | verdict | early_hint | late_hint

fn ask_for(tab: BrowserTab, job: Job) {
  contest = match job {
    :answer => apprentice_game(1)
    :hint => seesaw_game(9)
    :settled_score => seesaw_game(18)
    :verdict | :early_hint | :late_hint => seesaw_game()
  }

  load_game(tab, contest_of(contest.setup, []))
  load_game(tab, contest)
  if contest == seesaw_game() {
    tab.click("Look back")
    step_to(tab, if job == :early_hint { 9 } else { 16 })
  }

  if job is :hint | :early_hint | :late_hint { tab.click("Hint") }
}

fn has_come(tab: BrowserTab, job: Job) -> Bool {
  match job {
    :answer => tiles_placed(tab) == 2
    :hint => prompt(tab).starts_with("Try the marked tile")
    :settled_score => settled_news(tab) == "The score is settled: the Anatomist will win, 6 to 4."
    :verdict => tab.is_visible("With best play, the Illusionist wins.")
    :early_hint | :late_hint => tab.count(css(".space.hinted")) == 1
  }
}

test "whichever worker stalls, every job is done, and only one of them has to wait"
    with WorkerSupply = Stalling { stalls_at: each(1, 2, 3) } {
  set_time_limit(2m)
  job = Job.all[each(0..Job.all.size)]
  tab = open_tab("/")
  var waits = 0
  for next in [job, :answer, :settled_score, :answer] {
    ask_for(tab, next)
    wait(1s)
    if not has_come(tab, next) {
      waits += 1
      wait(5s)
      expect has_come(tab, next)
    }
  }

  wait(1m)
  expect tiles_placed(tab) == 2 and waits == 1
}
