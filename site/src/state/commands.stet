// What the person can do to the year. Each asks any question first, and then sets the clock.
import ../rules/playback { Pace }
import ../rules/viewing { Viewing }
import ../rules/year { Request, Year }
import ./clock
import ./dialogs
import ./questions { is_agreed }
import ./sound
import ./watching

pub action play_on(pace: Pace) {
  skip if running

  await if_may_go_on(() => {
    clock.set_pace(pace)
    resume()
  })
}

pub action order(request: Request) {
  skip if running

  // The prover can't follow calls across a wait, so these claims start after the question.
  await if_may_go_on(() => {
    // Whatever was asked for is passed on, and nothing else reaches the year.
    claim Viewing.order.calls.size == 1
    claim before Viewing.order(_, ordered) { ordered == request }

    watching.order(request)
    dialogs.choose(none)
  })
}

fn if_may_go_on(go_ahead: fn()) {
  if not watching.is_writing_own_carol or await is_agreed(:play_on) { go_ahead() }
}

pub fn sing_aloud() {
  sound.set_audible(true)
  watching.sing_again()
  resume()
}

fn resume() {
  clock.set_paused(false)
  watching.resume()
}

pub fn look_back(day: Int) {
  claim never uses Storage.set

  watching.look_back(day)
  dialogs.set_reading(false)
  clock.set_paused(clock.prefers_stillness())
}

pub fn back_to_today() {
  claim never uses Storage.set

  watching.back_to_today()
  clock.pause()
}

pub action live_again() {
  skip if running

  if not await is_agreed(:live_again) { return }
  watching.live_again()
  clock.pause()
}

pub action start_over() {
  skip if running

  year = Year(watching.new_seed())
  if not await is_agreed(:begin_again) { return }
  watching.put_on(year, is_own: true)
  dialogs.set_reading(false)
  clock.set_paused(false)
}

pub fn open_link(year: Year) {
  if not await is_agreed(:open_link) { return }
  watching.put_on(year, is_own: false)
  clock.set_paused(clock.prefers_stillness())
}
