// News that the terminal has sent counts at once, however many turns its provider takes to pass it
// on. The other tests judge a step by what the provider has answered, so they can't see that.

import onu { Event, Playbook }
import sim
import ./helpers { Journal, Lines, ann, wait }

with onu, Journal = Lines.new()

type Turns = Int where 0 <= it <= 20
type Position = Int where 0 <= it <= 2
type News = deregistered | dropped_out | lost
type Timing = before_attach | after_coming_up(Turns) | at_end_of_step(Position)

const names: List<Text> = ["vlan", "profile", "billing"]

// Takes some turns to pass each answer on, as a provider with tasks and queues of its own does.
type Relay { turns: Turns }

Relay is onu.Terminal {
  fn next_events(self, from_scratch: Bool) -> onu.Terminal.next_events {
    answer = onu.Terminal.next_events(from_scratch)
    let_others_run(@turns)
    answer
  }
}

fn let_others_run(turns: Turns) {
  for _ in 0..turns { wait(0s) }
}

fn send_news(news: News) {
  Journal.add("news")
  match news {
    :deregistered => onu.Line.queue([Event { serial: ann(), state: :deregistered }])
    :dropped_out => onu.Line.queue([Event { serial: ann(), state: :registered }])
    :lost => onu.Line.drop()
  }
}

fn playbook_for(news: News, timing: Timing, do_steps_wait: Bool) -> Playbook {
  var playbook = Playbook.new()
  for at, name in names {
    is_last_before_news = timing is :at_end_of_step(position) and position == at
    playbook.add(name, _ => {
      Journal.add(name)
      if do_steps_wait { wait(10ms) }
      if is_last_before_news { send_news(news) }
    })
  }

  playbook
}

test "no step starts after the terminal has said that its unit is out, or has been lost" (
  news: News,
  timing: Timing,
  relay_turns: Turns,
  do_steps_wait: Bool,
) {
  sim.set_max_delay(0ms)
  with onu.Terminal = Relay { turns: relay_turns } {
    onu.watch(desk => {
      if timing is not :after_coming_up(_) { onu.plug_in(ann()) }
      if timing is :before_attach { send_news(news) }
      desk.attach(ann(), playbook_for(news, timing, do_steps_wait), _ => {})
      if timing is :after_coming_up(turns) {
        wait(100ms)
        onu.Line.queue([Event { serial: ann(), state: :operational }])
        let_others_run(turns)
        send_news(news)
      }

      wait(500ms)  // A lost terminal isn't asked again so soon.
      expect Journal.lines().last() == "news"
      if timing is :at_end_of_step(at) {
        expect Journal.lines().size == at + 2
        status: onu.StepStatus = if news == :dropped_out { :done } else { :interrupted }
        expect desk.report(ann())?.steps[at].status == status
      }

      _ = desk.withdraw(ann())
    })
  }
}
