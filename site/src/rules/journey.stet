// One ant's journey, out and back. Only `choose` changes it, so the page can't break its rules.
import ./desert { Burden, Deed, Desert, Gift, Reply, Scene, Season, Shortcut }
import ./prices
import ./sun { noon }

// At each stop she plays a scene and then takes a road, until she's home or noon has caught her.
pub type Phase = scene | road | home | caught

pub type Choice = act(Deed) | lift(Burden) | reply(Reply) | wait(Int) | run | cut(Shortcut) | shed

pub data Offer { choice: Choice, seconds: Int }

// A choice that she made, its position among that turn's offers, and where and when she made it.
pub data Step { offer: Offer, pick: Int, stop: Int, began: Int }

// Nothing comes of a step that noon cuts short.
pub spec fn Step.is_finished(self) -> Bool { @began + @offer.seconds <= noon }

// What the step added to her load.
pub spec fn Step.crumbs(self) -> Int {
  if not @is_finished() { return 0 }
  match @offer.choice {
    :lift(burden) => burden.crumbs
    :reply(reply) => reply.crumbs
    :shed => -1
    :act(_) | :wait(_) | :run | :cut(_) => 0
  }
}

// What she left at a place, and when.
pub data Mark { deed: Deed, left_at: Int }

pub fn Mark.season_at(self, now: Int) -> Season { @deed.season(now - @left_at) }

// The rule for scenes, which shares no code with `season` and `scene`, so that it can judge them.
pub spec fn Mark.scene_at(self, now: Int) -> Scene {
  age = now - @left_at
  if age < @deed.ripens {
    @deed.early
  } else if age < @deed.spoils {
    @deed.ripe
  } else {
    @deed.late
  }
}

// A stop on the way home. `met_at` is when she arrived there, or when she finished waiting.
pub data Visit { stop: Int, shortcut: Shortcut?, met_at: Int, reply: Reply? = none }

// Whether this is the visit at which the step gave its reply, with the time and reply unaltered.
pub spec fn Visit.records(self, step: Step) -> Bool {
  step.offer.choice is :reply(reply)
    and @stop == step.stop
    and @met_at == step.began
    and (if step.is_finished() { @reply == reply } else { @reply is none })
}

pub type NotOffered {}

pub type Journey {
  pub readonly desert: Frozen<Desert>,
  pub readonly now: Int = 0,
  pub readonly stop: Int = 0,
  pub readonly phase: Phase = :road,
  pub readonly marks: List<Mark> = [],
  pub readonly burden: Burden? = none,
  pub readonly load: Int = 0,
  pub readonly visits: List<Visit> = [],
  pub readonly steps: List<Step> = [],
}
  // The way home goes back one stop at a time, except by a shortcut that a deed of hers revealed.
  claim every i, visit in @visits {
    from = if i == 0 { @desert.far_end() } else { @visits[i - 1].stop }
    match visit.shortcut {
      none => visit.stop == from - 1
      some(way) => way.from == from and way.to == visit.stop and is_known(way, @marks)
    }
  }
  // Each reply that she chose stays in its visit, with the second that she chose it, whatever she
  // does later. No visit has a reply that she didn't choose.
  claim every step in @steps {
    if step.offer.choice is :reply(_) {
      any visit in @visits { visit.records(step) }
    }
  }
  claim every i, visit in @visits {
    if i == @visits.size - 1 and @phase is :scene | :home {
      visit.reply is none
    } else {
      any step in @steps { visit.records(step) }
    }
  }
  claim every step in @steps { step.began + step.offer.seconds <= @now }
  // Her lists stay short, which is how a proof knows that `choose` returns.
  claim @visits.size <= @steps.size <= @now
  claim if @desert.fits_turns_of(9) {
    every step in @steps { 0 <= step.pick < 9 }
  }
  // Each mark is one of its own place's deeds.
  claim @marks.size <= @desert.places.size
  claim every i, mark in @marks { @desert.places[i].deeds.has(mark.deed) }
  // The clock is the sum of the costs that she accepted, and she's lost only if it passes noon.
  claim @now == @steps.sum(step => step.offer.seconds) and @now >= 0
  claim (@phase == :caught) == (@now > noon)
  claim every mark in @marks { 0 <= mark.left_at <= @now }
  // Her load is what she has lifted and gathered, less what she has paid and dropped.
  claim @load == @steps.sum(step => step.crumbs())
  // No second gains her more than 99 crumbs, so a road's cost can't overflow.
  claim @load <= 99 * min(@now, noon)
  // She turns back only when she has left a mark everywhere, and always carries something home.
  claim if @burden is none {
    @load == 0 and @visits.is_empty() and match @phase {
      :scene => @marks.size == @stop - 1
      :road => @marks.size == @stop
      :home => false
      :caught => true
    }
  } else {
    @load >= 1
      and @marks.size == @desert.places.size
      and @stop
        == (if @visits.is_empty() { @desert.far_end() } else { @visits[@visits.size - 1].stop })
  }
  claim 0 <= @stop <= @desert.far_end()
  claim if @burden is not none { (@phase == :home) == (@stop == 0) }
  claim if @burden is not none and @phase == :scene {
    @stop < @desert.far_end() and @visits[@visits.size - 1].met_at == @now
  }

spec fn is_known(way: Shortcut, marks: [Mark]) -> Bool {
  marks.any(mark => mark.deed.shortcut == way)
}

pub fn Journey.new(desert: Desert) -> Journey { Journey { desert: Frozen.of(desert) } }

pub fn Journey.is_homeward(self) -> Bool { @burden is not none }

pub fn Journey.is_over(self) -> Bool { @phase is :home | :caught }

pub spec fn Journey.picks(self) -> [Int] { @steps.map(step => step.pick) }

pub fn Journey.visit_to(self, stop: Int) -> read Visit? {
  @visits.first_where(visit => visit.stop == stop)
}

pub fn Journey.has_kept_word(self, stop: Int) -> Bool {
  // It's kept just when she chose a reply there that keeps it, and finished before noon caught her.
  claim result == any step in @steps {
    step.stop == stop
      and step.is_finished()
      and step.offer.choice is :reply(reply)
      and reply.keeps_word
  }

  @visits.any(visit => visit.stop == stop and visit.reply is some(reply) and reply.keeps_word)
}

pub fn Journey.holds(self, gift: Gift) -> Bool {
  // A borrowed thing is hers until she has given it back.
  claim result == any i, mark in @marks { mark.deed.gift == gift and not @has_kept_word(i + 1) }

  for i, mark in @marks {
    if mark.deed.gift == gift and not @has_kept_word(i + 1) { return true }
  }

  false
}

// The return scene that she's facing, if she's facing one.
pub fn Journey.return_scene(self) -> read Scene? {
  claim (result is not none) == (@phase == :scene and @burden is not none)
  claim if result is some(scene) { scene == @marks[@stop - 1].scene_at(@now) }

  if @phase != :scene or not @is_homeward() { return none }
  mark = @marks[@stop - 1]
  mark.deed.scene(mark.season_at(@now))
}

// All that she can do now, each with its cost.
pub fn Journey.offers(self) -> List<Offer> {
  // She's never stuck, and no choice is free or turns the clock back.
  claim never panics
  claim terminates
  claim result.is_empty() == @is_over()
  claim every offer in result { offer.seconds >= 1 }

  // A trail has one digit for each choice, and relies on this.
  claim if @desert.fits_turns_of(9) { result.size <= 9 }

  // She's offered only what the rules permit, and all that they permit.
  claim every offer in result { @permits(offer.choice) }
  claim every choice: Choice {
    if @permits(choice) { result.any(offer => offer.choice == choice) }
  }

  @choices().map(choice => Offer { choice, seconds: prices.of(self, choice) })
}

// When each kind of choice is offered. A wait never runs past noon.
spec fn Journey.permits(self, choice: Choice) -> Bool {
  is_out = @burden is none
  match choice {
    :act(deed) => @phase == :scene
      and is_out
      and @stop < @desert.far_end()
      and @desert.places[@stop - 1].deeds.has(deed)
    :lift(burden) =>
      @phase == :scene and is_out and @stop == @desert.far_end() and @desert.burdens.has(burden)
    :reply(reply) =>
      @load + reply.crumbs > 0 and @return_scene() is some(scene) and scene.replies.has(reply)
    :wait(seconds) => @phase == :scene
      and not is_out
      and 1 <= seconds <= noon - @now
      and seconds <= sun.longest_wait(@now)
      and @marks[@stop - 1].deed.next_turns_to_help(@now - @marks[@stop - 1].left_at, seconds)
    :run => @phase == :road
    :cut(way) => @phase == :road and not is_out and way.from == @stop and is_known(way, @marks)
    :shed => @phase == :road and @load > 1
  }
}

fn Journey.choices(self) -> List<Choice> {
  claim every choice: Choice {
    if @permits(choice) { result.has(choice) }
  }

  match @phase {
    :home | :caught => []
    :road if @is_homeward() => road_choices(@stop, @marks, @load)
    :road => [:run]
    :scene if @is_homeward() => @marks[@stop - 1].scene_choices(@now, @load)
    :scene if @stop == @desert.far_end() => @desert.burdens.map(burden => Choice.lift(burden))
    :scene => @desert.places[@stop - 1].deeds.map(deed => Choice.act(deed))
  }
}

// What she can do at the start of a road home: run, take a shortcut or drop a crumb.
pub fn road_choices(stop: Int, marks: [Mark], load: Int) -> List<Choice> {
  require marks.size < 99
  claim never panics
  claim terminates
  claim result.size <= marks.size + 2
  claim every choice: Choice {
    result.has(choice) == match choice {
      :run => true
      :cut(way) => way.from == stop and is_known(way, marks)
      :shed => load > 1
      else => false
    }
  }

  var choices: List<Choice> = [:run]
  for mark in marks {
    invariant choices.has(:run) and every choice in choices {
      choice is :run or (choice is :cut(way) and way.from == stop and is_known(way, marks))
    }

    if mark.deed.shortcut is some(way) and way.from == stop { choices.push(:cut(way)) }
  }

  if load > 1 { choices.push(:shed) }
  choices
}

// What she can do when she comes back to a mark: reply, or wait for it to ripen.
pub fn Mark.scene_choices(self, now: Int, load: Int) -> List<Choice> {
  require 0 <= @left_at <= now <= noon and 1 <= load <= 99 * noon
  claim never panics
  claim terminates
  claim every choice: Choice {
    result.has(choice) == match choice {
      :reply(reply) => load + reply.crumbs > 0 and @scene_at(now).replies.has(reply)
      :wait(seconds) =>
        seconds <= sun.longest_wait(now) and @deed.next_turns_to_help(now - @left_at, seconds)
      else => false
    }
  }

  var choices = List<Choice>()
  for at, reply in @deed.scene(@season_at(now)).replies {
    invariant choices.size <= at

    if load + reply.crumbs > 0 { choices.push(:reply(reply)) }
  }

  wait = @deed.seconds_until_help(now - @left_at) else return choices
  if wait <= sun.longest_wait(now) { choices.push(:wait(wait)) }
  choices
}

// The stop that she'll be at once the choice is done.
pub fn Journey.destination(self, choice: Choice) -> Int {
  match choice {
    :run => if @is_homeward() { @stop - 1 } else { @stop + 1 }
    :cut(way) => way.to
    else => @stop
  }
}

// Takes one of `offers`. If noon comes before it's done, then nothing comes of it.
pub fn Journey.choose(edit self, offer: Offer) {
  claim never panics
  claim terminates
  claim succeeds == (old @offers()).has(offer)
  claim if fails { identical(self, old self) } else { @now == old @now + offer.seconds }

  // The steps are a true record of what she chose, and where and when.
  claim if succeeds {
    (old @offers()).find(offer) is some(position)
      and @steps == old @steps + [Step { offer, pick: position, stop: old @stop, began: old @now }]
  }

  // Whatever a wait is priced at, noon doesn't catch her during it.
  claim if succeeds and offer.choice is :wait(_) { @now <= noon }

  // If noon catches her, nothing comes of the choice.
  claim if succeeds and @now > noon {
    identical(self, Journey { ..old self, now: @now, steps: @steps, phase: :caught })
  }

  // What she has left is never changed, and she takes a shortcut only by choosing it.
  claim every i, mark in old @marks { @marks[i] == mark }
  claim if @marks.size > old @marks.size {
    offer.choice is :act(deed) and @marks == old @marks + [Mark { deed, left_at: @now }]
  }

  // Only a reply or a wait changes a visit, and then only the one that she hasn't yet answered.
  claim every i, visit in old @visits {
    @visits[i] == visit or (visit.reply is none and offer.choice is :reply(_) | :wait(_))
  }

  claim if @stop < old @stop - 1 { offer.choice is :cut(_) }

  // A road takes her to its end, where she has to face the scene. Nothing else moves her.
  claim if succeeds and @now <= noon {
    match offer.choice {
      :run => @stop == old @stop + (if @burden is none { 1 } else { -1 }) and @phase != :road
      :cut(way) => @stop == way.to and @phase != :road
      :wait(_) => @stop == old @stop and @return_scene() is some(scene) and scene.omen == :help
      :lift(burden) => @stop == old @stop and @phase == :road and @burden == burden
      :act(_) | :reply(_) | :shed => @stop == old @stop and @phase == :road
    }
  }

  claim if old @burden is not none { @burden == old @burden }

  pick = @offers().find(offer) else fail NotOffered {}
  destination = @destination(offer.choice)
  @steps.push(Step { offer, pick, stop: @stop, began: @now })
  @now += offer.seconds
  if @now > noon {
    @phase = :caught
    return
  }

  match offer.choice {
    :act(deed) => {
      @marks.push(Mark { deed, left_at: @now })
      @phase = :road
    }
    :lift(burden) => {
      @burden = burden
      @load = burden.crumbs
      @phase = :road
    }
    :reply(reply) => {
      @visits[@visits.size - 1].reply = reply
      @load += reply.crumbs
      @phase = :road
    }
    :wait(_) => @visits[@visits.size - 1].met_at = @now
    :shed => @load -= 1
    :run | :cut(_) => {
      @stop = destination
      @phase = if @stop == 0 { :home } else { :scene }
      shortcut = if offer.choice is :cut(way) { some(way) } else { none }
      if @burden is not none { @visits.push(Visit { stop: @stop, shortcut, met_at: @now }) }
    }
  }
}

// The journey as it would be if she took an offer.
pub fn Journey.after(self, offer: Offer) -> Journey? {
  claim never panics
  claim terminates
  claim (result is not none) == @offers().has(offer)
  claim if result is some(next) { next.now == @now + offer.seconds }

  var next = copy self
  next.choose(offer) catch _ { return none }
  next
}

// No shortcut, however it's laid out, can send her back outward or to the same place twice. So a
// stop is enough to find a visit by.
pub proof fn visits_descend(journey: Journey) {
  claim every later in 0..journey.visits.size {
    every earlier in 0..later { journey.visits[later].stop < journey.visits[earlier].stop }
  }
}

pub proof fn a_shortcut_settles_nothing(journey: Journey, arrival: Int, stop: Int) {
  require 0 <= arrival < journey.visits.size
  require journey.visits[arrival].shortcut is some(way) and way.to < stop < way.from
  claim not journey.has_kept_word(stop)

  // Earlier visits are at its start or beyond, and later ones are at its end or nearer home.
  visits_descend(journey)
}
