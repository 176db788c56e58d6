// One ant's journey, out and back. Only `choose` changes it, so the page can't break its rules.
import ./desert { Burden, Deed, Desert, Gift, Reply, Scene, Season, Shortcut }
import ./sun { noon }

const road_seconds = 14
const dew_saving = 4
const seconds_a_crumb = 2
const shedding_seconds = 1

// At each stop she plays a scene and then takes a road, until she's home or noon has caught her.
pub type Phase = scene | road | home | caught

pub type Choice = act(Deed) | lift(Burden) | reply(Reply) | wait(Int) | run | cut(Shortcut) | shed

pub data Offer { choice: Choice, seconds: Int }

// A choice that she made, and where and when she made it.
pub data Step { offer: Offer, stop: Int, began: Int }

// What she left at a place, and when.
pub data Mark { deed: Deed, left_at: Int }

pub fn Mark.season_at(self, now: Int) -> Season { @deed.season(now - @left_at) }

// A stop on the way home. `met_at` is when she arrived there, or when she finished waiting.
pub data Visit { stop: Int, shortcut: Shortcut?, met_at: Int, reply: Reply? = none }

pub type NotOffered {}

pub type Journey {
  pub readonly desert: Frozen<Desert>,
  pub readonly now: Int = 0,
  pub readonly stop: Int = 0,
  pub readonly phase: Phase = :road,
  pub readonly marks: List<Mark> = [],
  pub readonly burden: Burden? = none,
  pub readonly load: Int = 0,
  pub readonly visits: List<Visit> = [],
  pub readonly steps: List<Step> = [],
}

pub fn Journey.new(desert: Desert) -> Journey { Journey { desert: Frozen.of(desert) } }

pub fn Journey.is_homeward(self) -> Bool { @burden is not none }

pub fn Journey.is_over(self) -> Bool { @phase is :home | :caught }

pub fn Journey.visit_to(self, stop: Int) -> read Visit? {
  @visits.first_where(visit => visit.stop == stop)
}

pub fn Journey.has_kept_word(self, stop: Int) -> Bool {
  @visits.any(visit => visit.stop == stop and visit.reply is some(reply) and reply.keeps_word)
}

pub fn Journey.holds(self, gift: Gift) -> Bool {
  index = @marks.find_where(mark => mark.deed.gift == gift) else return false
  not @has_kept_word(index + 1)
}

// The return scene that she's facing, if she's facing one.
pub fn Journey.return_scene(self) -> read Scene? {
  if @phase != :scene or not @is_homeward() { return none }
  mark = @marks[@stop - 1]
  mark.deed.scene(mark.season_at(@now))
}

// All that she can do now, each with its cost.
pub fn Journey.offers(self) -> List<Offer> {
  @choices().map(choice => Offer { choice, seconds: @cost(choice) })
}

fn Journey.choices(self) -> List<Choice> {
  match @phase {
    :home | :caught => []
    :road => @roads()
    :scene if @is_homeward() => @replies()
    :scene if @stop == @desert.far_end() => @desert.burdens.map(burden => Choice.lift(burden))
    :scene => @desert.places[@stop - 1].deeds.map(deed => Choice.act(deed))
  }
}

fn Journey.roads(self) -> List<Choice> {
  var choices: List<Choice> = [:run]
  if not @is_homeward() { return choices }
  for mark in @marks {
    if mark.deed.shortcut is some(way) and way.from == @stop { choices.push(:cut(way)) }
  }

  if @load > 1 { choices.push(:shed) }
  choices
}

fn Journey.replies(self) -> List<Choice> {
  mark = @marks[@stop - 1]
  var choices = List<Choice>()
  for reply in mark.deed.scene(mark.season_at(@now)).replies {
    if @load + reply.crumbs > 0 { choices.push(:reply(reply)) }
  }

  wait = mark.deed.seconds_until_help(@now - mark.left_at) else return choices
  if wait <= sun.longest_wait(@now) { choices.push(:wait(wait)) }
  choices
}

fn Journey.cost(self, choice: Choice) -> Int {
  match choice {
    :act(deed) => deed.seconds
    :lift(burden) => if @holds(:blade) { burden.seconds.ceil_div(2) } else { burden.seconds }
    :reply(reply) => reply.seconds
    :wait(seconds) => seconds
    :run => @pace(road_seconds).total()
    :cut(way) => @pace(way.seconds).total()
    :shed => shedding_seconds
  }
}

// The seconds that a road takes, by their causes.
pub data Pace { running: Int, glare: Int, load: Int }

pub fn Pace.total(self) -> Int { @running + @glare + @load }

pub fn Journey.pace(self, length: Int = road_seconds) -> Pace {
  weight = @load * seconds_a_crumb
  Pace {
    running: if @holds(:dew) { max(length - dew_saving, 1) } else { length },
    glare: if @holds(:parasol) { 0 } else { sun.glare(@now) },
    load: if @holds(:sling) { weight / 2 } else { weight },
  }
}

// The stop that she'll be at once the choice is done.
pub fn Journey.destination(self, choice: Choice) -> Int {
  match choice {
    :run => if @is_homeward() { @stop - 1 } else { @stop + 1 }
    :cut(way) => way.to
    else => @stop
  }
}

// Takes one of `offers`. If noon comes before it's done, then nothing comes of it.
pub fn Journey.choose(edit self, offer: Offer) {
  if not @offers().has(offer) { fail NotOffered {} }
  @steps.push(Step { offer, stop: @stop, began: @now })
  @now += offer.seconds
  if @now > noon {
    @phase = :caught
    return
  }

  match offer.choice {
    :act(deed) => {
      @marks.push(Mark { deed, left_at: @now })
      @phase = :road
    }
    :lift(burden) => {
      @burden = burden
      @load = burden.crumbs
      @phase = :road
    }
    :reply(reply) => {
      @visits[@visits.size - 1].reply = reply
      @load += reply.crumbs
      @phase = :road
    }
    :wait(_) => @visits[@visits.size - 1].met_at = @now
    :shed => @load -= 1
    :run | :cut(_) => {
      @stop = @destination(offer.choice)
      @phase = if @stop == 0 { :home } else { :scene }
      shortcut = if offer.choice is :cut(way) { some(way) } else { none }
      if @is_homeward() { @visits.push(Visit { stop: @stop, shortcut, met_at: @now }) }
    }
  }
}

// Plays a journey from the start, where each number is a position among the offers of its turn.
pub fn replay(desert: Desert, picks: [Int]) -> Journey? {
  var journey = Journey(desert)
  for pick in picks {
    offers = journey.offers()
    journey.choose(try offers.get(pick)) catch _ { return none }
  }

  journey
}
